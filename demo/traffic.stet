// Made-up UDP traffic for a tablet on a home network.

import random { Rng }
import wakeful { Keepalive, Pattern, Watch }
import wakeful/simulator { SentFrame }

// Offsets in an Ethernet frame that holds IPv4 with no options.
const ether_type_at = 12
const protocol_at = 23
const port_at = 36
pub const payload_at = 42

const ipv4: [u8] = [0x08, 0x00]
const udp: [u8] = [17]

// The packets to one port whose payloads begin the same way.
pub data Kind { port: u16, opening: Text }

pub fn Kind.pattern(self) -> Pattern {
  Pattern.all_of([
    Pattern.exact(ether_type_at, ipv4),
    Pattern.exact(protocol_at, udp),
    Pattern.exact(port_at, @port.be_bytes()),
    Pattern.exact(payload_at, @opening),
  ])
}

// Only the fields that the patterns test are filled in.
pub fn Kind.packet(self, rest: [u8]) -> List<u8> {
  var header = [u8(0); payload_at]
  header[ether_type_at..ether_type_at + 2].copy_from(ipv4)
  header[protocol_at] = udp[0]
  header.store_be16(port_at, @port)
  concat([header, @opening, rest])
}

pub const wanted: List<Kind> = [
  Kind { port: 5222, opening: "MSG " },
  Kind { port: 5222, opening: "CALL " },
  Kind { port: 5222, opening: "MENTION " },
  Kind { port: 5060, opening: "INVITE " },
  Kind { port: 5060, opening: "MESSAGE " },
  Kind { port: 5223, opening: "ALERT " },
  Kind { port: 5228, opening: "ALARM " },
  Kind { port: 8883, opening: "DOORBELL" },
  Kind { port: 8883, opening: "SMOKE" },
  Kind { port: 1143, opening: "NEW MAIL" },
]

// Each kind of stray, and how common it is.
const chatter: List<(Kind, F64)> = [
  (Kind { port: 5353, opening: "" }, 400.0),
  (Kind { port: 1900, opening: "NOTIFY " }, 250.0),
  (Kind { port: 1900, opening: "M-SEARCH " }, 100.0),
  (Kind { port: 5222, opening: "AWAY " }, 60.0),
  (Kind { port: 5222, opening: "EDITING " }, 60.0),
  (Kind { port: 5222, opening: "ACK " }, 40.0),
  (Kind { port: 5060, opening: "OPTIONS " }, 30.0),
  (Kind { port: 8883, opening: "BATTERY " }, 30.0),
  (Kind { port: 5228, opening: "ADVERT " }, 20.0),
  (Kind { port: 5222, opening: "CALLED " }, 0.3),
]

pub fn stray(edit rng: Rng) -> List<u8> {
  index = rng.weighted(chatter.map(entry => entry.1)) else panic("the weights are positive")
  chatter[index].0.packet(rng.bytes(rng.below(40)))
}

// A server that answers each "PING" with a "PONG", until it dies.
pub data Server { name: Text, port: u16, interval: Duration, dies_at: Duration? = none }

pub const servers: List<Server> = [
  Server { name: "chat", port: 5222, interval: 30s },
  Server { name: "push", port: 5223, interval: 45s, dies_at: 3h },
  Server { name: "phone", port: 5060, interval: 2m },
]

pub fn Server.keepalive(self) -> Keepalive {
  frame = Kind { port: @port, opening: "PING" }.packet([0, 0, 0, 1])
  Keepalive.new(frame, @interval, sequence_at: payload_at + 4)
}

// A reply pattern has to fit in 16 bytes, so this one leaves out the headers before the port.
pub fn Server.watch(self) -> Watch {
  port = Pattern.exact(port_at, @port.be_bytes())
  Watch.new(Pattern.all_of([port, Pattern.exact(payload_at, "PONG")]), limit: 3)
}

// It's none if the server that the keepalive was sent to has died.
pub fn reply_to(sent: SentFrame) -> List<u8>? {
  server = try servers.first_where(server => server.port == sent.frame.load_be16(port_at))
  if server.dies_at is some(death) and death <= sent.at { return none }
  Kind { port: server.port, opening: "PONG" }.packet("")
}
