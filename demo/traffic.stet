// Made-up UDP traffic for a tablet on a home network.

import random { Rng }
import wakeful { Keepalive, Pattern }

// Offsets in an Ethernet frame that holds IPv4 with no options.
const ether_type_at = 12
const protocol_at = 23
const port_at = 36
pub const payload_at = 42

const ipv4: [u8] = [0x08, 0x00]
const udp: [u8] = [17]

// The packets to one port whose payloads begin the same way.
pub data Kind { port: u16, opening: Text }

pub fn Kind.pattern(self) -> Pattern {
  Pattern.all_of([
    Pattern.exact(ether_type_at, ipv4),
    Pattern.exact(protocol_at, udp),
    Pattern.exact(port_at, @port.be_bytes()),
    Pattern.exact(payload_at, @opening),
  ])
}

// Only the fields that the patterns test are filled in.
pub fn Kind.packet(self, rest: [u8]) -> List<u8> {
  var header = [u8(0); payload_at]
  header[ether_type_at..ether_type_at + 2].copy_from(ipv4)
  header[protocol_at] = udp[0]
  header.store_be16(port_at, @port)
  concat([header, @opening, rest])
}

pub const wanted: List<Kind> = [
  Kind { port: 5222, opening: "MSG " },
  Kind { port: 5222, opening: "CALL " },
  Kind { port: 5222, opening: "MENTION " },
  Kind { port: 5060, opening: "INVITE " },
  Kind { port: 5060, opening: "MESSAGE " },
  Kind { port: 5223, opening: "ALERT " },
  Kind { port: 5228, opening: "ALARM " },
  Kind { port: 8883, opening: "DOORBELL" },
  Kind { port: 8883, opening: "SMOKE" },
  Kind { port: 1143, opening: "NEW MAIL" },
]

// Each kind of stray, and how common it is.
const chatter: List<(Kind, F64)> = [
  (Kind { port: 5353, opening: "" }, 400.0),
  (Kind { port: 1900, opening: "NOTIFY " }, 250.0),
  (Kind { port: 1900, opening: "M-SEARCH " }, 100.0),
  (Kind { port: 5222, opening: "AWAY " }, 60.0),
  (Kind { port: 5222, opening: "EDITING " }, 60.0),
  (Kind { port: 5222, opening: "ACK " }, 40.0),
  (Kind { port: 5060, opening: "OPTIONS " }, 30.0),
  (Kind { port: 8883, opening: "BATTERY " }, 30.0),
  (Kind { port: 5228, opening: "ADVERT " }, 20.0),
  (Kind { port: 5222, opening: "CALLED " }, 0.3),
]

pub fn stray(edit rng: Rng) -> List<u8> {
  index = rng.weighted(chatter.map(entry => entry.1)) else panic("the weights are positive")
  chatter[index].0.packet(rng.bytes(rng.below(40)))
}

pub fn chat_keepalive() -> Keepalive {
  frame = Kind { port: 5222, opening: "PING" }.packet([0, 0, 0, 1])
  Keepalive.new(frame, 30s, sequence_at: payload_at + 4)
}
