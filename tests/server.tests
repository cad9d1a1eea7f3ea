// The servers at the other end of the keepalives. Each checks its frames on the air, byte for byte
// and to the second, against ones that it builds itself.

import wakeful { ConnectionId, Keepalive }
import wakeful/simulator { SentFrame }

type Seconds = Int where 1 <= it <= 60

// A connection, as the caller and the server agreed it.
pub data Session { first: u32, seconds: Seconds, has_checksum: Bool }

pub fn Session.template(self, address: u32) -> Keepalive {
  checksum_at: Size? = if @has_checksum { 0 } else { none }
  Keepalive.new(@frame(@first, address), 1s * @seconds, sequence_at: 3, checksum_at)
}

const address_at = 8

// The number is at an odd distance from the checksum, which is worked out from scratch.
fn Session.frame(self, number: u32, address: u32) -> List<u8> {
  var frame = concat([[u8(0), 0, u8(@seconds)], number.be_bytes(), "!", address.be_bytes()])
  sum = frame.chunks(2).map(word => Int(word.load_be16(0))).sum()
  if @has_checksum { frame.store_be16(0, u16(0xffff - sum % 0xffff)) }
  frame
}

pub data Server {
  id: ConnectionId,
  address: u32,
  session: Session,
  heard: u32 = 0,
  // The first keepalive is due at once.
  next_due: Duration = 0s,
}

pub fn Server.next_number(self) -> u32 { @session.first +% @heard }

fn Server.hear(edit self, sent: SentFrame, handed_over_at: Duration) {
  expect sent.frame == @session.frame(@next_number(), @address)

  // The driver is as late as its caller, but the chip has no excuse once it's in charge.
  expect if sent.is_from_chip {
    sent.at == max(@next_due, handed_over_at)
  } else {
    sent.at >= @next_due
  }

  @heard += 1
  @next_due = sent.at + 1s * @session.seconds
}

pub data Network {
  // The oldest is first.
  servers: List<Server> = [],
  frames_heard: Size = 0,
  // When the chip was last told to take over.
  handed_over_at: Duration = 0s,
}

// Checks the frames that have been sent since it last listened.
pub fn Network.listen(edit self, on_air: [SentFrame]) {
  for sent in on_air[@frames_heard..] {
    edit server = @servers.first_where(server => server.address == sent.frame.load_be32(address_at))
      else panic("a keepalive was sent with no connection")
    server.hear(sent, @handed_over_at)
  }

  @frames_heard = on_air.size
}

// It's none if no keepalive should come.
pub fn Network.next_due(self) -> Duration? { @servers.map(server => server.next_due).min() }
