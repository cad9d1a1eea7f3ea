// The server at the other end of the keepalives. It checks each frame on the air, byte for byte and
// to the second, against one that it builds itself.

import wakeful { Keepalive }
import wakeful/simulator { SentFrame }

type Seconds = Int where 1 <= it <= 60

// A connection, as the caller and the server agreed it.
pub data Session { first: u32, seconds: Seconds, has_checksum: Bool }

pub fn Session.template(self) -> Keepalive {
  checksum_at: Size? = if @has_checksum { 0 } else { none }
  Keepalive.new(@frame(@first), 1s * @seconds, sequence_at: 3, checksum_at)
}

// The number is at an odd distance from the checksum, which is worked out from scratch.
fn Session.frame(self, number: u32) -> List<u8> {
  var frame = concat([[u8(0), 0, u8(@seconds)], number.be_bytes(), "!"])
  sum = frame.chunks(2).map(word => Int(word.load_be16(0))).sum()
  if @has_checksum { frame.store_be16(0, u16(0xffff - sum % 0xffff)) }
  frame
}

pub data Server {
  session: Session? = none,
  heard_in_session: u32 = 0,
  heard: Size = 0,
  last_heard_at: Duration? = none,
  // When the chip was last told to take over.
  handed_over_at: Duration = 0s,
}

pub fn Server.next_number(self) -> u32? {
  @session.map(session => session.first +% @heard_in_session)
}

// It's none if no keepalive should come.
pub fn Server.next_due(self) -> Duration? {
  @session.map(session => @last_heard_at.map(last => last + 1s * session.seconds) else 0s)
}

// Checks the frames that have been sent since it last listened.
pub fn Server.listen(edit self, on_air: [SentFrame]) {
  for sent in on_air[@heard..] {
    session = @session else panic("a keepalive was sent with no connection")
    expect sent.frame == session.frame(session.first +% @heard_in_session)

    // The driver is as late as its caller, but the chip has no excuse once it's in charge.
    due = @next_due() else panic("there's a session")
    expect if sent.is_from_chip { sent.at == max(due, @handed_over_at) } else { sent.at >= due }

    @heard += 1
    @heard_in_session += 1
    @last_heard_at = sent.at
  }
}

pub fn Server.switch_to(edit self, session: Session?) {
  @session = session
  @heard_in_session = 0
}
