// The servers at the other end of the keepalives. Each checks its frames on the air, byte for byte
// and to the second, against ones that it builds itself.

import wakeful { ConnectionId, Keepalive, Pattern, Watch }
import wakeful/simulator { SentFrame }

type Seconds = Int where 1 <= it <= 60

type Limit = Int where 1 <= it <= 3

// A reply is a packet whose first byte is odd, or else one whose first byte is even.
pub data Replies { are_odd: Bool, limit: Limit }

// A connection, as the caller and the server agreed it.
pub data Session { first: u32, seconds: Seconds, has_checksum: Bool, replies: Replies? = none }

pub fn Session.watch(self) -> Watch? {
  replies = try @replies
  Watch.new(Pattern.masked(0, [if replies.are_odd { 1 } else { 0 }], [1]), replies.limit)
}

pub fn Session.template(self, address: u32) -> Keepalive {
  checksum_at: Size? = if @has_checksum { 0 } else { none }
  Keepalive.new(@frame(@first, address), 1s * @seconds, sequence_at: 3, checksum_at)
}

const address_at = 8

// The number is at an odd distance from the checksum, which is worked out from scratch.
fn Session.frame(self, number: u32, address: u32) -> List<u8> {
  var frame = concat([[u8(0), 0, u8(@seconds)], number.be_bytes(), "!", address.be_bytes()])
  sum = frame.chunks(2).map(word => Int(word.load_be16(0))).sum()
  if @has_checksum { frame.store_be16(0, u16(0xffff - sum % 0xffff)) }
  frame
}

pub data Server {
  id: ConnectionId,
  address: u32,
  session: Session,
  heard: u32 = 0,
  last_heard_at: Duration? = none,
  // The first keepalive is due at once.
  next_due: Duration = 0s,
  unanswered: Size = 0,
  // A keepalive has been due while as many as the limit were unanswered, and none has come since.
  may_be_silent: Bool = false,
  // The driver has said so, or the chip has let a keepalive's time go by.
  is_silent: Bool = false,
}

pub fn Server.next_number(self) -> u32 { @session.first +% @heard }

// Only the frame and the interval are new. The server expects the same numbers and sends the same
// replies as before.
pub fn Server.change(edit self, session: Session) {
  @session = Session { ..session, first: @session.first, replies: @session.replies }
  @next_due = @last_heard_at.map(last => last + 1s * session.seconds) else 0s
}

fn Server.is_at_limit(self) -> Bool {
  @session.replies is some(replies) and @unanswered >= replies.limit
}

fn Server.pass_time(edit self, now: Duration) {
  if @is_at_limit() and now >= @next_due { @may_be_silent = true }
}

pub fn Server.call_silent(edit self) {
  expect @may_be_silent
  @is_silent = true
}

fn Server.note_packet(edit self, packet: Packet) {
  @pass_time(packet.at)
  if @session.replies?.are_odd == (packet.first_byte % 2 == 1) { @unanswered = 0 }
}

fn Server.hear(edit self, sent: SentFrame, handed_over_at: Duration) {
  expect not @is_silent and not @is_at_limit()
  expect sent.frame == @session.frame(@next_number(), @address)

  // The driver is as late as its caller, but the chip has no excuse once it's in charge.
  expect if sent.is_from_chip {
    sent.at == max(@next_due, handed_over_at)
  } else {
    sent.at >= @next_due
  }

  @heard += 1
  @unanswered += 1
  @may_be_silent = false
  @last_heard_at = sent.at
  @next_due = sent.at + 1s * @session.seconds
}

// A packet that came to the chip.
pub data Packet { at: Duration, first_byte: u8 }

pub data Network {
  // The oldest is first.
  servers: List<Server> = [],
  frames_heard: Size = 0,
  packets_noted: Size = 0,
  // When the chip was last told to take over.
  handed_over_at: Duration = 0s,
}

// Goes through the frames and the packets since it last listened, in the order that they came.
pub fn Network.listen(edit self, on_air: [SentFrame], packets: [Packet], now: Duration) {
  for sent in on_air[@frames_heard..] {
    @note_packets(packets[..sent.packets_before])
    edit server = @servers.first_where(server => server.address == sent.frame.load_be32(address_at))
      else panic("a keepalive was sent with no connection")
    server.hear(sent, @handed_over_at)
  }

  @frames_heard = on_air.size
  @note_packets(packets)
  for edit server in @servers { server.pass_time(now) }
}

fn Network.note_packets(edit self, packets: [Packet]) {
  for packet in packets[@packets_noted..] {
    for edit server in @servers { server.note_packet(packet) }
  }

  @packets_noted = packets.size
}

// The chip is in charge, so silence is its only excuse for a keepalive that it hasn't sent.
pub fn Network.expect_sent_until(edit self, time: Duration) {
  for edit server in @servers {
    if max(server.next_due, @handed_over_at) <= time { server.call_silent() }
  }
}

// The driver has named this as the oldest silent connection.
pub fn Network.call_oldest_silent(edit self, id: ConnectionId) {
  edit server = @servers.first_where(server => server.id == id) else panic("it isn't a connection")
  server.call_silent()
  expect @silent_ids().first() == id
}

pub fn Network.silent_ids(self) -> List<ConnectionId> {
  @servers.filter(server => server.is_silent).map(server => server.id)
}

// It's none if no keepalive should come.
pub fn Network.next_due(self) -> Duration? {
  @servers.filter(server => not server.is_silent).map(server => server.next_due).min()
}
