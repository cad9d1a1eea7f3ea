// The frame that keeps a connection open, which the driver and the chip take turns to send.

pub module

part proofs/checksum

pub type Keepalive {
  pub readonly frame: List<u8>,
  pub readonly interval: Duration,
  pub readonly sequence_at: Size,
  pub readonly checksum_at: Size?,
} where sequence_at + 4 <= frame.size
  claim @interval > 0s
  claim if @checksum_at is some(at) {
    at + 2 <= @frame.size
      and (at + 2 <= @sequence_at or @sequence_at + 4 <= at)
      and @frame.load_be16(at) != 0
  }

pub type KeepaliveError = no_interval | outside_frame | fields_overlap | zero_checksum

pub KeepaliveError is Shown {
  fn text(self) -> Text {
    match self {
      :no_interval => "a keepalive's interval has to be more than zero"
      :outside_frame => "a keepalive's sequence number and checksum have to be inside its frame"
      :fields_overlap => "a keepalive's sequence number and checksum can't share a byte"
      :zero_checksum => "a keepalive's checksum can't be 0: leave out its offset if there's no "
        + "checksum, or write a real sum of 0 as ffff"
    }
  }
}

// `frame` is the first keepalive, ready to send. Its sequence number is the 32 big-endian bits at
// `sequence_at`. If an Internet checksum covers those, as UDP's and TCP's do, pass its offset too.
// A checksum of 0 is refused, since the frame can't say if that's UDP's "none" or a real TCP sum.
pub fn Keepalive.new(
  take frame: List<u8>,
  interval: Duration,
  sequence_at: Size,
  checksum_at: Size? = none,
) -> Keepalive fails KeepaliveError {
  claim if succeeds {
    result.frame == old frame
      and result.interval == interval
      and result.sequence_at == sequence_at
      and result.checksum_at == checksum_at
  }

  // A checksum of 0 is the only reason to refuse a template whose interval and offsets are good.
  spec is_well_formed = interval > 0s
    and sequence_at + 4 <= (old frame).size
    and if checksum_at is some(at) {
      at + 2 <= (old frame).size and (at + 2 <= sequence_at or sequence_at + 4 <= at)
    }

  spec has_zero = checksum_at is some(at) and (old frame).be16(at) == 0

  claim succeeds == (is_well_formed and not has_zero)
  claim (fails :zero_checksum) == (is_well_formed and has_zero)

  if interval <= 0s { fail :no_interval }
  if sequence_at + 4 > frame.size { fail :outside_frame }
  if checksum_at is some(at) {
    if at + 2 > frame.size { fail :outside_frame }
    if sequence_at - 2 < at < sequence_at + 4 { fail :fields_overlap }
    if frame.load_be16(at) == 0 { fail :zero_checksum }
  }

  Keepalive { frame, interval, sequence_at, checksum_at }
}

pub fn Keepalive.first_sequence(self) -> u32 { @frame.load_be32(@sequence_at) }

// Returns the frame with this sequence number, and a checksum to match.
pub fn Keepalive.numbered(self, sequence: u32) -> List<u8> {
  claim result.size == @frame.size and result.load_be32(@sequence_at) == sequence

  // The first keepalive is the very frame that the caller gave.
  claim if sequence == @first_sequence() { result == @frame }

  // No other byte changes.
  claim every i, byte in result {
    byte == @frame[i]
      or @sequence_at <= i < @sequence_at + 4
      or (@checksum_at is some(at) and at <= i < at + 2)
  }

  // The checksum is as valid as the template's was, and isn't the 0 that means "no checksum".
  claim if @checksum_at is some(at) {
    word_sum(result, at) % 0xffff == word_sum(@frame, at) % 0xffff and result.load_be16(at) != 0
  }

  var frame = @frame
  if @checksum_at is some(at) {
    // A checksum adds up 16-bit words, so at an odd distance from it, high and low bytes swap.
    turn = 8 * ((at + @sequence_at) % 2)
    before = @first_sequence().rotate_left(turn)
    frame.store_be16(at, adjusted_checksum(frame.load_be16(at), before, sequence.rotate_left(turn)))
  }

  spec with_checksum = frame
  frame.store_be32(@sequence_at, sequence)
  proof if @checksum_at is some(at) {
    rewritten_field(@frame, with_checksum, at, at + 2, at)
    rewritten_field(with_checksum, frame, @sequence_at, @sequence_at + 4, at)
    turned_number(with_checksum, @sequence_at, at)
    turned_number(frame, @sequence_at, at)
    prove with_checksum.load_be32(@sequence_at) == @first_sequence()
    prove word_sum(with_checksum, at) - word_sum(@frame, at)
      == with_checksum.load_be16(at) - @frame.load_be16(at)
  }

  frame
}

// Adds up the 16-bit words that line up with the one at `at`. A receiver checks this modulo 0xffff.
pub spec fn word_sum(bytes: [u8], at: Int) -> Int {
  range_list(0, bytes.size).sum(i => place_value(bytes[i], i + at))
}

spec fn place_value(byte: u8, distance: Int) -> Int {
  if distance % 2 == 0 { 256 * byte } else { byte }
}

// RFC 1624's update, for two words at once. It never returns 0, which in UDP means "no checksum".
fn adjusted_checksum(checksum: u16, before: u32, after: u32) -> u16 {
  claim result != 0 and (result + after - checksum - before) % 0xffff == 0

  sum = Int(~checksum) + Int(~before) + Int(after)
  u16(0xffff - sum % 0xffff)
}
