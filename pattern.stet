// The byte patterns that callers register as worth waking for.

pub module

// Requires the bits of one byte of a packet that are in `mask` to equal `value`.
pub data ByteTest { at: u16, mask: u8, value: u8 } where mask != 0 and (value & mask) == value

pub fn ByteTest.passes(self, packet: [u8]) -> Bool {
  @at < packet.size and (packet[@at] & @mask) == @value
}

// A packet matches if it passes every test, so it has to be long enough to hold the tested bytes.
// The tests are in order of their offsets, with at most one for each byte.
pub type Pattern { pub readonly tests: List<ByteTest> }

pub Pattern is Equal

pub type PatternError = mask_size_differs | out_of_reach | contradiction(u16)

pub PatternError is Shown {
  fn text(self) -> Text {
    match self {
      :mask_size_differs => "a pattern's mask has to be as long as its bytes"
      :out_of_reach => "a pattern can only test the first 65,536 bytes of a packet"
      :contradiction(at) => "no packet can match, since the pattern's parts disagree on byte {at}"
    }
  }
}

// Matches the packets that have exactly these bytes at this offset.
pub fn Pattern.exact(offset: Size, bytes: [u8]) -> Pattern fails PatternError {
  Pattern.masked(offset, bytes, List.filled(bytes.size, u8(0xff)))
}

// Like `exact`, but compares only the bits that are set in the mask.
pub fn Pattern.masked(offset: Size, bytes: [u8], mask: [u8]) -> Pattern fails PatternError {
  if mask.size != bytes.size { fail PatternError.mask_size_differs }

  var tests = List<ByteTest>()
  for i, bits in mask {
    if bits == 0 { continue }
    at = u16.of(offset + i) else fail PatternError.out_of_reach
    tests.push(ByteTest { at, mask: bits, value: bytes[i] & bits })
  }

  Pattern { tests }
}

// Matches the packets that match all the parts, such as a port number and a message's first bytes.
pub fn Pattern.all_of(parts: [Pattern]) -> Pattern fails PatternError {
  var tests = List<ByteTest>()
  for next in parts.flat_map(part => part.tests).sorted_by(test => test.at) {
    if edit tests.last() is some(last) and last.at == next.at {
      if (last.value & next.mask) != (next.value & last.mask) {
        fail PatternError.contradiction(next.at)
      }

      last = ByteTest { at: next.at, mask: last.mask | next.mask, value: last.value | next.value }
    } else {
      tests.push(next)
    }
  }

  Pattern { tests }
}

pub fn Pattern.matches(self, packet: [u8]) -> Bool { @tests.all(test => test.passes(packet)) }

// Masks out every bit that the two patterns don't both test and agree on.
pub fn Pattern.merge(self, other: Pattern) -> Pattern {
  claim every packet: List<u8> {
    if @matches(packet) or other.matches(packet) { result.matches(packet) }
  }

  var tests = List<ByteTest>(), next: Size = 0
  for test in @tests {
    while next < other.tests.size and other.tests[next].at < test.at { next += 1 }
    if other.tests.get(next) is some(theirs) and test.merge(theirs) is some(both) {
      tests.push(both)
    }
  }

  Pattern { tests }
}

fn ByteTest.merge(self, other: ByteTest) -> ByteTest? {
  mask = @mask & other.mask & ~(@value ^ other.value)
  if @at != other.at or mask == 0 { return none }
  ByteTest { at: @at, mask, value: @value & mask }
}

// The number of bits that the pattern tests.
pub fn Pattern.bit_count(self) -> Int { @tests.sum(test => test.mask.count_ones()) }
