// The byte patterns that callers register as worth waking for.

pub module

// Requires the bits of one byte of a packet that are in `mask` to equal `value`.
pub data ByteTest { at: u16, mask: u8, value: u8 } where mask != 0 and (value & mask) == value

pub fn ByteTest.passes(self, packet: [u8]) -> Bool {
  @at < packet.size and (packet[@at] & @mask) == @value
}

// A packet matches if it passes every test, so it has to be long enough to hold the tested bytes.
pub type Pattern { pub readonly tests: List<ByteTest> }
  claim is_in_order(@tests)

// The tests are in order of their offsets, with at most one for each byte.
spec fn is_in_order(tests: [ByteTest]) -> Bool {
  every j in 0..tests.size {
    every i in 0..j { tests[i].at < tests[j].at }
  }
}

// The packet has a byte at this offset, which agrees with `byte` in the mask's bits.
pub spec fn has_bits(packet: [u8], at: Int, byte: u8, mask: u8) -> Bool {
  mask == 0 or (0 <= at < packet.size and (packet[at] & mask) == (byte & mask))
}

pub Pattern is Equal

pub type PatternError = mask_size_differs | out_of_reach | contradiction(u16)

pub PatternError is Shown {
  fn text(self) -> Text {
    match self {
      :mask_size_differs => "a pattern's mask has to be as long as its bytes"
      :out_of_reach => "a pattern can only test the first 65,536 bytes of a packet"
      :contradiction(at) => "no packet can match, since the pattern's parts disagree on byte {at}"
    }
  }
}

// Matches the packets that have exactly these bytes at this offset.
pub fn Pattern.exact(offset: Size, bytes: [u8]) -> Pattern fails PatternError {
  claim fails == (bytes.size > 0 and offset + bytes.size > 65_536)
  claim if succeeds {
    every packet: List<u8> {
      result.matches(packet) == every i, byte in bytes { packet.get(offset + i) == byte }
    }
  }

  Pattern.masked(offset, bytes, List.filled(bytes.size, u8(0xff)))
}

// Like `exact`, but compares only the bits that are set in the mask.
pub fn Pattern.masked(offset: Size, bytes: [u8], mask: [u8]) -> Pattern fails PatternError {
  claim fails
    == (mask.size != bytes.size or any i, bits in mask { bits != 0 and offset + i >= 65_536 })
  claim if succeeds {
    every packet: List<u8> {
      result.matches(packet)
        == every i, bits in mask { has_bits(packet, offset + i, bytes[i], bits) }
    }
  }

  if mask.size != bytes.size { fail PatternError.mask_size_differs }

  var tests = List<ByteTest>()
  for i, bits in mask {
    if bits == 0 { continue }
    at = u16.of(offset + i) else fail PatternError.out_of_reach
    tests.push(ByteTest { at, mask: bits, value: bytes[i] & bits })
  }

  Pattern { tests }
}

// Matches the packets that match all the parts, such as a port number and a message's first bytes.
pub fn Pattern.all_of(parts: [Pattern]) -> Pattern fails PatternError {
  claim every packet: List<u8> {
    (succeeds and result.matches(packet)) == every part in parts { part.matches(packet) }
  }

  all_tests = parts.flat_map(part => part.tests)
  prove every packet: List<u8> {
    passes_all(all_tests, packet) == every part in parts { part.matches(packet) }
  }

  spec unsorted = all_tests
  sorted = all_tests.sorted_by(test => test.at)
  prove every packet: List<u8> { passes_all(unsorted, packet) == passes_all(sorted, packet) }

  var tests = List<ByteTest>()
  for done, next in sorted {
    invariant is_in_order(tests)
    invariant if tests.size > 0 { done > 0 and tests[tests.size - 1].at == sorted[done - 1].at }
    invariant every packet: List<u8> {
      passes_all(tests, packet) == passes_all(sorted[..done], packet)
    }

    if edit tests.last() is some(last) and last.at == next.at {
      last = last.joined(next) else fail PatternError.contradiction(next.at)
    } else {
      tests.push(next)
    }
  }

  Pattern { tests }
}

spec fn passes_all(tests: [ByteTest], packet: [u8]) -> Bool {
  every test in tests { test.passes(packet) }
}

// Returns one test that stands for two of the same byte, or none if no byte passes both.
fn ByteTest.joined(self, other: ByteTest) -> ByteTest? {
  require @at == other.at
  claim if result is some(both) { both.at == @at }
  claim every packet: List<u8> {
    (result is some(both) and both.passes(packet)) == (@passes(packet) and other.passes(packet))
  }

  if (@value & other.mask) != (other.value & @mask) { return none }
  ByteTest { at: @at, mask: @mask | other.mask, value: @value | other.value }
}

pub fn Pattern.matches(self, packet: [u8]) -> Bool { @tests.all(test => test.passes(packet)) }

// Masks out every bit that the two patterns don't both test and agree on.
pub fn Pattern.merge(self, other: Pattern) -> Pattern {
  claim every packet: List<u8> {
    if @matches(packet) or other.matches(packet) { result.matches(packet) }
  }

  var tests = List<ByteTest>(), next: Size = 0
  for done, test in @tests {
    invariant is_in_order(tests)
      and every kept in tests { done > 0 and kept.at <= @tests[done - 1].at }

    while next < other.tests.size and other.tests[next].at < test.at { next += 1 }
    if other.tests.get(next) is some(theirs) and test.merge(theirs) is some(both) {
      tests.push(both)
    }
  }

  Pattern { tests }
}

fn ByteTest.merge(self, other: ByteTest) -> ByteTest? {
  mask = @mask & other.mask & ~(@value ^ other.value)
  if @at != other.at or mask == 0 { return none }
  ByteTest { at: @at, mask, value: @value & mask }
}

// The number of bits that the pattern tests.
pub fn Pattern.bit_count(self) -> Int { @tests.sum(test => test.mask.count_ones()) }
