// Chooses which part of a long pattern goes in a slot.

import ../pattern { ByteTest, Pattern }
import ../slot { slot_width }
import ./sample { Sample }

// The tests that a slot at this offset keeps.
pub fn tests_in_window(pattern: Pattern, offset: u16) -> [ByteTest] {
  start = pattern.tests.partition_point(test => test.at < offset)
  end = pattern.tests.partition_point(test => test.at < Int(offset) + slot_width)
  pattern.tests[start..end]
}

// Returns the offset of the window that admits the fewest strays. Among equals it prefers the one
// that tests more bits, since that says most about traffic outside the sample, and then the first.
pub fn best_offset(pattern: Pattern, sample: Sample) -> u16 {
  offsets = offsets_to_try(pattern)
  if offsets.size <= 1 { return offsets.first() else 0 }

  var best = offsets[0], fewest = Int.max_value()
  for offset in offsets {
    count = sample.count_passing(sample.strays, tests_in_window(pattern, offset), fewest - 1)
    if count < fewest { (best, fewest) = (offset, count) }
    if fewest == 0 { break }
  }

  best
}

// Lists the windows that aren't part of another, with those that test the most bits first.
fn offsets_to_try(pattern: Pattern) -> List<u16> {
  tests = pattern.tests
  var windows = List<(Int, u16)>(), end: Size = 0, bits = 0
  for test in tests {
    previous_end = end
    while end < tests.size and tests[end].at < Int(test.at) + slot_width {
      bits += tests[end].mask.count_ones()
      end += 1
    }

    if end > previous_end { windows.push((-bits, test.at)) }
    bits -= test.mask.count_ones()
  }

  windows.sort()
  windows.map(window => window.1)
}
