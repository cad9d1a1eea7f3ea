test "an exact pattern needs its bytes at its offset" {
  ring = Pattern.exact(2, "RING")
  expect ring.matches("..RING") and ring.matches("..RING!")
  expect not ring.matches(".RING.") and not ring.matches("..RING"[..5]) and not ring.matches("")
}

test "a mask ignores bits, and a byte that's wholly ignored needn't be there" {
  pattern = Pattern.masked(0, [0x4f, 0x12], [0xf0, 0])
  expect pattern.matches([0x45]) and pattern.matches([0x40, 0x99])
  expect not pattern.matches([0x65, 0x12])
}

test "a pattern with no tests matches everything" {
  expect Pattern.exact(9, "").matches("") and Pattern.all_of([]).matches("x")
}

test "a bad pattern is refused" {
  expect Pattern.masked(0, "ab", [0xff]) fails :mask_size_differs
  expect Pattern.exact(65_535, "a") succeeds
  expect Pattern.exact(65_535, "ab") fails :out_of_reach
  expect Pattern.all_of([Pattern.exact(0, "ab"), Pattern.exact(1, "c")]) fails :contradiction(1)
}

test "parts may come in any order, and share a byte" {
  parts = [Pattern.exact(5, "z"), Pattern.masked(1, [0x40], [0xf0]), Pattern.masked(1, [5], [0x0f])]
  expect Pattern.all_of(parts) == Pattern.masked(1, "E...z", [0xff, 0, 0, 0, 0xff])
}

test "two parts match together just what both match alone, in a small world" {
  var parts = List<Pattern>()
  for offset in 0..2 {
    for mask in 0..4 {
      for value in 0..4 { parts.push(Pattern.masked(offset, [u8(value)], [u8(mask)])) }
    }
  }

  packets = List.filled_by(16, n => [u8(n / 4), u8(n % 4)])
  for a in parts {
    for b in parts {
      expected = packets.filter(packet => a.matches(packet) and b.matches(packet))
      if expected.is_empty() {
        expect Pattern.all_of([a, b]) fails :contradiction(_)
      } else {
        both = Pattern.all_of([a, b])
        expect packets.filter(packet => both.matches(packet)) == expected
      }
    }
  }
}

test "a merge masks the bits that differ, and the bytes that only one pattern tests" {
  merged = Pattern.exact(0, [1, 0x14, 0xff, 7]).merge(Pattern.exact(1, [0x16, 0, 7, 9]))
  expect merged == Pattern.masked(1, [0x14, 0, 7], [0xfd, 0, 0xff])
  expect merged.bit_count() == 15
}
