fn testing(first: Size, last: Size) -> Pattern {
  Pattern.all_of([Pattern.exact(first, "a"), Pattern.exact(last, "z")])
}

test "a reply pattern has to lie within sixteen bytes, wherever they are" {
  first = each(0, 42, 65_519)
  expect Watch.new(testing(first, first + 16), 1) fails :pattern_too_wide

  watch = Watch.new(testing(first, first + 15), 1)
  padding = ".".repeat(first)
  expect watch.replies.matches("{padding}a..............z")
  expect not watch.replies.matches("{padding}a..............y")
  expect not watch.replies.matches("{padding}b..............z")
  expect not watch.replies.matches("{padding}a..............")
}

test "bytes that are masked out don't count toward the width" {
  mask = List.filled_by(40, i => if i == 20 { u8(0x0f) } else { 0 })
  watch = Watch.new(Pattern.masked(0, List.filled(40, u8(1)), mask), 1)
  expect "{watch.replies}" == "@20 01/0f"
}

test "the limit has to be at least 1, and the pattern's error comes first" {
  limit = each(0, -1, Int.min_value())
  expect Watch.new(testing(0, 15), limit) fails :limit_too_low
  expect Watch.new(testing(0, 16), limit) fails :pattern_too_wide
}

expect Watch.new(Pattern.exact(9, ""), 1).replies.matches("")
expect Watch.new(Pattern.exact(65_535, "a"), Int.max_value()).limit == Int.max_value()
