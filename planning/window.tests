// Its two parts are too far apart for one slot.
fn header_and_tag() -> Pattern {
  Pattern.all_of([Pattern.exact(0, "head"), Pattern.exact(20, "tag")])
}

fn best_for(packets: [Str]) -> u16 {
  pattern = header_and_tag()
  best_offset(pattern, Sample.new(packets.map(packet => copy packet.bytes), [pattern]))
}

test "the window that admits the fewest strays is chosen" {
  with_header = "head................xxx"
  with_tag = "xxxx................tag"
  expect best_for([with_header, with_header, with_tag]) == 20
  expect best_for([with_header, with_tag, with_tag]) == 0
}

test "a window that leads after the first block of the sample is still counted to the end" {
  with_header = "head................xxx"
  with_tag = "xxxx................tag"
  var packets = List<Str>()
  for packet in [with_header, with_header, with_tag] { packets.push(packet) }
  packets.grow_to(600, "other")
  packets.grow_by(2, with_tag)
  expect best_for(packets) == 0
}

test "when the sample can't tell, the window with more bits is chosen" {
  expect best_for([]) == 0
  pattern = Pattern.all_of([Pattern.exact(0, "a"), Pattern.exact(20, "tag")])
  expect best_offset(pattern, Sample.new([], [pattern])) == 20
}

test "only windows that aren't part of another are tried" {
  expect offsets_to_try(Pattern.exact(4, "abcdefghijklmnopqr")) == [4, 5, 6]
  expect offsets_to_try(Pattern.exact(4, "abcdefghijklmnop")) == [4]
  expect offsets_to_try(Pattern.all_of([])).is_empty()
}

test "a window ends where a slot does" {
  expect tests_in_window(header_and_tag(), 3).map(test => test.at) == [3]
  expect tests_in_window(header_and_tag(), 5).map(test => test.at) == [20]
  expect tests_in_window(Pattern.exact(65_534, "ab"), 65_534).size == 2
}
