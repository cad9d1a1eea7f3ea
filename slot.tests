test "a slot keeps just the sixteen bytes from its offset" {
  slot = Slot.cut_from(Pattern.exact(0, "abcdefghijklmnopqrst"), 2)
  expect slot.matches("..cdefghijklmnopqr") and slot.matches("..cdefghijklmnopqr..")
  expect not slot.matches("ab.defghijklmnopqrst") and not slot.matches("abcdefghijklmnopq.st")
  expect not slot.matches("abcdefghijklmnopq")
}

test "a packet may end before the slot does, if nothing there is compared" {
  expect Slot.cut_from(Pattern.exact(1, "b"), 0).matches("ab")
  expect Slot.cut_from(Pattern.exact(1, "b"), 65_535).matches("")
}

test "a slot shows its masks" {
  pattern = Pattern.masked(36, [0x14, 0x64, 0, 0x52], [0xff, 0xfd, 0, 0xff])
  expect "{Slot.cut_from(pattern, 36)}" == "@36 14 64/fd .. 52"
  expect "{Slot.cut_from(pattern, 0)}" == "any packet"
}
