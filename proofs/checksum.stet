// Why updating a checksum gives the same as working it out again.

part of keepalive

spec fn partial_sum(bytes: [u8], start: Int, end: Int, at: Int) -> Int {
  require 0 <= start <= end <= bytes.size

  range_list(start, end).sum(i => place_value(bytes[i], i + at))
}

// Writing a field changes the sum by as much as it changes the field's own words.
proof fn rewritten_field(before: [u8], after: [u8], start: Int, end: Int, at: Int) {
  require before.size == after.size, 0 <= start <= end <= before.size
  require every i in 0..before.size { start <= i < end or before[i] == after[i] }
  claim word_sum(after, at) - word_sum(before, at)
    == partial_sum(after, start, end, at) - partial_sum(before, start, end, at)

  // The bytes before the field add up as they did.
  prove partial_sum(after, 0, start, at) == partial_sum(before, 0, start, at)

  // So do those after it.
  prove partial_sum(after, end, after.size, at) == partial_sum(before, end, before.size, at)

  in_three_parts(before, start, end, at)
  in_three_parts(after, start, end, at)
}

proof fn in_three_parts(bytes: [u8], start: Int, end: Int, at: Int) {
  require 0 <= start <= end <= bytes.size
  claim word_sum(bytes, at)
    == partial_sum(bytes, 0, start, at)
      + partial_sum(bytes, start, end, at)
      + partial_sum(bytes, end, bytes.size, at)
}

// Modulo 0xffff, a number that's turned to line up is the sum of its bytes in their places.
proof fn turned_number(bytes: [u8], start: Size, at: Size) {
  require start + 4 <= bytes.size

  spec n = bytes.load_be32(start)
  claim (n.rotate_left(8 * ((at + start) % 2)) - partial_sum(bytes, start, start + 4, at)) % 0xffff
    == 0
}
