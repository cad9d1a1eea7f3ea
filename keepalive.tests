test "only the sequence number changes" {
  keepalive = Keepalive.new(concat(["ka", [u8(0), 0, 1, 2], "!"]), 30s, 2)
  expect keepalive.first_sequence() == 0x0102
  expect keepalive.numbered(0x41424344) == "kaABCD!".bytes
}

test "a template that can't work is refused" {
  frame = List.filled(10, u8(0))
  expect Keepalive.new(frame, each(0s, -1s), 0) fails :no_interval
  expect Keepalive.new(frame, 1us, 0) succeeds
  expect Keepalive.new(frame, 1s, 7) fails :outside_frame
  expect Keepalive.new(frame, 1s, 0, checksum_at: 9) fails :outside_frame
  expect Keepalive.new(frame, 1s, 3, checksum_at: each(2..7)) fails :fields_overlap
  expect Keepalive.new(frame, 1s, 6, checksum_at: 4) succeeds
  expect Keepalive.new(frame, 1s, 4, checksum_at: 8) succeeds
}

// The sum of RFC 1071, which is all ones if the bytes include a valid checksum.
fn ones_complement_sum(bytes: [u8]) -> u16 {
  var sum = 0
  for i, byte in bytes {
    sum += Int(byte) * if i % 2 == 0 { 256 } else { 1 }
  }

  while sum > 0xffff { sum = (sum & 0xffff) + (sum >> 16) }
  u16(sum)
}

test "the checksum stays valid, at any alignment" (bytes: [u8; 15], sequence: u32) {
  var frame = copy bytes[..]
  frame.store_be16(6, 0)
  frame.store_be16(6, ~ones_complement_sum(frame))
  for at in [0, 1, 2, 8, 9, 11] {
    sent = Keepalive.new(frame, 1s, at, checksum_at: 6).numbered(sequence)
    expect sent.be32(at) == sequence and ones_complement_sum(sent) == 0xffff
  }
}

test "a checksum that works out as zero is sent as all ones" {
  keepalive = Keepalive.new([0xff, 0xfe, 0, 0, 0, 1], 1s, 2, checksum_at: 0)
  expect keepalive.numbered(0xffff) == [0xff, 0xff, 0, 0, 0xff, 0xff]
}
