test "only the sequence number changes" {
  keepalive = Keepalive.new(concat(["ka", [u8(0), 0, 1, 2], "!"]), 30s, 2)
  expect keepalive.first_sequence() == 0x0102
  expect keepalive.numbered(0x41424344) == "kaABCD!".bytes
}

test "a template that can't work is refused" {
  frame = List.filled(10, u8(0))
  expect Keepalive.new(frame, each(0s, -1s), 0) fails :no_interval
  expect Keepalive.new(frame, 1us, 0) succeeds
  expect Keepalive.new(frame, 1s, 7) fails :outside_frame
  expect Keepalive.new(frame, 1s, 0, checksum_at: 9) fails :outside_frame
  expect Keepalive.new(frame, 1s, 3, checksum_at: each(2..7)) fails :fields_overlap

  // Only the checksum's own two bytes count, and either one is enough.
  var with_sum = frame
  with_sum[each(4, 5)] = 1
  expect Keepalive.new(with_sum, 1s, 6, checksum_at: 4) succeeds
  expect Keepalive.new(with_sum, 1s, 4, checksum_at: 8) fails :zero_checksum
  with_sum[9] = 1
  expect Keepalive.new(with_sum, 1s, 4, checksum_at: 8) succeeds
}

// The sum of RFC 1071, which is all ones if the bytes include a valid checksum.
fn ones_complement_sum(bytes: [u8]) -> u16 {
  var sum = 0
  for i, byte in bytes {
    sum += Int(byte) * if i % 2 == 0 { 256 } else { 1 }
  }

  while sum > 0xffff { sum = (sum & 0xffff) + (sum >> 16) }
  u16(sum)
}

test "the checksum stays valid, at any alignment" (bytes: [u8; 15], sequence: u32) {
  var frame = copy bytes[..]
  frame.store_be16(6, 0)
  checksum = ~ones_complement_sum(frame)
  frame.store_be16(6, if checksum == 0 { 0xffff } else { checksum })
  for at in [0, 1, 2, 8, 9, 11] {
    sent = Keepalive.new(frame, 1s, at, checksum_at: 6).numbered(sequence)
    expect sent.be32(at) == sequence and ones_complement_sum(sent) == 0xffff
  }
}

test "a checksum that works out as zero is sent as all ones" {
  keepalive = Keepalive.new([0xff, 0xfe, 0, 0, 0, 1], 1s, 2, checksum_at: 0)
  expect keepalive.numbered(0xffff) == [0xff, 0xff, 0, 0, 0xff, 0xff]
}

const udp_with_no_checksum: List<u8> = [0xc0, 0x01, 0x13, 0x88, 0, 0x0c, 0, 0, 0, 0, 0, 1]

test "a checksum of 0 is refused, and a frame that has none can go without the offset" {
  frame = udp_with_no_checksum
  expect Keepalive.new(frame, 30s, 8, checksum_at: 6) fails :zero_checksum
  expect Keepalive.new(frame, 0s, 8, checksum_at: 6) fails :no_interval
  expect Keepalive.new(frame, 30s, 8).numbered(2) == frame[..11] + [2]
}

test "a real sum of 0 has to be written as all ones" {
  expect Keepalive.new([0, 0, 0xff, 0xfe, 0, 0, 0, 1], 30s, 4, checksum_at: 0) fails :zero_checksum

  keepalive = Keepalive.new([0xff, 0xff, 0xff, 0xfe, 0, 0, 0, 1], 30s, 4, checksum_at: 0)
  expect keepalive.numbered(1) == [0xff, 0xff, 0xff, 0xfe, 0, 0, 0, 1]
  expect keepalive.numbered(2) == [0xff, 0xfe, 0xff, 0xfe, 0, 0, 0, 2]
  expect keepalive.numbered(3) == [0xff, 0xfd, 0xff, 0xfe, 0, 0, 0, 3]
}

test "the refusal gives both ways out" {
  text = "{KeepaliveError.zero_checksum}"
  expect text.contains("leave out its offset") and text.contains("as ffff")
}
