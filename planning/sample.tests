import random

fn has_packet(set: PacketSet, i: Int) -> Bool {
  ((set[i / block_packets][i % block_packets / 64] >> (i % 64)) & 1) == 1
}

test "the rows give the same answers as testing each packet" {
  var rng = random.new(each(1..4))
  packet_count = each(0, 1, 63, 64, 511, 512, 513, 1100)
  packets = List.filled_by(packet_count, _ => rng.bytes(rng.below(6)))
  wanted = Pattern.masked(1, rng.bytes(4), [0x81, 0x01, 0, 0x10])
  loose = Pattern.masked(1, rng.bytes(2), [u8(1) << rng.below(8), u8(3) << rng.below(7)])

  sample = Sample.new(packets, [wanted])
  passing = sample.strays_passing(loose.tests)
  var count = 0
  for i, packet in packets {
    is_stray = not wanted.matches(packet)
    expect has_packet(sample.strays, i) == is_stray
    expect has_packet(passing, i) == (is_stray and loose.matches(packet))
    count += Int(has_packet(passing, i))
  }

  expect sample.count_passing(sample.strays, loose.tests, count) == count
  expect sample.count_passing(sample.strays, [], 9999) == packets.count(p => not wanted.matches(p))
}

test "a packet that's too short doesn't pass for one with a zero byte" {
  sample = Sample.new([[7], [7, 0]], [Pattern.exact(1, [1])])
  expect sample.count_passing(sample.strays, Pattern.exact(1, [0]).tests, 9) == 1
}

test "counting stops at the first block that passes the limit" {
  sample = Sample.new(List.filled_by(3 * block_packets, _ => List<u8>()), [])
  expect sample.count_passing(sample.strays, [], block_packets) == 2 * block_packets
}
