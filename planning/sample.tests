import random

fn has_packet(set: PacketSet, i: Int) -> Bool {
  ((set[i / block_packets][i % block_packets / 64] >> (i % 64)) & 1) == 1
}

test "the rows give the same answers as testing each packet" {
  var rng = random.new(each(1..4))
  packet_count = each(0, 1, 63, 64, 511, 512, 513, 1100)
  packets = List.filled_by(packet_count, _ => rng.bytes(rng.below(6)))
  wanted = Pattern.masked(1, rng.bytes(4), [0x81, 0x01, 0, 0x10])
  loose = Pattern.masked(1, rng.bytes(2), [u8(1) << rng.below(8), u8(3) << rng.below(7)])

  sample = Sample.new(packets, [wanted])
  passing = sample.strays_passing(loose.tests)
  var count = 0
  for i, packet in packets.sorted_by(p => wanted.tests.filter_map(test => p.get(test.at))) {
    is_stray = not wanted.matches(packet)
    expect has_packet(sample.strays, i) == is_stray
    expect has_packet(passing, i) == (is_stray and loose.matches(packet))
    count += Int(has_packet(passing, i))
  }

  expect sample.count_passing(sample.strays, loose.tests, count) == count
  expect sample.count_passing(sample.strays, [], 9999) == packets.count(p => not wanted.matches(p))
}

// The packets come in three kinds, each with a few bytes that vary, so that a block may share a
// byte, differ in it, or lack it. The bytes take up several summaries.
fn alike_packets(edit rng: random.Rng, count: Size) -> List<List<u8>> {
  kinds = List.filled_by(3, _ => rng.bytes(rng.between(20, 24)))
  varying = List.filled_by(3, _ => rng.below(20))
  List.filled_by(count, _ => {
    var packet = copy kinds[rng.below(3)]
    for at in varying { packet[at] ^= u8(rng.below(4)) << (at % 7) }
    if rng.chance(0.001) { packet.truncate(rng.below(20)) }
    packet
  })
}

test "the rows give each packet's own answer when a block's packets are alike" (seed: Int) {
  set_time_limit(120s)
  var rng = random.new(seed)
  packets = alike_packets(edit rng, rng.between(1, 4 * block_packets))
  wanted = Pattern.exact(0, packets[0] + rng.bytes(rng.below(2)))
  sample = Sample.new(packets, [wanted, Pattern.exact(0, rng.bytes(25))])
  strays = packets.filter(packet => not wanted.matches(packet))
  for _ in 0..8 {
    // It's like one of the packets, but may ask for a byte more, or for one bit to differ.
    var bytes = packets[rng.below(packets.size)] + [u8(0)]
    if rng.chance(0.3) { bytes[rng.below(bytes.size)] ^= u8(1) << rng.below(8) }
    mask = bytes.map(_ => if rng.chance(0.5) { u8(rng.below(256)) } else { u8(0) })
    loose = Pattern.masked(0, bytes, mask)
    count = sample.count_passing(sample.strays, loose.tests, packets.size)
    expect count == strays.count(packet => loose.matches(packet))
  }
}

test "a packet that's too short doesn't pass for one with a zero byte" {
  sample = Sample.new([[7], [7, 0]], [Pattern.exact(1, [1])])
  expect sample.count_passing(sample.strays, Pattern.exact(1, [0]).tests, 9) == 1
}

test "counting stops at the first block that passes the limit" {
  sample = Sample.new(List.filled_by(3 * block_packets, _ => List<u8>()), [])
  expect sample.count_passing(sample.strays, [], block_packets) == 2 * block_packets
}
