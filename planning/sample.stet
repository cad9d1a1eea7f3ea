// Sample traffic, laid out so that one pass over a few words tests a bit in hundreds of packets.
//
// The packets are taken in blocks. For each byte that some pattern tests, a block has nine rows
// with a bit for each packet: one row for each bit of the byte, and one for whether the packet is
// long enough to have it.

import ../pattern { ByteTest, Pattern }

pub const block_words = 8
const block_packets = 64 * block_words
const rows_per_byte = 9
const presence_row = 8

// A bit for each packet of a block.
pub type Row = [u64; block_words]

// Some of a sample's packets, as a row for each block.
pub type PacketSet = List<Row>

pub type Sample {
  // The packets that match no pattern. Every plan admits the others, so they can't tell two apart.
  pub readonly strays: PacketSet,
  rows: List<Row>,
  rows_per_block: Size,
  // For each offset that's tested, where its rows start within a block.
  first_row: List<u32>,
}

// The sample can then be asked about any of the bytes that these patterns test.
pub fn Sample.new(packets: [List<u8>], patterns: [Pattern]) -> Sample {
  var offsets = patterns.flat_map(pattern => pattern.tests.map(test => test.at)).sorted()
  offsets.dedup()

  var first_row = List.filled(if offsets.last() is some(at) { Int(at) + 1 } else { 0 }, u32(0))
  for i, at in offsets { first_row[at] = u32(i * rows_per_byte) }

  var rows = List<Row>(), strays = PacketSet()
  for block in packets.chunks(block_packets) {
    for at in offsets { rows.extend(rows_of_byte(block, at)) }
    strays.push(first_bits(block.size))
  }

  var sample = Sample { strays, rows, rows_per_block: offsets.size * rows_per_byte, first_row }
  for pattern in patterns {
    for block, wanted in sample.strays_passing(pattern.tests) {
      for k in 0..block_words { sample.strays[block][k] &= ~wanted[k] }
    }
  }

  sample
}

fn first_bits(count: Size) -> Row {
  var row: Row = [0; block_words]
  for i in 0..count { row[i / 64] |= u64(1) << (i % 64) }
  row
}

simd fn rows_of_byte(block: [List<u8>], at: u16) -> [Row; rows_per_byte] {
  require block.size <= block_packets

  var column = [u16(0); block_packets]
  for i, packet in block {
    if packet.get(at) is some(byte) { column[i] = u16(byte) | (1 << presence_row) }
  }

  var rows = [[u64(0); block_words]; rows_per_byte]
  for bit in 0..rows_per_byte {
    for word in 0..block_words {
      var bits: u64 = 0
      for k in 0..64 { bits |= u64((column[word * 64 + k] >> bit) & 1) << k }
      rows[bit][word] = bits
    }
  }

  rows
}

pub simd fn Sample.strays_passing(self, tests: [ByteTest]) -> PacketSet {
  var passing = @strays
  for block in 0..passing.size { passing[block] = @narrow(block, passing[block], tests) }
  passing
}

// Counts the packets of a set that pass all the tests. It stops early once it has counted more than
// `limit`, so a larger result is only a lower bound.
pub simd fn Sample.count_passing(self, among: [Row], tests: [ByteTest], limit: Int) -> Int {
  var count = 0
  for block, row in among {
    count += count_row(@narrow(block, row, tests))
    if count > limit { break }
  }

  count
}

// Returns those of a block's packets that pass all the tests.
inline fn Sample.narrow(self, block: Size, packets: Row, tests: [ByteTest]) -> Row {
  var left = packets

  // Headers are much alike, so the later bytes rule packets out sooner.
  for test in reverse tests {
    if is_empty(left) { break }
    first = block * @rows_per_block + @first_row[test.at]
    rows = @rows[first..first + rows_per_byte]
    for k in 0..block_words { left[k] &= rows[presence_row][k] }
    for bit in 0..8 {
      if ((test.mask >> bit) & 1) == 0 { continue }
      flip = u64((test.value >> bit) & 1) -% 1  // All ones if the bit has to be clear.
      for k in 0..block_words { left[k] &= rows[bit][k] ^ flip }
    }
  }

  left
}

inline fn is_empty(row: Row) -> Bool {
  var bits: u64 = 0
  for word in row { bits |= word }
  bits == 0
}

pub inline fn count_row(row: Row) -> Int {
  var count = 0
  for word in row { count += word.count_ones() }
  count
}
