// Sample traffic, laid out so that one pass over a few words tests a bit in hundreds of packets.
//
// The packets are taken in blocks. For each byte that some pattern tests, a block has nine rows
// with a bit for each packet: one row for each bit of the byte, and one for whether the packet is
// long enough to have it.
//
// The packets are sorted first, so that those in a block are alike. Most rows are then all ones or
// all zeros, and a summary of them answers for a header that the block shares, without reading it.

import ../pattern { ByteTest, Pattern }

pub const block_words = 8
const block_packets = 64 * block_words
const rows_per_byte = 9
const presence_row = 8
const rows_per_summary = 7 * rows_per_byte  // As many whole bytes as fit in a u64.

// A bit for each packet of a block.
pub type Row = [u64; block_words]

// Some of a sample's packets, as a row for each block.
pub type PacketSet = List<Row>

// A bit for each of some rows, which says whether any packet has a one there, and any a zero.
type Summary { ones: u64, zeros: u64 }

// The rows of one summary in which a packet needs a one, and a zero, to pass some tests.
type Probe { summary: Size, ones: u64 = 0, zeros: u64 = 0 }

pub type Sample {
  // The packets that match no pattern. Every plan admits the others, so they can't tell two apart.
  pub readonly strays: PacketSet = [],
  rows: List<Row> = [],
  rows_per_block: Size,
  summaries: List<Summary> = [],
  summaries_per_block: Size,
  // For each offset that's tested, where its rows start within a block.
  first_row: List<u32>,
}

// The sample can then be asked about any of the bytes that these patterns test.
pub fn Sample.new(packets: [List<u8>], patterns: [Pattern]) -> Sample {
  var offsets = patterns.flat_map(pattern => pattern.tests.map(test => test.at)).sorted()
  offsets.dedup()

  var first_row = List.filled(if offsets.last() is some(at) { Int(at) + 1 } else { 0 }, u32(0))
  for i, at in offsets { first_row[at] = u32(i * rows_per_byte) }

  rows_per_block = offsets.size * rows_per_byte
  summaries_per_block = rows_per_block.ceil_div(rows_per_summary)
  var sample = Sample { rows_per_block, summaries_per_block, first_row }

  // Each packet is cut down to the bytes that are tested.
  var tested_bytes = packets.map(packet => offsets.filter_map(at => packet.get(at)))
  tested_bytes.sort()
  for block in tested_bytes.chunks(block_packets) {
    everything = first_bits(block.size)
    start = sample.rows.size
    for i in 0..offsets.size { sample.rows.extend(rows_of_byte(block, i)) }
    for rows in sample.rows[start..].chunks(rows_per_summary) {
      sample.summaries.push(summarize(rows, everything))
    }

    sample.strays.push(everything)
  }

  for pattern in patterns {
    for block, wanted in sample.strays_passing(pattern.tests) {
      for k in 0..block_words { sample.strays[block][k] &= ~wanted[k] }
    }
  }

  sample
}

fn first_bits(count: Size) -> Row {
  var row: Row = [0; block_words]
  for i in 0..count { row[i / 64] |= u64(1) << (i % 64) }
  row
}

fn summarize(rows: [Row], everything: Row) -> Summary {
  var ones: u64 = 0, zeros: u64 = 0
  for i, row in rows {
    if not is_empty(row) { ones |= u64(1) << i }
    if row != everything { zeros |= u64(1) << i }
  }

  Summary { ones, zeros }
}

simd fn rows_of_byte(block: [List<u8>], at: Size) -> [Row; rows_per_byte] {
  require block.size <= block_packets

  var column = [u16(0); block_packets]
  for i, packet in block {
    if packet.get(at) is some(byte) { column[i] = u16(byte) | (1 << presence_row) }
  }

  var rows = [[u64(0); block_words]; rows_per_byte]
  for bit in 0..rows_per_byte {
    for word in 0..block_words {
      var bits: u64 = 0
      for k in 0..64 { bits |= u64((column[word * 64 + k] >> bit) & 1) << k }
      rows[bit][word] = bits
    }
  }

  rows
}

pub simd fn Sample.strays_passing(self, tests: [ByteTest]) -> PacketSet {
  probes = @probes_for(tests)
  var passing = @strays
  for block in 0..passing.size { passing[block] = @narrow(block, passing[block], probes) }
  passing
}

// Counts the packets of a set that pass all the tests. It stops early once it has counted more than
// `limit`, so a larger result is only a lower bound.
pub simd fn Sample.count_passing(self, among: [Row], tests: [ByteTest], limit: Int) -> Int {
  probes = @probes_for(tests)
  var count = 0
  for block, row in among {
    count += count_row(@narrow(block, row, probes))
    if count > limit { break }
  }

  count
}

fn Sample.probes_for(self, tests: [ByteTest]) -> List<Probe> {
  var probes = List<Probe>()
  for test in tests {
    summary = Int(@first_row[test.at]) / rows_per_summary
    shift = @first_row[test.at] % rows_per_summary
    if probes.last()?.summary != summary { probes.push(Probe { summary }) }
    edit probe = probes[probes.size - 1]
    probe.ones |= (u64(test.value) | (1 << presence_row)) << shift
    probe.zeros |= u64(test.mask & ~test.value) << shift
  }

  probes
}

// Returns those of a block's packets that pass all the probes.
inline fn Sample.narrow(self, block: Size, packets: Row, probes: [Probe]) -> Row {
  summaries = @summaries[block * @summaries_per_block..]
  for probe in probes {
    has = summaries[probe.summary]
    if ((probe.ones & ~has.ones) | (probe.zeros & ~has.zeros)) != 0 { return [0; block_words] }
  }

  // Headers are much alike, so the later bytes rule packets out sooner.
  var left = packets
  for probe in reverse probes {
    has = summaries[probe.summary]
    rows = @rows[block * @rows_per_block + probe.summary * rows_per_summary..]
    var undecided = (probe.ones & has.zeros) | (probe.zeros & has.ones)
    while undecided != 0 {
      if is_empty(left) { return left }
      i = undecided.trailing_zeros()
      undecided &= undecided - 1
      flip = ((probe.ones >> i) & 1) -% 1  // All ones if the bit has to be clear.
      for k in 0..block_words { left[k] &= rows[i][k] ^ flip }
    }
  }

  left
}

inline fn is_empty(row: Row) -> Bool {
  var bits: u64 = 0
  for word in row { bits |= word }
  bits == 0
}

pub inline fn count_row(row: Row) -> Int {
  var count = 0
  for word in row { count += word.count_ones() }
  count
}
