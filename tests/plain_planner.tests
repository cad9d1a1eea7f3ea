// Compares the planner with a plain one, which prices every merge from scratch in every round and
// shares no code with it.

import random
import wakeful/pattern { Pattern }
import wakeful/plan { Plan }

// A plain pattern is a list of the bits that a packet has to have.
data Bit { at: Int, place: Int, is_set: Bool }
type Bits = List<Bit>

fn bits_of(offset: Int, bytes: [u8], mask: [u8]) -> Bits {
  var bits = Bits()
  for i, byte in bytes {
    for place in 0..8 {
      if has_bit(mask[i], place) {
        bits.push(Bit { at: offset + i, place, is_set: has_bit(byte, place) })
      }
    }
  }

  bits
}

fn has_bit(byte: u8, place: Int) -> Bool { ((byte >> place) & 1) == 1 }

fn admits(bits: Bits, packet: [u8]) -> Bool {
  bits.all(bit => bit.at < packet.size and has_bit(packet[bit.at], bit.place) == bit.is_set)
}

fn count_admitted(slots: [Bits], packets: [List<u8>]) -> Int {
  packets.count(packet => slots.any(slot => admits(slot, packet)))
}

fn best_window(bits: Bits, strays: [List<u8>]) -> Bits {
  windows = bits.map(start => bits.filter(bit => start.at <= bit.at < start.at + 16))
  windows.min_by(window => (count_admitted([window], strays), -window.size)) else []
}

fn plain_slots(patterns: [Bits], strays: [List<u8>], slot_count: Int) -> List<Bits> {
  var groups = copy patterns
  while groups.size > slot_count {
    windows = groups.map(group => best_window(group, strays))
    var merges = List<(Int, Bool, Int, Int, Int)>()
    for j in 0..groups.size {
      for i in 0..j {
        merged = groups[i].filter(bit => groups[j].has(bit))
        slots = replacing(windows, i, j, best_window(merged, strays))
        is_lossy = merged.size < min(groups[i].size, groups[j].size)
        merges.push((count_admitted(slots, strays), is_lossy, -merged.size, j, i))
      }
    }

    (_, _, _, j, i) = merges.min() else panic("there are at least two groups")
    groups = replacing(groups, i, j, groups[i].filter(bit => groups[j].has(bit)))
  }

  groups.map(group => best_window(group, strays))
}

// Of the plans for that many slots or fewer, it's the one that admits least, and then the largest.
fn best_slots(patterns: [Bits], strays: [List<u8>], slot_count: Int) -> List<Bits> {
  plans = List.filled_by(slot_count, i => plain_slots(patterns, strays, i + 1))
  plans.min_by(slots => (count_admitted(slots, strays), -slots.size)) else panic("there's a slot")
}

fn replacing(groups: [Bits], i: Int, j: Int, merged: Bits) -> List<Bits> {
  var after = copy groups
  after.remove(j)
  after.remove(i)
  after.push(merged)
  after
}

// Patterns test a few bits at these offsets. They often overlap, some are just too far apart for
// one slot, and random packets often match them.
const offsets: List<Int> = [0, 1, 15, 16, 17, 33]

fn random_mask(edit rng: random.Rng) -> List<u8> {
  var mask = List.filled(34, u8(0))
  for at in offsets { mask[at] = u8(rng.below(4)) << (at % 7) }
  mask
}

fn expect_same_plan(seed: Int, pattern_count: Size, packet_count: Size, slot_count: Size) {
  var rng = random.new(seed)
  common = rng.bytes(34)
  var patterns = List<Pattern>(), plain = List<Bits>()
  for _ in 0..pattern_count {
    bytes = common.map(byte => if rng.chance(0.3) { u8(rng.below(256)) } else { byte })
    mask = random_mask(edit rng)
    patterns.push(Pattern.masked(0, bytes, mask))
    plain.push(bits_of(0, bytes, mask))
  }

  sample = List.filled_by(packet_count, _ => rng.bytes(rng.between(12, 50)))
  strays = sample.filter(packet => not plain.any(bits => admits(bits, packet)))
  expected = best_slots(plain, strays, slot_count)

  plan = Plan.new(patterns, sample, slot_count)
  expect plan.slots.map(slot => bits_of(slot.offset, slot.value, slot.mask)) == expected
  expect plan.false_alarms == count_admitted(expected, strays)
}

type Small = Int where 1 <= it <= 9

test "each merge is the plain planner's" (seed: Int, patterns: Small, slots: Small, packets: u8) {
  set_time_limit(120s)
  expect_same_plan(seed, patterns, packets / 4, slots)
}

test "each merge is the plain planner's over many rounds" {
  expect_same_plan(each(0..40), 10, 40, 2)
}

test "each merge is the plain planner's with a sample of several blocks" {
  expect_same_plan(each(0..3), 6, 1100, 2)
}
