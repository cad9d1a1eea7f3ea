import random

fn packets_of(texts: [Str]) -> List<List<u8>> { texts.map(text => copy text.bytes) }
fn shown(plan: Plan) -> List<Text> { plan.slots.map(slot => "{slot}") }

test "patterns that fit are loaded as they are" {
  plan = Plan.new([Pattern.exact(1, "a"), Pattern.exact(1, "b")], packets_of([".c"]), 3)
  expect shown(plan) == ["@1 61", "@1 62"] and plan.false_alarms == 0
  expect Plan.new([], packets_of(["a"]), 1).slots.is_empty()
}

test "the sample decides which patterns are merged" {
  patterns = [Pattern.exact(0, "aa"), Pattern.exact(0, "ab"), Pattern.exact(0, "ba")]
  expect shown(Plan.new(patterns, packets_of(["ac"]), 2)) == ["@0 61 62", "@0 60/fc 61"]
  expect shown(Plan.new(patterns, packets_of(["ca"]), 2)) == ["@0 62 61", "@0 61 60/fc"]
  expect Plan.new(patterns, packets_of(["ac", "ca", "ca", "aa"]), 2).false_alarms == 1
}

test "with no sample, the merge that keeps most bits is chosen" {
  patterns = [Pattern.exact(0, [0x00]), Pattern.exact(0, [0xf0]), Pattern.exact(0, [0xf1])]
  expect shown(Plan.new(patterns, [], 2)) == ["@0 00", "@0 f0/fe"]
}

test "a merge may use a window that neither pattern would have" {
  port = Pattern.exact(0, "p")
  patterns = [30, 60].map(at => Pattern.all_of([port, Pattern.exact(at, "tag")]))
  expect shown(Plan.new(patterns, [], 2)) == ["@30 74 61 67", "@60 74 61 67"]
  expect shown(Plan.new(patterns, [], 1)) == ["@0 70"]
}

test "patterns with nothing in common share a slot that admits everything" {
  plan = Plan.new([Pattern.exact(0, "a"), Pattern.exact(1, "b")], packets_of(["", "xx", "a"]), 1)
  expect shown(plan) == ["any packet"] and plan.false_alarms == 2
}

test "a pattern that's registered twice doesn't take a slot from another" {
  arp = Pattern.exact(12, [0x08, 0x06])
  patterns = [arp, arp, Pattern.exact(42, "call"), Pattern.exact(42, "chat")]
  expect shown(Plan.new(patterns, [], 3)).sorted()
    == ["@12 08 06", "@42 63 61 6c 6c", "@42 63 68 61 74"]
}

// It's a run of one letter with a few others in it, so that patterns have many bits in common.
fn random_word(edit rng: random.Rng, size: Size) -> List<u8> {
  List.filled_by(size, _ => if rng.chance(0.8) { u8('a') } else { u8('a' + rng.below(26)) })
}

// The answer is known beforehand: there's a slot for each word, and every other pattern is one of
// the words again, or asks for some of the same packets.
fn expect_no_blurred_slot(edit rng: random.Rng, longest: Size, sample: [List<u8>]) {
  words = List.filled_by(rng.between(1, 6), _ => random_word(edit rng, rng.between(1, longest)))
  var patterns = List<Pattern>()
  for word in words {
    patterns.push(Pattern.exact(3, word))
    for _ in 0..rng.below(3) {
      more = if rng.chance(0.5) { 0 } else { rng.between(0, longest - word.size) }
      patterns.push(Pattern.exact(3, word + random_word(edit rng, more)))
    }
  }

  rng.shuffle(edit patterns)
  unmerged = Plan.new(patterns, sample, patterns.size).slots
  for slot in Plan.new(patterns, sample, words.size).slots { expect unmerged.has(slot) }
}

test "patterns that fit aren't blurred for others that add nothing" (seed: Int, packets: u8) {
  var rng = random.new(seed)
  sample = List.filled_by(packets, _ => random_word(edit rng, 20))
  expect_no_blurred_slot(edit rng, 16, sample)
}

// With a sample, a merge that moves a long pattern's window may rightly be cheaper still.
test "long patterns that fit aren't blurred for others that add nothing" (seed: Int) {
  var rng = random.new(seed)
  expect_no_blurred_slot(edit rng, 40, [])
}

fn chat(room: Int, user: Int) -> List<u8> { concat(["room={room}&type=chat-message&user={user}"]) }

// A pattern's own window lets in its room's 90 strays. Merged, they all let in the same 100.
test "slots are left unused if using them would let in more" {
  patterns = List.filled_by(8, i => Pattern.exact(0, chat(i + 1, user: 7)))
  sample = List.filled_by(8 * 90, i => chat(i / 90 + 1, user: 3)) + List.filled(100, chat(9, 7))
  slot_count = each(1..=9)
  plan = Plan.new(patterns, sample, slot_count)
  expect plan.false_alarms == 100 and plan.slots.size == min(slot_count, 4)
  expect plan == Plan.new(patterns, sample, min(slot_count, 4))
}

// Its fields are too far apart for one slot, so a plan has to choose which of them to test.
fn random_record(edit rng: random.Rng, values: [Int]) -> List<u8> {
  values.flat_map(count => [u8(rng.below(count))] + List.filled(9, u8('.')))
}

test "no plan lets in more than one for fewer slots" (seed: Int) {
  var rng = random.new(seed)
  values = List.filled_by(rng.between(3, 5), _ => rng.between(1, 8))
  patterns = List.filled_by(rng.below(10), _ => Pattern.exact(0, random_record(edit rng, values)))
  sample = List.filled_by(rng.below(200), _ => random_record(edit rng, values))
  strays = sample.filter(packet => not patterns.any(pattern => pattern.matches(packet)))

  var fewest = strays.size
  for slot_count in 1..=patterns.size + 1 {
    plan = Plan.new(patterns, sample, slot_count)
    admitted = strays.count(packet => plan.slots.any(slot => slot.matches(packet)))
    expect admitted == plan.false_alarms and admitted <= fewest
    fewest = admitted
  }
}
