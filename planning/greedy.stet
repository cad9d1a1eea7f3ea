// Decides which patterns share a slot.
//
// Each pattern starts in a group of its own. While there are more groups than slots, the two are
// merged that leave all the slots together admitting the fewest strays. A merge can move a window
// and admit fewer than before, so merging then goes on, and the best layout on the way is kept.
//
// Nothing here is trusted to keep a match: it only proposes a layout, and plan.stet builds the
// slots from the patterns.

import ../pattern { Pattern }
import ./sample { PacketSet, Sample, block_words, count_row }
import ./window { best_offset, tests_in_window }

pub data Layout {
  // For each pattern, the slot that it goes in.
  slot_of: List<Size>,
  // For each slot, where its window starts.
  offsets: List<u16>,
  strays_admitted: Int,
}

type Group { pattern: Pattern, members: List<Size>, offset: u16, admitted: PacketSet }

// A merge of two groups, which are known by their places in `Search.groups`.
type Candidate {
  // At most the merge's cost plus `Search.slack`, and exactly that if it has an offset and was
  // priced in this round.
  rank: Int,
  // The merged pattern is wider than both of the groups' own.
  is_lossy: Bool,
  bits_kept: Int,
  first: u32,
  second: u32,
  priced_in_round: u32? = none,
  offset: u16? = none,
}

// The strays that are admitted by at least one, two and three groups. That's enough to tell what
// the rest admit without any two of them.
type Coverage { once: PacketSet, twice: PacketSet, thrice: PacketSet }

// Pricing every pair in every round would be slow. But a merge's cost can only fall when a group
// moves its window and stops admitting some strays, and by no more than their number. `slack` adds
// those up, so an old rank stays a lower bound, and only the heap's top has to be priced again.
type Search {
  // A merge leaves none in the places of its two groups, and adds the new one at the end.
  groups: List<Group?> = [],
  candidates: Heap<Candidate> = Heap(),
  slack: Int = 0,
}

spec fn Search.group_count(self) -> Int { @groups.count(place => place is not none) }

pub fn propose(patterns: [Pattern], sample: Sample, slot_count: Size) -> Layout {
  require slot_count > 0
  claim min(patterns.size, 1) <= result.offsets.size <= min(patterns.size, slot_count)

  var search = Search {}
  for i, pattern in patterns {
    invariant search.group_count() == i

    search.add(Group.new(pattern, [i], best_offset(pattern, sample), sample))
  }

  merges_needed = max(patterns.size - slot_count, 0)
  for round in 0..merges_needed {
    invariant search.group_count() == patterns.size - round

    search.merge(search.cheapest(u32(round), sample), sample)
  }

  var best = search.layout(patterns.size, sample)
  for round in merges_needed..patterns.size - 1 {
    invariant search.group_count() == patterns.size - round

    if best.strays_admitted == 0 { break }
    search.merge(search.cheapest(u32(round), sample), sample)
    layout = search.layout(patterns.size, sample)
    if layout.strays_admitted < best.strays_admitted { best = layout }
  }

  best
}

fn Search.layout(self, pattern_count: Size, sample: Sample) -> Layout {
  claim result.offsets.size == @group_count()

  var slot_of = List.filled(pattern_count, Size(0)), offsets = List<u16>()
  for place in @groups {
    group = place else continue
    for member in group.members { slot_of[member] = offsets.size }
    offsets.push(group.offset)
  }

  Layout { slot_of, offsets, strays_admitted: @coverage(sample).once.sum(count_row) }
}

fn Group.new(
  take pattern: Pattern,
  take members: List<Size>,
  offset: u16,
  sample: Sample,
) -> Group {
  admitted = sample.strays_passing(tests_in_window(pattern, offset))
  Group { pattern, members, offset, admitted }
}

// Merges that cost the same are judged by traffic that the sample lacks. One that isn't lossy adds
// none of it, and otherwise the one that keeps most bits is likeliest to keep it out. After that,
// older groups go first.
fn is_better(a: Candidate, b: Candidate) -> Bool {
  (a.rank, a.is_lossy, b.bits_kept, a.second, a.first)
    < (b.rank, b.is_lossy, a.bits_kept, b.second, b.first)
}

fn Search.add(edit self, take group: Group) {
  claim @group_count() == (old self).group_count() + 1

  second = u32(@groups.size)
  for first, place in @groups {
    other = place else continue
    merged = other.pattern.merge(group.pattern)
    is_lossy = merged != other.pattern and merged != group.pattern
    bits_kept = merged.bit_count()
    candidate = Candidate { rank: @slack, is_lossy, bits_kept, first: u32(first), second }
    @candidates.push(candidate, is_better)
  }

  @groups.push(group)
}

fn Search.cheapest(edit self, round: u32, sample: Sample) -> Candidate {
  coverage = @coverage(sample)
  loop {
    candidate = @candidates.pop(is_better) else panic("every pair of groups has a candidate")
    is_current = candidate.priced_in_round == round
    if is_current and candidate.offset is not none { return candidate }

    first = @groups[candidate.first] else continue
    second = @groups[candidate.second] else continue
    merged = first.pattern.merge(second.pattern)

    // Choosing a window is slow, and none admits less than the whole pattern would. So a merge only
    // gets one if it's still the cheapest when it's priced without.
    offset = if is_current { best_offset(merged, sample) } else { candidate.offset }
    tests = if offset is some(at) { tests_in_window(merged, at) } else { merged.tests[..] }
    (kept_out, admitted_by_rest) = coverage.without(first.admitted, second.admitted, sample.strays)
    added = sample.count_passing(kept_out, tests, Int.max_value())
    rank = admitted_by_rest + added + @slack
    @candidates.push(Candidate { ..candidate, rank, priced_in_round: round, offset }, is_better)
  }
}

fn Search.merge(edit self, chosen: Candidate, sample: Sample) {
  claim @group_count() == (old self).group_count() - 1

  first = @groups[chosen.first].take() else panic("a chosen merge's groups are still there")
  second = @groups[chosen.second].take() else panic("a chosen merge's groups are still there")
  offset = chosen.offset else panic("a chosen merge has been priced")
  pattern = first.pattern.merge(second.pattern)
  group = Group.new(pattern, first.members + second.members, offset, sample)
  for block, row in group.admitted {
    for k in 0..block_words {
      @slack += ((first.admitted[block][k] | second.admitted[block][k]) & ~row[k]).count_ones()
    }
  }

  @add(group)
}

simd fn Search.coverage(self, sample: Sample) -> Coverage {
  var once = List.filled(sample.strays.size, [u64(0); block_words])
  var twice = copy once, thrice = copy once
  for place in @groups {
    group = place else continue
    for block, row in group.admitted {
      for k in 0..block_words {
        thrice[block][k] |= twice[block][k] & row[k]
        twice[block][k] |= once[block][k] & row[k]
        once[block][k] |= row[k]
      }
    }
  }

  Coverage { once, twice, thrice }
}

// Returns the strays that no group admits apart from these two, and how many the others do admit.
simd fn Coverage.without(self, a: PacketSet, b: PacketSet, strays: PacketSet) -> (PacketSet, Int) {
  var kept_out = strays, admitted_count = 0
  for block, edit row in kept_out {
    var admitted = @thrice[block]
    for k in 0..block_words {
      admitted[k] |= @twice[block][k] & ~(a[block][k] & b[block][k])
      admitted[k] |= @once[block][k] & ~(a[block][k] | b[block][k])
      row[k] &= ~admitted[k]
    }

    admitted_count += count_row(admitted)
  }

  (kept_out, admitted_count)
}
