// Squeezes any number of patterns into a few slots.

pub module

import ./pattern { Pattern }
import ./planning/greedy
import ./planning/sample { Sample }
import ./slot { Slot }

// A chip with no slots couldn't wake for anything.
pub type SlotCount = Size where it > 0

pub data Plan {
  slots: List<Slot>,
  // How many packets of the sample match a slot but no pattern.
  false_alarms: Int,
}

// Merges patterns until they fit, each time choosing the merge after which the slots admit the
// fewest packets of the sample. Time and memory grow with the square of the number of patterns.
pub fn Plan.new(patterns: [Pattern], sample: [List<u8>], slot_count: SlotCount) -> Plan {
  tested claim result.slots.size == min(patterns.size, slot_count)
  tested claim every packet in sample {
    if patterns.any(pattern => pattern.matches(packet)) {
      result.slots.any(slot => slot.matches(packet))
    }
  }

  layout = greedy.propose(patterns, Sample.new(sample, patterns), slot_count)
  slots = build_slots(patterns, layout.slot_of, layout.offsets)
  Plan { slots, false_alarms: layout.strays_admitted }
}

fn build_slots(patterns: [Pattern], slot_of: [Size], offsets: [u16]) -> List<Slot> {
  var slots = List<Slot>()
  for index, offset in offsets {
    slots.push(Slot.cut_from(merge_members(patterns, slot_of, index), offset))
  }

  slots
}

// Merges the patterns that go in one slot.
fn merge_members(patterns: [Pattern], slot_of: [Size], slot_index: Size) -> Pattern {
  var merged = patterns[slot_of.find(slot_index) else panic("every slot has a pattern")]
  for i, pattern in patterns {
    if slot_of[i] == slot_index { merged = merged.merge(pattern) }
  }

  merged
}
