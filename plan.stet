// Squeezes any number of patterns into a few slots.

pub module

import ./pattern { Pattern }
import ./planning/greedy
import ./planning/sample { Sample }
import ./slot { Slot }

// A chip with no slots couldn't wake for anything.
pub type SlotCount = Size where it > 0

pub data Plan {
  slots: List<Slot>,
  // How many packets of the sample match a slot but no pattern.
  false_alarms: Int,
}

// Every packet that matches one of the patterns also matches one of the slots.
pub spec fn covers(slots: [Slot], patterns: [Pattern]) -> Bool {
  every packet: List<u8> {
    if any pattern in patterns { pattern.matches(packet) } {
      any slot in slots { slot.matches(packet) }
    }
  }
}

// Merges patterns until they fit, each time choosing the merge after which the slots admit the
// fewest packets of the sample. It leaves slots unused if further merges admit fewer still. Time
// and memory grow with the square of the number of patterns.
pub fn Plan.new(patterns: [Pattern], sample: [List<u8>], slot_count: SlotCount) -> Plan {
  claim min(patterns.size, 1) <= result.slots.size <= min(patterns.size, slot_count)
  claim covers(result.slots, patterns)

  layout = greedy.propose(patterns, Sample.new(sample, patterns), slot_count)
  slots = build_slots(patterns, layout.slot_of, layout.offsets)
  Plan { slots, false_alarms: layout.strays_admitted }
}

// The slots cover the patterns whichever layout the search proposed.
fn build_slots(patterns: [Pattern], slot_of: [Size], offsets: [u16]) -> List<Slot> {
  require slot_of.size == patterns.size, every index in slot_of { index < offsets.size }
  claim result.size == offsets.size and covers(result, patterns)

  var slots = List<Slot>()
  for index, offset in offsets {
    invariant slots.size == index
    invariant every i, pattern in patterns {
      every packet: List<u8> {
        if slot_of[i] < index and pattern.matches(packet) { slots[slot_of[i]].matches(packet) }
      }
    }

    slots.push(Slot.cut_from(merge_members(patterns, slot_of, index), offset))
  }

  slots
}

// Merges the patterns that go in one slot.
fn merge_members(patterns: [Pattern], slot_of: [Size], slot_index: Size) -> Pattern {
  require slot_of.size == patterns.size
  claim every i, pattern in patterns {
    every packet: List<u8> {
      if slot_of[i] == slot_index and pattern.matches(packet) { result.matches(packet) }
    }
  }

  var merged = patterns[slot_of.find(slot_index) else panic("every slot has a pattern")]
  for i, pattern in patterns {
    if slot_of[i] == slot_index { merged = merged.merge(pattern) }
  }

  merged
}
