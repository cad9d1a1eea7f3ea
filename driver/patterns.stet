// The patterns that are worth waking for, and the plan that fits them into the slots.

part of wakeful

pub type PatternId = distinct Int

// Adds a pattern that's worth waking for. It's refused while the driver is asleep, because the
// slots that are loaded wouldn't cover it.
pub fn Driver.register(edit self, take wanted: Pattern) -> PatternId
    fails Asleep | BusError | ChipReset uses Radio {
  claim if succeeds { @patterns == old @patterns + [old wanted] and not @is_asleep }
  claim if succeeds { @ids == old @ids + [result] and Int(result) == old @next_id }
  claim if fails { @patterns == old @patterns and @ids == old @ids }
  claim fails
    == (old @is_asleep or @has_seen_reset or Radio.status failed _ or Radio.resume failed _)

  _ = @awake_status()
  id = PatternId(@next_id)
  @next_id += 1
  @cached_plan = none
  @patterns.push(wanted)
  @ids.push(id)
  id
}

// Returns false if the pattern had already been removed.
pub fn Driver.unregister(edit self, id: PatternId) -> Bool {
  claim result == (old @ids).has(id) and not @ids.has(id)
  claim if (old @ids).find(id) is some(index) {
    @ids == (old @ids).without(index) and @patterns == (old @patterns).without(index)
  } else {
    @ids == old @ids and @patterns == old @patterns
  }

  index = @ids.find(id) else return false
  @cached_plan = none
  @patterns.remove(index)
  @ids.remove(index)
  true
}

// Sets the typical traffic that merges are judged by, from the next `suspend` on. With none, long
// patterns that share their first 16 bytes may all keep just those.
pub fn Driver.set_sample(edit self, take packets: List<List<u8>>) {
  @sample = packets
  @cached_plan = none
}

// Returns the slots that the next `suspend` will load. They're only worked out after a change, so
// calling this beforehand takes that work out of `suspend`.
pub fn Driver.plan(edit self) -> Plan {
  claim @cached_plan == result

  if @cached_plan is some(cached) { return cached }
  fresh = Plan.new(@patterns, @sample, @slot_count)
  @cached_plan = fresh
  fresh
}
