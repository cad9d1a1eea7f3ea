// A network chip driver that wakes a sleeping computer only for the packets that it asked for.
//
// A call that fails with a BusError has lost and repeated nothing, but hasn't finished its job, so
// make it again. After ChipReset, `receive` what's left, and attach a new driver.
//
// This file has the driver's state, and the claims that every call keeps. The calls are in driver/,
// with a part for each subject.
//
// The helpers that give commands are `inline` so that the proofs in proofs/life.stet see into them.

pub module

part driver/patterns, driver/packets, driver/taking_over, driver/resets
part driver/suspending, driver/waking, driver/staying_awake
part driver/keepalives, driver/connections

import ./keepalive
import ./pattern
import ./plan { Plan, SlotCount, covers }
import ./radio { Arrivals, BusError, Counters, Offload, PlaceStatus, Radio, Status }
import ./watch

pub type Keepalive = keepalive.Keepalive
pub type Pattern = pattern.Pattern
pub type Watch = watch.Watch

// It's unique because two copies would each deliver the same packets.
pub unique type Driver {
  // True from a `suspend` that succeeds until the driver has taken the chip back, or seen a reset.
  pub readonly is_asleep: Bool = false,
  // The chip's counters, as of the last time that the driver asked before any reset.
  pub readonly counters: Counters,
  // One of the chip's counts has gone down, so nothing that the driver knows of it can be trusted.
  has_seen_reset: Bool = false,
  internal readonly slot_count: SlotCount,
  internal readonly patterns: List<Pattern> = [],
  // The id of each of `patterns`.
  ids: List<PatternId> = [],
  next_id: Int = 0,
  sample: List<List<u8>> = [],
  // It's none if the patterns or the sample have changed since it was made.
  cached_plan: Plan? = none,
  // Packets that have been read from the chip and not yet delivered, oldest first.
  pub readonly inbox: Deque<List<u8>> = Deque(),
  // Every packet that has gone into the inbox, and every one that has been returned to the caller.
  internal readonly collected: ProofOnly<List<List<u8>>> = proof_only([]),
  internal readonly delivered: ProofOnly<List<List<u8>>> = proof_only([]),
  // How many of the chip's waking and queued packets have been read, or were dropped by `attach`.
  internal readonly waking_read: Size,
  internal readonly queued_read: Size,
  // How many packets the chip had lost when the driver attached, or last told its caller of a loss.
  internal readonly losses_told: Size,
  // The last call that read packets or began to suspend left the chip awake, with room for more.
  // Only `unsettle` and `settle` change this.
  is_settled: Bool = true,
  internal readonly connections: Connections,
}
  claim @ids.size == @patterns.size

  // The oldest pattern is first, and no id is given twice.
  claim every j, id in @ids {
    Int(id) < @next_id and every i in 0..j { Int(@ids[i]) < Int(id) }
  }

  claim every pub method { @next_id >= old @next_id }
  claim every pub method except [register, unregister] {
    @patterns == old @patterns and @ids == old @ids
  }

  claim every pub method { @connections.next_id >= old @connections.next_id }
  claim every pub method except [start_keepalives, change_keepalives, stop_keepalives] {
    @connections == old @connections
  }

  // A packet that has been read is either delivered, once and in its turn, or still in the inbox.
  claim @collected == @delivered + @inbox.items()
  claim every pub method except [suspend, handle_wake, receive] { @delivered == old @delivered }

  // No loss is written off before it has happened.
  claim @losses_told <= @counters.arrivals.lost

  // The plan is never stale.
  claim if @cached_plan is some(cached) {
    covers(cached.slots, @patterns) and cached.slots.size <= @slot_count
  }

  claim not (@has_seen_reset and @is_asleep)

  // A lower count is always noticed, and no command follows it, in that call or a later one.
  claim every pub method {
    if old @has_seen_reset or reads_count_below(old @counters) { @has_seen_reset }
  }

  claim every pub method except [unregister, set_sample, plan] {
    after Radio.status returned status {
      if has_gone_down(old @counters, status.counters) { gives_no_command() }
    }
  }

  claim every pub method {
    if old @has_seen_reset { gives_no_command() }
  }

  // Until then, `counters` keeps up with every count that has been read.
  claim every pub method { not has_gone_down(old @counters, @counters) }
  claim every pub method {
    @has_seen_reset
      or every Radio.status returned status { not has_gone_down(status.counters, @counters) }
  }

  // A reset is only seen in a count that's lower than one that the chip gave earlier.
  claim every pub method {
    @counters == old @counters or any Radio.status returned status { @counters == status.counters }
  }

  claim every pub method {
    @has_seen_reset == old @has_seen_reset
      or (last Radio.status returned status and has_gone_down(@counters, status.counters))
  }

  // Each call says so from then on. `receive` has its own claim, since its packets come first.
  claim every pub method except [unregister, set_sample, plan, receive] {
    (fails ChipReset) == @has_seen_reset
  }

// Takes charge of the chip, in whatever state it was left. Packets from before are dropped, since
// an earlier driver may have delivered them. Don't use that driver again, nor its ids, which may
// name this one's patterns and connections.
pub fn Driver.attach() -> Driver fails BusError uses Radio {
  // A reset that came before this isn't held against the new driver, and a later one can be seen.
  claim if succeeds {
    not result.has_seen_reset
      and last Radio.status returned status
      and result.counters == status.counters
  }

  Radio.resume()
  status = Radio.status()
  counters = status.counters
  Radio.release_before(counters.arrivals.queued)
  connections = Connections { places: List<Connection?>.filled(status.places.size, none) }
  Driver {
    counters,
    slot_count: Radio.slot_count(),
    waking_read: counters.arrivals.waking,
    queued_read: counters.arrivals.queued,
    losses_told: counters.arrivals.lost,
    connections,
  }
}
