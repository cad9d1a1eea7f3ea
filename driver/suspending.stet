// Putting the chip in charge.

part of wakeful

// After any but the first, the chip is awake, and the packets are left for `receive`.
pub type SuspendOutcome =
  // These are the packets that hadn't been received, in order. They match no pattern, and `receive`
  // won't return them.
  | asleep(List<List<u8>>)
  // One of them matches a pattern.
  | packets_waiting
  // The oldest of the silent connections. They all have to be stopped first.
  | silent(ConnectionId)
  // The chip's queue overflowed, so a message may have been lost. This is only said once.
  | packets_lost
  // Strays that match a slot kept arriving before the chip could be armed.
  | too_busy

// Loads the slots and the keepalives, and puts the chip in charge, unless there's a reason to stay
// awake. A packet that comes during the call and matches no slot may be dropped, as in sleep.
pub fn Driver.suspend(edit self) -> SuspendOutcome fails BusError | ChipReset uses Radio {
  // The chip only sleeps on slots that it has room for, and that cover every pattern.
  claim before Radio.suspend(_) {
    last Radio.start_filtering(slots) returned _
      and covers(slots, old @patterns)
      and slots.size <= old @slot_count
  }

  // Each connection goes on from the number after the last that either side sent.
  claim before Radio.suspend(_) { Radio.load_keepalives returned _ }
  claim before Radio.load_keepalives(offloads) {
    last Radio.status returned status
      and are_offloads_for(old @connections.places, status, offloads)
  }

  claim Radio.send_keepalive never called

  // Losses that have been reported don't make the chip refuse.
  claim before Radio.suspend(seen) {
    last Radio.status returned status and seen.lost == status.counters.arrivals.lost
  }

  // Only a message is worth waiting for, and it comes ahead of any other reason to stay awake.
  claim if succeeds { (result == :packets_waiting) == @holds_message() }

  // Sleeping hands back every packet that has been read, and any other outcome keeps them all.
  claim if succeeds and result is :asleep(strays) {
    @delivered == old @delivered + strays and @delivered == @collected
  } else {
    @delivered == old @delivered
  }

  // A packet that somebody asked for is never handed back.
  claim if succeeds and result is :asleep(strays) { @are_strays(strays) }

  // Each outcome is true, and silence comes ahead of a loss.
  claim if succeeds {
    (result is :asleep(_)) == @is_asleep and match result {
      :asleep(_) => last Radio.suspend returned true
        and last Radio.status returned status
        and is_all_clear(@connections.places, old @losses_told, status)
      :packets_waiting => true
      :silent(id) => any Radio.status returned status {
        is_oldest_silent(@connections.places, status, id)
      }
      :packets_lost => any Radio.status returned status {
        is_none_silent(@connections.places, status)
          and status.counters.arrivals.lost > old @losses_told
      }
      :too_busy => Radio.suspend.calls.size == max_rearm_tries
        and Radio.suspend never returned true
        and any Radio.status returned status {
          is_all_clear(@connections.places, old @losses_told, status)
        }
    }
  }

  slots = @plan().slots
  status = @take_over()
  @unsettle()
  Radio.start_filtering(slots)
  Radio.load_keepalives(@connections.offloads(status))
  if @try_to_suspend() is some(reason) {
    _ = @settle(:leave_unread)
    return refusal_for(@tell(reason))
  }

  @is_asleep = true
  :asleep(@hand_back())
}

spec fn is_all_clear(connections: [Connection?], losses_told: Size, status: Status) -> Bool {
  is_none_silent(connections, status) and status.counters.arrivals.lost == losses_told
}

// Either puts a chip that's filtering to sleep, or returns a reason to stay awake.
inline fn Driver.try_to_suspend(edit self) -> Reason? fails BusError | ChipReset {
  for _ in 0..max_rearm_tries {
    if @reason_to_stay_awake(@catch_up()) is some(reason) { return reason }
    if Radio.suspend(@accounted_for()) { return none }

    // Since the status, a packet has come that matches a slot.
    @make_room()
  }

  // `:too_busy` only asks the caller to try again, so it mustn't hide a message that got in the way
  // of the last try. After a wake's `:too_busy`, the caller receives the packets anyway.
  @reason_to_stay_awake(@catch_up()) else :too_busy
}

fn refusal_for(reason: Reason) -> SuspendOutcome {
  match reason {
    :message(_) => :packets_waiting
    :silent(id) => :silent(id)
    :packets_lost => :packets_lost
    :too_busy => :too_busy
    :already_awake => never  // `reason_to_stay_awake` is proved not to give this.
  }
}
