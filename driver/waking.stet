// Answering the wake line.

part of wakeful

pub type Wake =
  // The driver has taken the chip back, and `receive` returns the packets, the waking one first.
  | stay_awake(Reason)
  // The chip is armed again. These packets, the waking one first, match no pattern, and `receive`
  // won't return them.
  | false_alarm(List<List<u8>>)

// Call this when the chip raises its wake line. A false alarm normally takes three commands, and
// leaves the slots and the keepalives with the chip.
pub fn Driver.handle_wake(edit self) -> Wake fails BusError | ChipReset uses Radio {
  // A packet that somebody asked for is never written off as a false alarm.
  claim if succeeds and result is :false_alarm(strays) { @are_strays(strays) }

  // A false alarm returns every packet that has been read, and any other outcome keeps them all.
  claim if succeeds and result is :false_alarm(strays) {
    @delivered == old @delivered + strays and @delivered == @collected
  } else {
    @delivered == old @delivered
  }

  // Each reason to stay awake is true, and a message is always given as the reason.
  claim if succeeds and result is :stay_awake(reason) {
    not @is_asleep and match reason {
      :message(id) => @is_first_message_for(id)
      :silent(id) => not @holds_message()
        and any Radio.status returned status { is_oldest_silent(@connections.places, status, id) }
      :packets_lost => not @holds_message()
        and any Radio.status returned status { status.counters.arrivals.lost > old @losses_told }
      :too_busy => not @holds_message()
        and Radio.rearm.calls.size == max_rearm_tries
        and Radio.rearm never returned true
      :already_awake => not @holds_message()
        and (not old @is_asleep
          or any Radio.status returned status { not status.mode.is_chip_in_charge() })
    }
  }

  // Only a message comes ahead of silence.
  claim if succeeds and result is not :stay_awake(:message(_) | :silent(_)) {
    last Radio.status returned status and is_none_silent(@connections.places, status)
  }

  // The computer is only sent back to sleep once the chip has said that it's armed.
  claim if succeeds and result is :false_alarm(_) {
    @is_asleep
      and (last Radio.rearm returned true
        or (last Radio.status returned status and status.mode == :asleep))
  }

  // A false alarm doesn't take the chip back, or load it again.
  claim if succeeds and result is :false_alarm(_) { Radio.resume never called }
  claim Radio.start_filtering never called and Radio.load_keepalives never called

  reason = @try_to_rearm() else return :false_alarm(@hand_back())
  status = @settle(:leave_unread)

  // A woken chip goes on sending keepalives, so a connection may have gone silent since the reason
  // was found. That can't happen in `suspend`, since a chip that's filtering sends none.
  if reason is not :message(_) and @connections.oldest_silent(status) is some(id) {
    return :stay_awake(:silent(id))
  }

  :stay_awake(@tell(reason))
}

// Reads what has arrived, and either leaves the chip asleep or returns a reason to stay awake.
inline fn Driver.try_to_rearm(edit self) -> Reason? fails BusError | ChipReset {
  for _ in 0..max_rearm_tries {
    status = @catch_up()
    if @reason_to_wake(status) is some(reason) { return reason }

    // The chip may never have woken, or a call that failed may have armed it.
    if status.mode == :asleep or Radio.rearm(@accounted_for()) { return none }

    // Since the status, a packet has come that may be a message, or a connection has gone silent.
    @make_room()
  }

  :too_busy
}

// A wake has one more reason than `suspend`, since it may be called while the computer is awake.
fn Driver.reason_to_wake(self, status: Status) -> Reason? {
  claim if result is some(:message(id)) { @is_first_message_for(id) } else { not @holds_message() }
  claim if result is none { status.mode.is_chip_in_charge() }

  match @reason_to_stay_awake(status) {
    // A driver that's awake leaves a loss for the next `suspend` to tell.
    some(:packets_lost) if not @is_asleep => :already_awake
    some(reason) => reason
    none => if @is_asleep and status.mode.is_chip_in_charge() { none } else { :already_awake }
  }
}
