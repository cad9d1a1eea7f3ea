// The rules on staying awake that `suspend` and `handle_wake` share.
//
// Each of them tries a few times to put the chip to sleep. A try catches up with the chip, looks
// for a reason to stay awake, and then asks the chip to sleep. A call that ends asleep hands back
// the strays, and any other settles the chip and tells its reason.
//
// They differ in three ways, each of which is explained where it happens:
// - Only `suspend` catches up once more after its last try.
// - Only a wake can find that the computer is awake already, or that the chip is asleep already.
// - Only a wake looks for silence again once it has taken the chip back.

part of wakeful

pub type Reason =
  // The oldest of the patterns that match the first packet that's wanted.
  | message(PatternId)
  // The oldest of the connections whose servers have stopped answering.
  | silent(ConnectionId)
  // The chip's queue overflowed, so a message may have been lost. `suspend` won't say so again.
  | packets_lost
  // Packets kept arriving before the chip could be armed again. The last may include a message.
  | too_busy
  // The driver wasn't asleep, or a call that failed had already woken the chip.
  | already_awake

// How often a call tries to arm the chip, so that a flood can't keep it from returning.
pub const max_rearm_tries = 4

// Returns the first that applies of a message, a silence and a loss.
fn Driver.reason_to_stay_awake(self, status: Status) -> Reason? {
  claim if result is some(:message(id)) { @is_first_message_for(id) } else { not @holds_message() }
  claim result != :already_awake

  if @first_message() is some(id) { return :message(id) }
  if @connections.oldest_silent(status) is some(id) { return :silent(id) }
  if status.counters.arrivals.lost > @losses_told { :packets_lost } else { none }
}

// Returns the reason for the caller. This is the only place where a loss is written off. It has to
// follow the call's last command, so that a call that fails tells of nothing.
fn Driver.tell(edit self, reason: Reason) -> Reason {
  if reason == :packets_lost { @losses_told = @counters.arrivals.lost }
  reason
}

// The chip only sleeps if these are all its arrivals, so no packet is unread and no loss untold.
internal fn Driver.accounted_for(self) -> Arrivals {
  Arrivals { waking: @waking_read, queued: @queued_read, lost: @losses_told }
}
