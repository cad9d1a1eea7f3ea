// Taking the chip back from any mode, so that it's awake.

part of wakeful

// Takes the chip back, when the computer has woken for a reason of its own.
pub fn Driver.resume(edit self) fails BusError | ChipReset uses Radio {
  // It leaves the chip room for a whole queueful, less what has come since.
  claim if succeeds {
    not @is_asleep and last Radio.release_before(@queued_read) returned _
  }

  _ = @settle(:collect_unread)
}

// Comes before a command that may leave the chip filtering, or holding packets that have been read.
// If the call then fails before it settles, `receive` does that for it.
inline fn Driver.unsettle(edit self) { @is_settled = false }

// What becomes of the packets that the driver hasn't read yet.
type Settling =
  // They're read, so the room is made last.
  | collect_unread
  // They stay on the chip, so the room is made first. The status is then the call's last command,
  // and shows every loss and silence so far.
  | leave_unread

// Ends a call with the chip awake, and rid of the packets that have been read.
inline fn Driver.settle(edit self, how: Settling) -> Status fails BusError | ChipReset {
  if how == :leave_unread { @make_room() }
  status = @take_over()
  if how == :collect_unread {
    @collect(status)
    @make_room()
  }

  @is_settled = true
  status
}

// Makes sure that the chip is awake, and returns its status from then. The chip has to be asked
// even if the driver isn't asleep, since a `suspend` that failed may have been carried out.
inline fn Driver.take_over(edit self) -> Status fails BusError | ChipReset {
  var status = @read_status()
  if status.mode != :awake {
    Radio.resume()

    // The chip may have sent one more keepalive before it stopped.
    status = @read_status()
  }

  @is_asleep = false
  status
}

// The chip can't be told anything new while it's standing in for the driver.
pub data Asleep {}

pub Asleep is Shown {
  fn text(self) -> Text { "the driver is asleep, and has to be resumed first" }
}

// Comes before any change that a sleeping chip would have to know of.
inline fn Driver.awake_status(edit self) -> Status fails Asleep | BusError | ChipReset {
  if @is_asleep { fail Asleep {} }
  @take_over()
}
