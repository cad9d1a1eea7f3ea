// Reading packets from the chip into the inbox, finding a message there, and delivering them.

part of wakeful

// Returns the next packet, or none if there isn't one or the driver is asleep.
pub fn Driver.receive(edit self) -> List<u8>? fails BusError | ChipReset uses Radio {
  claim if succeeds and result is some(packet) {
    @delivered == old @delivered + [packet]
  } else {
    @delivered == old @delivered
  }

  claim if succeeds and result is none { old @is_asleep or @delivered == @collected }

  // After a reset, it returns the packets that are left, and then the error.
  claim (fails ChipReset) == (@has_seen_reset and (old @inbox).size == 0)
  claim if @has_seen_reset and (old @inbox).size > 0 { succeeds and result is not none }

  if @is_asleep { return none }

  // A call that failed may have put packets in the inbox, and left the chip full or filtering.
  if @inbox.is_empty() or not @is_settled {
    @resume() catch ChipReset(reset) {
      // The packets that were read before a reset come ahead of the error.
      if @inbox.is_empty() { fail reset }
    }
  }

  packet = try @inbox.pop_front()
  @delivered = proof_only(@delivered + [packet])
  packet
}

// Delivers the whole inbox at once.
fn Driver.hand_back(edit self) -> List<List<u8>> {
  @delivered = proof_only(@collected)
  replace(edit @inbox, Deque()).into_list()
}

// Reads all that has arrived into the inbox, and returns the status that counted it.
inline fn Driver.catch_up(edit self) -> Status fails BusError | ChipReset {
  status = @read_status()
  @collect(status)
  status
}

// Reads the packets that the status counts into the inbox. The chip only sleeps with an empty
// queue, so a waking packet is older than any that are queued.
inline fn Driver.collect(edit self, status: Status) fails BusError {
  @unsettle()
  arrivals = status.counters.arrivals
  if @waking_read < arrivals.waking {
    @accept(Radio.read_waking_packet())
    @waking_read = arrivals.waking
  }

  for number in @queued_read..arrivals.queued {
    // The proof of `handle_wake` in proofs/life.stet isn't found without this.
    invariant @queued_read == number and @waking_read >= arrivals.waking

    @accept(Radio.read_queued_packet(number))
    @queued_read = number + 1
  }
}

inline fn Driver.accept(edit self, take packet: List<u8>) {
  @collected = proof_only(@collected + [packet])
  @inbox.push_back(packet)
}

// Lets the chip drop the packets that have been read.
inline fn Driver.make_room(self) fails BusError { Radio.release_before(@queued_read) }

fn Driver.first_message(self) -> PatternId? {
  claim if result is some(id) { @is_first_message_for(id) } else { not @holds_message() }

  for packet in @inbox {
    if @patterns.find_where(wanted => wanted.matches(packet)) is some(index) { return @ids[index] }
  }

  none
}

spec fn Driver.is_wanted(self, packet: [u8]) -> Bool {
  any wanted in @patterns { wanted.matches(packet) }
}

spec fn Driver.are_strays(self, packets: [List<u8>]) -> Bool {
  every packet in packets { not @is_wanted(packet) }
}

spec fn Driver.holds_message(self) -> Bool {
  any packet in @inbox { @is_wanted(packet) }
}

// This is the id of the oldest pattern that matches the first wanted packet in the inbox.
spec fn Driver.is_first_message_for(self, id: PatternId) -> Bool {
  any place, packet in @inbox {
    every earlier in 0..place { not @is_wanted(@inbox[earlier]) }
      and any index, wanted in @patterns {
        @ids[index] == id
          and wanted.matches(packet)
          and every older in 0..index { not @patterns[older].matches(packet) }
      }
  }
}
