// Stands between the driver and the chip, and notes whether the driver obeys the protocol below.
//
// That splits each proof in two. This file proves what any driver that obeys is guaranteed, one
// command at a time. life.stet proves that the real driver obeys, and since the protocol is only
// about what the driver has been told, that needs no facts about the chip's insides.
//
// A witness follows the keepalives of one place. That may be any, so what's proved holds of each.
//
// The prover has to find the invariants of the driver's loops by short searches. To keep those
// short, the commands claim what they do to the protocol, and the facts about the chip are opaque.

import ../keepalive { Keepalive }
import ../plan { SlotCount }
import ../radio { Arrivals, BusError, Mode, Offload, Radio, Status }
import ../slot { Slot }
import ../watch { Watch }
import ./chip { Chip, Place, World, number_after }

pub type Witness {
  pub readonly chip: Chip,
  pub readonly is_obeyed: Bool = true,
  // The mode in the last status, unless a later command may have changed it.
  pub readonly known_mode: Mode? = none,

  // Packets

  // The arrivals in the last status, and those whose packets the driver has been given.
  pub readonly reported: Arrivals,
  pub readonly read: Arrivals,
  // How many packets the chip had kept before the driver took charge, and those it has read since.
  pub readonly dropped: Size,
  pub readonly packets: ProofOnly<List<List<u8>>> = proof_only([]),
  // How many packets the chip had lost when the driver attached, or last told its caller of a loss.
  pub readonly losses_told: Size,

  // Slots, and the way to sleep

  pub readonly capacity: SlotCount,
  // The slots that the chip was last told to filter by, or none if it's expected to be awake.
  pub readonly sleeps_on: List<Slot>? = none,
  // Since the chip last began to filter, it has been given the place's right keepalive, or none.
  pub readonly is_loaded: Bool = false,
  // It has also been told to sleep since then, and hasn't been heard to refuse.
  pub readonly may_have_slept: Bool = false,

  // Keepalives

  pub readonly place_count: Size,
  // The place that the witness follows, and what its server expects.
  pub readonly place: Size,
  pub readonly expected: Expected,
  // The watch that the caller started the connection with.
  pub readonly watch: Watch? = none,
  // The place's count in the last status. Between two statuses, the driver has to send from the
  // places in order, so that count is still true until `next_to_send` has passed the place.
  pub readonly reported_sent: Size = 0,
  pub readonly next_to_send: Size = 0,
  // The last status gave the place as silent, and it hasn't been opened since.
  pub readonly is_reported_silent: Bool = false,
}
  claim @place < @place_count and @place_count == @chip.places.size
  claim if @is_obeyed { @next_to_send <= @place_count }
  claim if @is_obeyed { @are_packets_right() and @are_keepalives_right() }

  claim @capacity == @chip.capacity
  claim if @is_obeyed and @chip.mode != :awake { @sleeps_on == @chip.slots }
  claim if @is_obeyed and @is_loaded and not @may_have_slept { @chip.mode == :filtering }

  claim @expected.sent_before <= @expected.sent_before_template <= @chip.places[@place].sent.size
  claim if @is_reported_silent { @chip.places[@place].is_silent }
  claim if @is_obeyed { not @chip.is_misused }

  // Only a sleeping chip changes its mode by itself.
  claim if @known_mode is some(mode) { mode == :asleep or mode == @chip.mode }

// The driver has been given the packets that the chip kept, in order and with none skipped, and the
// rest are still on the chip. The chip isn't asleep on a loss that the caller hasn't been told of.
spec fn Witness.are_packets_right(self) -> Bool {
  opaque
  is_in_step(@read, @reported, @chip)
    and @dropped + @packets.size == @read.waking + @read.queued
    and every i, packet in @packets { @chip.kept.get(@dropped + i) == packet }
    and if @chip.mode == :asleep { @chip.counters.arrivals.lost == @losses_told }
}

// Four things are right about the place that the witness follows:
// - The frames that it has sent are those that the server expected.
// - If the chip is in charge, or is loaded to take charge, it holds the next of those frames.
// - A connection there has the watch that its caller gave it.
// - While only the driver can send, the count in the last status is true until it does.
spec fn Witness.are_keepalives_right(self) -> Bool {
  opaque
  place = @chip.places.get(@place) else return false
  is_count_true = @known_mode is some(:awake | :filtering) and @next_to_send <= @place
  are_consecutive(place.sent, @expected)
    and if @chip.mode.is_chip_in_charge() or (@chip.mode == :filtering and @is_loaded) {
      place.offload == @offload_for(place.sent.size)
    }
    and if @expected.template is not none {
      is_watched_as_asked(place, @expected.sent_before, @watch)
    }
    and if is_count_true { @reported_sent == place.sent.size }
}

// All that's unread is still on the chip, and an unread waking packet is the oldest.
spec fn is_in_step(read: Arrivals, reported: Arrivals, chip: Chip) -> Bool {
  actual = chip.counters.arrivals
  chip.released <= read.queued <= reported.queued <= actual.queued
    and read.waking <= reported.waking <= actual.waking <= read.waking + 1
    and (read.waking == actual.waking or chip.waking_packet is not none)
    and (read.waking == actual.waking or read.queued == chip.queued_before_sleep)
    and (read.queued == reported.queued or reported.waking == actual.waking)
    and (chip.mode != :asleep or read.waking == actual.waking)
}

// The frames that a place's server expects.
pub data Expected {
  // The connection's keepalive, or none if the place is free, and how many frames the place had
  // sent before that took effect.
  template: Keepalive? = none,
  sent_before_template: Size,
  // The number that the connection was started at, and how many frames had been sent by then.
  first_sequence: u32 = 0,
  sent_before: Size,
}

// Since the template took effect, the frames are made from it, and their numbers count up from the
// connection's first. With no template there are none.
pub spec fn are_consecutive(frames: [List<u8>], expected: Expected) -> Bool {
  every i in expected.sent_before_template..frames.size {
    expected.template is some(keepalive)
      and frames[i]
        == keepalive.numbered(number_after(expected.first_sequence, i - expected.sent_before))
  }
}

// The place has the caller's watch, and only counts this connection's keepalives as unanswered.
pub spec fn is_watched_as_asked(place: Place, start: Size, watch: Watch?) -> Bool {
  place.watch == watch and place.unanswered <= place.sent.size - start
}

// What the chip should be given for the place, when it has sent that many keepalives from it.
fn Witness.offload_for(self, sent: Size) -> Offload? {
  keepalive = try @expected.template
  Offload {
    keepalive,
    next_sequence: @expected.first_sequence +% u32.wrap(sent - @expected.sent_before),
  }
}

// Begins to watch a driver that has just attached, and has written off the arrivals in `seen`.
pub fn Witness.new(take chip: Chip, seen: Arrivals, place: Size) -> Witness {
  proved require chip.mode == :awake and not chip.is_misused, is_in_step(seen, seen, chip)
  proved require place < chip.places.size

  dropped: Size = seen.waking + seen.queued
  capacity = chip.capacity
  place_count = chip.places.size
  sent_before = chip.places[place].sent.size
  Witness {
    capacity,
    place_count,
    reported: seen,
    read: seen,
    dropped,
    losses_told: seen.lost,
    place,
    expected: Expected { sent_before_template: sent_before, sent_before },
    chip,
  }
}

// The chip is awake until the driver next suspends it.
pub fn Witness.expect_awake(edit self) {
  @insist(@known_mode == :awake)
  @sleeps_on = none
}

// The caller now knows of every loss so far.
pub fn Witness.tell_of_losses(edit self) { @losses_told = @chip.counters.arrivals.lost }

// From now on, the server expects a new connection with this keepalive, or none.
pub fn Witness.expect_keepalives(edit self, template: Keepalive?, watch: Watch? = none) {
  place = @chip.places[@place]
  is_fresh = place.watch == watch and place.unanswered == 0
  @insist(@known_mode == :awake and (template is none or is_fresh))
  @expected.template = template
  @watch = watch
  @expected.first_sequence = template.map(keepalive => keepalive.first_sequence()) else 0
  @expected.sent_before = @chip.places[@place].sent.size
  @expected.sent_before_template = @expected.sent_before
}

// From now on, the server expects the same connection's numbers in this frame.
pub fn Witness.expect_change(edit self, template: Keepalive) {
  @insist(@known_mode == :awake and @expected.template is not none)
  @expected.template = template
  @expected.sent_before_template = @chip.places[@place].sent.size
}

pub fn Witness.pass_time(edit self) { World.pass_time(edit @chip) }

pub Witness is Radio {
  fn slot_count(self) -> SlotCount { @chip.capacity }

  fn status(edit self) -> Status fails BusError {
    claim @chip.kept.size >= old @chip.kept.size
    claim if old @is_reported_silent { @is_reported_silent }
    claim old @chip.mode == :asleep or @chip.mode == old @chip.mode
    claim if succeeds {
      @known_mode == result.mode
        and @reported.waking + @reported.queued == @chip.kept.size
        and result.mode == @chip.mode
        and @reported == result.counters.arrivals
        and @reported == @chip.counters.arrivals
        and result.places.size == @place_count
        and @next_to_send == 0
        and @reported_sent == result.places[@place].sent
        and @is_reported_silent == result.places[@place].is_silent
    }

    status = with Radio = edit @chip { Radio.status() }
    @known_mode = status.mode
    @reported = status.counters.arrivals
    @reported_sent = status.places[@place].sent
    @next_to_send = 0
    @is_reported_silent = status.places[@place].is_silent
    status
  }

  fn read_waking_packet(edit self) -> List<u8> fails BusError {
    claim @chip.kept.size >= old @chip.kept.size
    claim @is_obeyed == (old @is_obeyed and old @read.waking < @reported.waking)
    claim @read.waking == if succeeds { @reported.waking } else { old @read.waking }
    claim if succeeds {
      identical(@packets, old @packets + [result])
    } else {
      identical(@packets, old @packets)
    }

    @insist(@read.waking < @reported.waking)
    packet = with Radio = edit @chip { Radio.read_waking_packet() }
    @read.waking = @reported.waking
    @packets = proof_only(@packets + [packet])
    packet
  }

  fn read_queued_packet(edit self, number: Size) -> List<u8> fails BusError {
    claim @chip.kept.size >= old @chip.kept.size
    claim @is_obeyed
      == (old @is_obeyed
        and @read.waking >= @reported.waking
        and old @read.queued == number < @reported.queued)
    claim @read.queued == if succeeds { number + 1 } else { old @read.queued }
    claim if succeeds {
      identical(@packets, old @packets + [result])
    } else {
      identical(@packets, old @packets)
    }

    @insist(@read.waking >= @reported.waking and @read.queued == number < @reported.queued)
    packet = with Radio = edit @chip { Radio.read_queued_packet(number) }
    @read.queued = number + 1
    @packets = proof_only(@packets + [packet])
    packet
  }

  fn release_before(edit self, number: Size) fails BusError {
    claim @chip.kept.size >= old @chip.kept.size
    claim @is_obeyed == (old @is_obeyed and number <= @read.queued)

    @insist(number <= @read.queued)
    with Radio = edit @chip { Radio.release_before(number) }
  }

  fn start_filtering(edit self, slots: [Slot]) fails BusError {
    claim @chip.kept.size >= old @chip.kept.size
    claim @is_obeyed == (old @is_obeyed and old @known_mode == :awake and slots.size <= @capacity)
    claim not @may_have_slept
    claim @sleeps_on is some(loaded) and loaded == slots
    claim if succeeds { @known_mode == :filtering }

    @insist(@known_mode == :awake and slots.size <= @chip.capacity)
    @known_mode = none
    @sleeps_on = copy slots
    @may_have_slept = false
    @is_loaded = false
    with Radio = edit @chip { Radio.start_filtering(slots) }
    @known_mode = :filtering
  }

  fn load_keepalives(edit self, offloads: [Offload?]) fails BusError {
    claim @chip.kept.size >= old @chip.kept.size
    claim @is_obeyed
      == (old @is_obeyed and @known_mode == :filtering and offloads.size == @place_count)
    claim if succeeds and @is_obeyed and @next_to_send == 0 {
      @is_loaded == (offloads[@place] == @offload_for(@reported_sent))
    }

    @insist(@known_mode == :filtering and offloads.size == @chip.places.size)
    @is_loaded = false
    with Radio = edit @chip { Radio.load_keepalives(offloads) }
    @is_loaded = @chip.places[@place].offload == @offload_for(@chip.places[@place].sent.size)
  }

  fn open_place(edit self, place: Size, watch: Watch?) fails BusError {
    @insist(@known_mode == :awake and place < @chip.places.size)
    @insist(place != @place or @expected.template is none)
    if place == @place { @is_reported_silent = false }
    with Radio = edit @chip { Radio.open_place(place, watch) }
  }

  fn send_keepalive(edit self, place: Size, frame: [u8]) fails BusError {
    @insist(@known_mode == :awake and @next_to_send <= place < @place_count)
    @insist(place != @place or @is_next_frame(frame))
    @next_to_send = place + 1
    with Radio = edit @chip { Radio.send_keepalive(place, frame) }
  }

  fn suspend(edit self, seen: Arrivals) -> Bool fails BusError {
    claim @chip.kept.size >= old @chip.kept.size
    claim @is_obeyed
      == (old @is_obeyed and @accounts_for(seen) and @is_loaded and not old @may_have_slept)
    claim if succeeds { @may_have_slept == result }

    @insist(@accounts_for(seen) and @is_loaded and not @may_have_slept)
    @known_mode = none
    @may_have_slept = true
    is_accepted = with Radio = edit @chip { Radio.suspend(seen) }
    @may_have_slept = is_accepted
    is_accepted
  }

  fn rearm(edit self, seen: Arrivals) -> Bool fails BusError {
    claim @is_obeyed == (old @is_obeyed and old @known_mode == :woken and @accounts_for(seen))

    @insist(@known_mode == :woken and @accounts_for(seen))
    @known_mode = none
    with Radio = edit @chip { Radio.rearm(seen) }
  }

  fn resume(edit self) fails BusError {
    claim @chip.kept.size >= old @chip.kept.size
    claim if succeeds { @chip.mode == :awake }

    @known_mode = none
    @is_loaded = false
    with Radio = edit @chip { Radio.resume() }
  }
}

fn Witness.is_next_frame(self, frame: [u8]) -> Bool {
  keepalive = @expected.template else return false
  frame == keepalive.numbered(
    @expected.first_sequence +% u32.wrap(@reported_sent - @expected.sent_before)
  )
}

fn Witness.accounts_for(self, seen: Arrivals) -> Bool {
  seen.waking == @read.waking and seen.queued == @read.queued and seen.lost == @losses_told
}

fn Witness.insist(edit self, is_allowed: Bool) {
  if not is_allowed { @is_obeyed = false }
}
