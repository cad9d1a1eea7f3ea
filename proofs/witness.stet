// Stands between the driver and the chip, and notes whether the driver obeys the protocol below.
//
// That splits each proof in two. This file proves what any driver that obeys is guaranteed, one
// command at a time. life.stet proves that the real driver obeys, and since the protocol is only
// about what the driver has been told, that needs no facts about the chip's insides.
//
// A witness follows the keepalives of one place. That may be any, so what's proved holds of each.

import ../keepalive { Keepalive }
import ../plan { SlotCount }
import ../radio { Arrivals, BusError, Mode, Offload, Radio, Status }
import ../slot { Slot }
import ../watch { Watch }
import ./chip { Chip, Place, World, number_after }

pub type Witness {
  pub readonly chip: Chip,
  pub readonly capacity: SlotCount,
  pub readonly is_obeyed: Bool = true,
  // The slots that the chip was last told to sleep on, or none if it's expected to be awake.
  pub readonly sleeps_on: List<Slot>? = none,
  // The mode in the last status, unless a later command may have changed it.
  pub readonly known_mode: Mode? = none,
  // The arrivals in the last status, and those whose packets the driver has been given.
  pub readonly reported: Arrivals,
  pub readonly read: Arrivals,
  // How many packets the chip had kept before the driver took charge, and those it has read since.
  pub readonly dropped: Size,
  pub readonly packets: List<List<u8>> = [],
  pub readonly place: Size,
  // The keepalive that its server expects, and how many frames had been sent before it did.
  pub readonly template: Keepalive? = none,
  pub readonly sent_before: Size,
}
  claim @place < @chip.places.size

  claim if @is_obeyed {
    is_in_step(@read, @reported, @chip) and @dropped + @packets.size == @read.waking + @read.queued
  }

  claim if @is_obeyed {
    every i, packet in @packets { @chip.kept.get(@dropped + i) == packet }
  }

  claim @capacity == @chip.capacity
  claim if @is_obeyed and @chip.mode != :awake { @sleeps_on == @chip.slots }

  claim @sent_before <= @chip.places[@place].sent.size
  claim if @is_obeyed {
    are_consecutive(@chip.places[@place].sent, @sent_before, @template)
  }
  claim if @is_obeyed and @chip.mode != :awake {
    @chip.places[@place].offload == @offload_to_load()
  }
  claim if @is_obeyed { not @chip.is_misused }

  // Only a sleeping chip changes its mode by itself.
  claim if @known_mode is some(mode) { mode == :asleep or mode == @chip.mode }

// All that's unread is still on the chip, and an unread waking packet is the oldest.
spec fn is_in_step(read: Arrivals, reported: Arrivals, chip: Chip) -> Bool {
  actual = chip.counters.arrivals
  chip.released <= read.queued <= reported.queued <= actual.queued
    and read.waking <= reported.waking <= actual.waking <= read.waking + 1
    and (read.waking == actual.waking or chip.waking_packet is not none)
    and (read.waking == actual.waking or read.queued == chip.queued_before_sleep)
    and (read.queued == reported.queued or reported.waking == actual.waking)
    and (chip.mode != :asleep or read.waking == actual.waking)
}

// From `start` on, the frames are the template's, and their numbers count up from its own. With no
// template there are none.
pub spec fn are_consecutive(frames: [List<u8>], start: Size, template: Keepalive?) -> Bool {
  every i in start..frames.size {
    template is some(keepalive)
      and frames[i] == keepalive.numbered(number_after(keepalive.first_sequence(), i - start))
  }
}

pub fn Witness.offload_to_load(self) -> Offload? {
  keepalive = try @template
  count = u32.wrap(@chip.places[@place].sent.size - @sent_before)
  Offload { keepalive, next_sequence: keepalive.first_sequence() +% count }
}

// Begins to watch a driver that has just attached, and has written off the arrivals in `seen`.
pub fn Witness.new(take chip: Chip, seen: Arrivals, place: Size) -> Witness {
  proved require chip.mode == :awake and not chip.is_misused, is_in_step(seen, seen, chip)
  proved require place < chip.places.size

  dropped: Size = seen.waking + seen.queued
  capacity = chip.capacity
  sent_before = chip.places[place].sent.size
  Witness { capacity, reported: seen, read: seen, dropped, place, sent_before, chip }
}

// The chip is awake until the driver next suspends it.
pub fn Witness.expect_awake(edit self) {
  @insist(@known_mode == :awake)
  @sleeps_on = none
}

// From now on, the server expects this keepalive, or none.
pub fn Witness.expect_keepalives(edit self, template: Keepalive?) {
  @insist(@known_mode == :awake)
  @template = template
  @sent_before = @chip.places[@place].sent.size
}

pub fn Witness.pass_time(edit self) { World.pass_time(edit @chip) }

pub Witness is Radio {
  fn slot_count(self) -> SlotCount { @chip.capacity }

  fn status(edit self) -> Status fails BusError {
    status = with Radio = edit @chip { Radio.status() }
    @known_mode = status.mode
    @reported = status.counters.arrivals
    status
  }

  fn read_waking_packet(edit self) -> List<u8> fails BusError {
    @insist(@read.waking < @reported.waking)
    packet = with Radio = edit @chip { Radio.read_waking_packet() }
    @read.waking = @reported.waking
    @packets.push(packet)
    packet
  }

  fn read_queued_packet(edit self, number: Size) -> List<u8> fails BusError {
    @insist(@read.waking >= @reported.waking and @read.queued == number < @reported.queued)
    packet = with Radio = edit @chip { Radio.read_queued_packet(number) }
    @read.queued = number + 1
    @packets.push(packet)
    packet
  }

  fn release_before(edit self, number: Size) fails BusError {
    @insist(number <= @read.queued)
    with Radio = edit @chip { Radio.release_before(number) }
  }

  fn load_slots(edit self, slots: [Slot]) fails BusError {
    @insist(@known_mode == :awake and slots.size <= @chip.capacity)
    with Radio = edit @chip { Radio.load_slots(slots) }
  }

  fn load_keepalives(edit self, offloads: [Offload?]) fails BusError {
    @insist(@known_mode == :awake and offloads.size == @chip.places.size)
    with Radio = edit @chip { Radio.load_keepalives(offloads) }
  }

  fn open_place(edit self, place: Size, watch: Watch?) fails BusError {
    @insist(@known_mode == :awake and place < @chip.places.size)
    with Radio = edit @chip { Radio.open_place(place, watch) }
  }

  fn send_keepalive(edit self, place: Size, frame: [u8]) fails BusError {
    @insist(@known_mode == :awake and place < @chip.places.size)
    if place == @place {
      @insist(
        @offload_to_load() is some(next) and frame == next.keepalive.numbered(next.next_sequence)
      )
    }

    with Radio = edit @chip { Radio.send_keepalive(place, frame) }
  }

  fn suspend(edit self, seen: Arrivals) -> Bool fails BusError {
    @insist(
      @known_mode == :awake
        and @has_read(seen)
        and @chip.places[@place].offload == @offload_to_load()
    )
    @known_mode = none
    @sleeps_on = @chip.slots
    with Radio = edit @chip { Radio.suspend(seen) }
  }

  fn rearm(edit self, seen: Arrivals) -> Bool fails BusError {
    @insist(@known_mode == :woken and @has_read(seen))
    @known_mode = none
    with Radio = edit @chip { Radio.rearm(seen) }
  }

  fn resume(edit self) fails BusError {
    @known_mode = none
    with Radio = edit @chip { Radio.resume() }
  }
}

fn Witness.has_read(self, seen: Arrivals) -> Bool {
  seen.waking == @read.waking and seen.queued == @read.queued
}

fn Witness.insist(edit self, is_allowed: Bool) {
  if not is_allowed { @is_obeyed = false }
}
