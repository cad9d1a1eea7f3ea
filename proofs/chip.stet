// The contract in radio.stet, as a chip that the proofs can run the driver on.
//
// It allows all that the simulated radio does, and more. The proofs hold for any World, so any
// number of packets and keepalives may come before each command, and any command may fail.

import ../plan { SlotCount }
import ../radio {
  Arrivals, BusError, ConnectionCount, Counters, Mode, Offload, PlaceStatus, Radio, Status,
}
import ../slot { Slot }
import ../watch { Watch }

pub type Event = packet(List<u8>) | keepalive_due(Size)
pub type Fate = answered | command_lost | reply_lost

pub port World {
  // Lets things happen to the chip, with no command from the driver.
  pass_time(edit chip: Chip)
    claim chip.is_consistent() and can_become(old chip, chip)
    claim can_places_become(old chip, chip)

  fate() -> Fate
  since_keepalive(place: Size) -> Duration?
}

// These two are all that the proofs know of what happens between two commands.
pub spec fn can_become(was: Chip, now: Chip) -> Bool {
  earlier = was.counters.arrivals
  later = now.counters.arrivals
  now.released == was.released
    and now.queued_before_sleep == was.queued_before_sleep
    and now.is_misused == was.is_misused
    and now.capacity == was.capacity
    and now.slots == was.slots
    and was.kept.is_prefix_of(now.kept)
    and earlier.queued <= later.queued
    and earlier.waking <= later.waking <= earlier.waking + 1
    and (was.mode == :asleep
      or (now.mode == was.mode
        and later.waking == earlier.waking
        and now.waking_packet == was.waking_packet))
    and (now.mode != :asleep or later == earlier)
    and (later.waking == earlier.waking or now.waking_packet is not none)
}

pub spec fn can_places_become(was: Chip, now: Chip) -> Bool {
  now.places.size == was.places.size and every index, place in was.places {
    has_only_sent_offload(was.mode, place, now.places[index])
      and has_kept_watch(was.mode, place, now.places[index])
  }
}

pub spec fn has_kept_watch(mode: Mode, was: Place, now: Place) -> Bool {
  now.watch == was.watch
    and now.unanswered - was.unanswered <= now.sent.size - was.sent.size
    and (not was.is_silent or (now.is_silent and now.sent.size == was.sent.size))
    and (mode.is_chip_in_charge() or now.is_silent == was.is_silent)
}

pub spec fn has_only_sent_offload(mode: Mode, was: Place, now: Place) -> Bool {
  if mode.is_chip_in_charge() and was.offload is some(first) {
    was.sent.is_prefix_of(now.sent)
      and now.offload is some(next)
      and next.keepalive == first.keepalive
      and next.next_sequence == number_after(first.next_sequence, now.sent.size - was.sent.size)
      and every i in was.sent.size..now.sent.size {
        now.sent[i]
          == first.keepalive.numbered(number_after(first.next_sequence, i - was.sent.size))
      }
  } else {
    now.sent == was.sent and now.offload == was.offload
  }
}

pub spec fn number_after(first: u32, count: Int) -> u32 { u32((first + count).floor_mod(1 << 32)) }

// A world that does as it's told. It has to prove the claims of `pass_time` for any events at all.
pub data Script {
  events: List<Event> = [],
  next_fate: Fate = :answered,
  since: Map<Size, Duration> = Map(),
}

pub Script is World {
  fn pass_time(self, edit chip: Chip) {
    for event in @events {
      invariant can_become(old chip, chip) and can_places_become(old chip, chip)

      match event {
        :packet(packet) => chip.hear(packet)
        :keepalive_due(place) => chip.send_offloaded(place)
      }
    }
  }

  fn fate(self) -> Fate { @next_fate }
  fn since_keepalive(self, place: Size) -> Duration? { @since.get(place) }
}

pub type Place {
  pub readonly offload: Offload? = none,
  // Every keepalive that went on the air from this place.
  pub readonly sent: List<List<u8>> = [],
  pub readonly watch: Watch? = none,
  // How many it has sent since it was opened or last answered. A late reply doesn't change that.
  pub readonly unanswered: Size = 0,
  pub readonly is_silent: Bool = false,
}
  claim if @watch is some(watch) {
    @unanswered <= watch.limit and (not @is_silent or @unanswered == watch.limit)
  } else {
    not @is_silent
  }

fn Place.open(edit self, watch: Watch?) { self = Place { sent: copy @sent, watch } }

fn Place.hear(edit self, packet: [u8]) {
  if not @is_silent and @watch is some(watch) and watch.replies.matches(packet) { @unanswered = 0 }
}

// Returns false if the place is silent instead.
fn Place.send(edit self, take frame: List<u8>) -> Bool {
  if @watch is some(watch) and @unanswered >= watch.limit { @is_silent = true }
  if @is_silent { return false }
  @sent.push(frame)
  @unanswered += 1
  true
}

fn Place.forbids_sleep(self) -> Bool { @is_silent and @offload is not none }

pub type Chip {
  pub readonly capacity: SlotCount,
  pub readonly queue_size: Size,
  pub readonly mode: Mode = :awake,
  pub readonly slots: List<Slot> = [],
  pub readonly places: List<Place>,
  pub readonly counters: Counters = Counters {},
  pub readonly waking_packet: List<u8>? = none,
  // Every packet that has been queued, by its number. The queue holds those from `released` on.
  pub readonly queued: List<List<u8>> = [],
  pub readonly released: Size = 0,
  // How many had been queued when it last fell asleep.
  pub readonly queued_before_sleep: Size = 0,
  // Every packet that woke the computer or was queued, in the order that they were heard.
  pub readonly kept: List<List<u8>> = [],
  // The driver has broken one of the chip's rules. A panic would hide that from the proofs.
  pub readonly is_misused: Bool = false,
}
  claim @is_consistent()

pub spec fn Chip.is_consistent(self) -> Bool {
  opaque
  waking = @counters.arrivals.waking
  @queued.size == @counters.arrivals.queued
    and @kept.size == waking + @queued.size
    and @queued_before_sleep <= @released <= @queued.size
    and (@mode != :asleep or (@queued_before_sleep == @queued.size and @waking_packet is none))
    and (@mode != :asleep or every place in @places { not place.forbids_sleep() })
    // Since it last fell asleep, it has kept the waking packet and then the queued ones.
    and (@waking_packet is none
      or (waking > 0 and @waking_packet == @kept[@queued_before_sleep + waking - 1]))
    and every number in @queued_before_sleep..@queued.size {
      @queued[number] == @kept[number + waking]
    }
}

pub fn Chip.new(capacity: SlotCount, queue_size: Size, connection_count: ConnectionCount) -> Chip {
  Chip { capacity, queue_size, places: List.filled(connection_count, Place {}) }
}

fn Chip.hear(edit self, packet: List<u8>) {
  for edit place in @places { place.hear(packet) }
  if @mode is :filtering | :asleep and not @slots.any(slot => slot.matches(packet)) {
    @counters.filtered += 1
  } else if @mode == :asleep {
    @mode = :woken
    @waking_packet = packet
    @kept.push(packet)
    @counters.arrivals.waking += 1
  } else if @queued.size - @released < @queue_size {
    @queued.push(packet)
    @kept.push(packet)
    @counters.arrivals.queued += 1
  } else {
    @counters.arrivals.lost += 1
  }
}

fn Chip.send_offloaded(edit self, index: Size) {
  if not @mode.is_chip_in_charge() { return }
  edit place = @places[index]
  offload = place.offload else return
  if place.send(offload.keepalive.numbered(offload.next_sequence)) {
    place.offload = Offload { ..offload, next_sequence: offload.next_sequence +% 1 }
    @counters.keepalives_by_chip += 1
  } else {
    @mode = :woken
  }
}

pub Chip is Radio {
  fn slot_count(self) -> SlotCount { @capacity }

  fn status(edit self) -> Status fails BusError {
    @begin_command().reply()
    Status { mode: @mode, counters: @counters, places: report_on(@places) }
  }

  fn read_waking_packet(edit self) -> List<u8> fails BusError {
    @begin_command().reply()
    @insist(@waking_packet is not none)
    @waking_packet else []
  }

  fn read_queued_packet(edit self, number: Size) -> List<u8> fails BusError {
    @begin_command().reply()
    is_held = @released <= number < @queued.size
    @insist(is_held)
    if is_held { @queued[number] } else { [] }
  }

  fn release_before(edit self, number: Size) fails BusError {
    fate = @begin_command()
    @insist(number <= @queued.size)
    if @released < number <= @queued.size { @released = number }
    fate.reply()
  }

  fn start_filtering(edit self, slots: [Slot]) fails BusError {
    @insist(@mode == :awake and slots.size <= @capacity)
    fate = @begin_command()
    @slots = copy slots
    @mode = :filtering
    fate.reply()
  }

  fn load_keepalives(edit self, offloads: [Offload?]) fails BusError {
    @insist(@mode == :filtering and offloads.size == @places.size)
    fate = @begin_command()
    if @mode == :filtering and offloads.size == @places.size {
      for index, offload in offloads { @places[index].offload = offload }
    }

    fate.reply()
  }

  fn open_place(edit self, place: Size, watch: Watch?) fails BusError {
    @insist(@mode == :awake and place < @places.size)
    fate = @begin_command()
    if place < @places.size { @places[place].open(watch) }
    fate.reply()
  }

  fn send_keepalive(edit self, place: Size, frame: [u8]) fails BusError {
    @insist(@mode == :awake and place < @places.size)
    fate = @begin_command()
    if @mode == :awake and place < @places.size and @places[place].send(copy frame) {
      @counters.keepalives_by_driver += 1
    }

    fate.reply()
  }

  fn suspend(edit self, seen: Arrivals) -> Bool fails BusError { @fall_asleep(:filtering, seen) }
  fn rearm(edit self, seen: Arrivals) -> Bool fails BusError { @fall_asleep(:woken, seen) }

  fn resume(edit self) fails BusError {
    fate = @begin_command()
    @mode = :awake
    fate.reply()
  }
}

fn report_on(places: [Place]) -> List<PlaceStatus> {
  claim result.size == places.size and every index, state in result {
    state.sent == places[index].sent.size and state.is_silent == places[index].is_silent
  }

  var states = List<PlaceStatus>()
  for index, place in places {
    states.push(PlaceStatus {
      sent: place.sent.size,
      since_keepalive: World.since_keepalive(index),
      is_silent: place.is_silent,
    })
  }

  states
}

fn Chip.fall_asleep(edit self, from: Mode, seen: Arrivals) -> Bool fails BusError {
  @insist(@mode == from)
  fate = @begin_command()
  is_accepted = seen == @counters.arrivals and not @places.any(place => place.forbids_sleep())
  if is_accepted {
    @mode = :asleep
    @waking_packet = none
    @released = @queued.size
    @queued_before_sleep = @queued.size
  }

  fate.reply()
  is_accepted
}

fn Chip.insist(edit self, is_allowed: Bool) {
  if not is_allowed { @is_misused = true }
}

fn Chip.begin_command(edit self) -> Fate fails BusError {
  World.pass_time(edit self)
  fate = World.fate()
  if fate == :command_lost { fail BusError {} }
  fate
}

fn Fate.reply(self) fails BusError {
  if self == :reply_lost { fail BusError {} }
}
