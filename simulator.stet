// A simulated radio, for tests and demos. It panics if a driver breaks one of the chip's rules.

pub module

import ./plan { SlotCount }
import ./radio {
  Arrivals, BusError, ConnectionCount, Counters, Mode, Offload, PlaceStatus, Radio, Status,
}
import ./slot { Slot }
import ./watch { Watch }

// Something that happens around one command, to bring about a race or a failure.
pub type Mishap =
  | nothing
  // These two happen just before the command is carried out.
  | packet_arrives(List<u8>)
  | time_passes(Duration)
  // The command fails, and isn't carried out.
  | command_lost
  // The command is carried out, and fails all the same.
  | reply_lost

pub data SentFrame {
  at: Duration,
  frame: List<u8>,
  is_from_chip: Bool,
  // How many packets the chip had heard by then, which shows whether a reply came before or after.
  packets_before: Size,
}

pub shared type SimulatedRadio {
  capacity: SlotCount,
  queue_size: Size,
  pub readonly mode: Mode = :awake,
  pub readonly slots: List<Slot> = [],
  pub readonly counters: Counters = Counters {},
  // The time since power-on.
  pub readonly now: Duration = 0s,
  // Every keepalive that went on the air.
  pub readonly sent: List<SentFrame> = [],
  pub readonly command_count: Size = 0,
  waking_packet: List<u8>? = none,
  queue: Deque<List<u8>> = Deque(),
  places: List<Place>,
  mishaps: Deque<Mishap> = Deque(),
}

type Place {
  offload: Offload? = none,
  sent: Size = 0,
  last_sent_at: Duration? = none,
  watch: Watch? = none,
  unanswered: Size = 0,
  is_silent: Bool = false,
}

pub fn SimulatedRadio.new(
  slot_count: SlotCount = 4,
  queue_size: Size = 32,
  connection_count: ConnectionCount = 4,
) -> SimulatedRadio {
  places = List.filled(connection_count, Place {})
  SimulatedRadio { capacity: slot_count, queue_size, places }
}

pub fn SimulatedRadio.is_wake_line_raised(self) -> Bool { @mode == :woken }

// A packet comes in from the air.
pub fn SimulatedRadio.hear(edit self, packet: [u8]) {
  for edit place in @places {
    if place.watch is some(watch) and watch.replies.matches(packet) { place.unanswered = 0 }
  }

  if @mode is :filtering | :asleep and not @slots.any(slot => slot.matches(packet)) {
    @counters.filtered += 1
  } else if @mode == :asleep {
    @waking_packet = copy packet
    @counters.arrivals.waking += 1
    @mode = :woken
  } else {
    @enqueue(packet)
  }
}

fn SimulatedRadio.enqueue(edit self, packet: [u8]) {
  if @queue.size < @queue_size {
    @queue.push_back(copy packet)
    @counters.arrivals.queued += 1
  } else {
    @counters.arrivals.lost += 1
  }
}

// Lets time pass, and sends the keepalives that fall to the chip.
pub fn SimulatedRadio.advance(edit self, time: Duration) {
  require time >= 0s

  end = @now + time
  while @mode.is_chip_in_charge() and @first_due() is some((due, index)) and due <= end {
    @now = max(@now, due)
    @send_offloaded(index)
  }

  @now = end
}

// Returns when the chip's next keepalive is due, and from which place.
fn SimulatedRadio.first_due(self) -> (Duration, Size)? {
  var first: (Duration, Size)? = none
  for index, place in @places {
    if place.is_silent { continue }
    offload = place.offload else continue
    due = place.last_sent_at.map(last => last + offload.keepalive.interval) else @now
    if first is some((earliest, _)) and earliest <= due { continue }
    first = (due, index)
  }

  first
}

fn SimulatedRadio.send_offloaded(edit self, index: Size) {
  edit offload = @places[index].offload else panic("only a loaded keepalive falls due")
  frame = offload.keepalive.numbered(offload.next_sequence)
  offload.next_sequence = offload.next_sequence +% 1
  @transmit(index, frame, is_from_chip: true)
}

// Puts a keepalive on the air, unless too many are unanswered.
fn SimulatedRadio.transmit(edit self, index: Size, take frame: List<u8>, is_from_chip: Bool) {
  edit place = @places[index]
  if place.watch is some(watch) and place.unanswered >= watch.limit { place.is_silent = true }
  if place.is_silent {
    if @mode == :asleep { @mode = :woken }
    return
  }

  place.sent += 1
  place.unanswered += 1
  place.last_sent_at = @now
  arrivals = @counters.arrivals
  packets_before = arrivals.waking + arrivals.queued + arrivals.lost + @counters.filtered
  @sent.push(SentFrame { at: @now, frame, is_from_chip, packets_before })
  if is_from_chip { @counters.keepalives_by_chip += 1 } else { @counters.keepalives_by_driver += 1 }
}

// Gives each of the next commands a mishap, in place of any that are still to come.
pub fn SimulatedRadio.arrange(edit self, take mishaps: List<Mishap>) {
  @mishaps = Deque.of(mishaps)
}

pub SimulatedRadio is Radio {
  fn slot_count(self) -> SlotCount { @capacity }

  fn status(edit self) -> Status fails BusError {
    reply = @begin_command()
    reply.deliver()
    places = @places.map(place => PlaceStatus {
      sent: place.sent,
      since_keepalive: place.last_sent_at.map(last => @now - last),
      is_silent: place.is_silent,
    })

    Status { mode: @mode, counters: @counters, places }
  }

  fn read_waking_packet(edit self) -> List<u8> fails BusError {
    @begin_command().deliver()
    @waking_packet else panic("the driver read a waking packet that isn't there")
  }

  fn read_queued_packet(edit self, number: Size) -> List<u8> fails BusError {
    @begin_command().deliver()
    @queue.get(number - @first_queued()) else panic("the driver read outside the queue")
  }

  fn release_before(edit self, number: Size) fails BusError {
    reply = @begin_command()
    if number > @counters.arrivals.queued { panic("the driver released a packet that isn't there") }
    for _ in @first_queued()..number { @queue.pop_front() }
    reply.deliver()
  }

  fn start_filtering(edit self, slots: [Slot]) fails BusError {
    reply = @begin_command(only_in: :awake)
    if slots.size > @capacity { panic("the driver loaded more slots than there are") }
    @slots = copy slots
    @mode = :filtering
    reply.deliver()
  }

  fn load_keepalives(edit self, offloads: [Offload?]) fails BusError {
    reply = @begin_command(only_in: :filtering)
    if offloads.size != @places.size { panic("the driver didn't load one entry for each place") }
    for index, offload in offloads { @places[index].offload = offload }
    reply.deliver()
  }

  fn open_place(edit self, place: Size, watch: Watch?) fails BusError {
    reply = @begin_command(only_in: :awake)
    @places[place] = Place { sent: @places[place].sent, watch }
    reply.deliver()
  }

  fn send_keepalive(edit self, place: Size, frame: [u8]) fails BusError {
    reply = @begin_command(only_in: :awake)
    @transmit(place, copy frame, is_from_chip: false)
    reply.deliver()
  }

  fn suspend(edit self, seen: Arrivals) -> Bool fails BusError { @fall_asleep(:filtering, seen) }
  fn rearm(edit self, seen: Arrivals) -> Bool fails BusError { @fall_asleep(:woken, seen) }

  fn resume(edit self) fails BusError {
    reply = @begin_command()
    @mode = :awake
    reply.deliver()
  }
}

fn SimulatedRadio.first_queued(self) -> Int { @counters.arrivals.queued - @queue.size }

fn SimulatedRadio.fall_asleep(edit self, from: Mode, seen: Arrivals) -> Bool fails BusError {
  reply = @begin_command(only_in: from)
  is_accepted = seen == @counters.arrivals
    and not @places.any(place => place.is_silent and place.offload is not none)
  if is_accepted {
    @mode = :asleep
    @waking_packet = none
    @queue.clear()
  }

  reply.deliver()
  is_accepted
}

type Reply = arrives | lost

fn Reply.deliver(self) fails BusError {
  if self == :lost { fail BusError {} }
}

// Brings about the next mishap, and returns what will become of the command's reply.
fn SimulatedRadio.begin_command(edit self, only_in: Mode? = none) -> Reply fails BusError {
  if only_in is some(mode) and mode != @mode {
    panic("the driver gave a command for a chip that's {mode.name} to one that's {@mode.name}")
  }

  @command_count += 1
  match @mishaps.pop_front() else Mishap.nothing {
    :nothing => {}
    :packet_arrives(packet) => @hear(packet)
    :time_passes(time) => @advance(time)
    :command_lost => fail BusError {}
    :reply_lost => return :lost
  }

  :arrives
}
