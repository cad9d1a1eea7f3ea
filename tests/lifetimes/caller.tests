// A caller that takes any steps, and checks the rules of NOTES.md after each. It does that from
// outside, by what's delivered and what's on the air, and shares no code with the driver.

import wakeful {
  Asleep, ConnectionId, Driver, KeepaliveReport, Pattern, PatternId, TooManyConnections,
}
import wakeful/radio { BusError, Radio }
import wakeful/simulator { Mishap }
import ./server { Network, Packet, Server, Session }
import ./steps {
  Age, Call, Event, PatternNumber, Step, Tag, asks_for, connection_count, lifetime_radio, mask_of,
  queue_size,
}

// This only gives the radio's type. A test's own `with` is the one in force.
with Radio = lifetime_radio()

// What the caller knows.
type Caller {
  driver: Driver,
  // The oldest is first.
  registered: Map<PatternNumber, PatternId> = Map(),
  next_serial: u32 = 0,
  // The serial numbers of the packets that matched a pattern when they were heard.
  wanted: List<u32> = [],
  // Those that `receive` has returned, or that `suspend` or a false alarm has handed back.
  delivered: List<u32> = [],
  // How many packets the chip had lost when a call last said so.
  losses_told: Int = 0,
  network: Network = Network {},
  // Every packet that has come to the chip.
  packets: List<Packet> = [],
  // The packets that are arranged for this call, each with the count of commands at which it comes.
  coming: Deque<(Int, Packet)> = Deque(),
  // Every connection's id, stopped or not.
  ids: List<ConnectionId> = [],
}

fn Caller.new() -> Caller {
  var caller = Caller { driver: Driver.attach() }
  caller.make(:start_keepalives(Session { first: 0xffff_fffd, seconds: 10, has_checksum: true }))
  caller
}

// Takes the steps, and then checks that nothing is left owed.
pub fn live_through(steps: [Step]) {
  var caller = Caller.new()
  for step in steps { caller.take_step(step) }

  caller.driver.resume()
  caller.listen()
  while caller.driver.receive() is some(packet) { caller.note_delivered(packet) }

  counters = Radio.counters
  expect caller.driver.counters == counters
  expect caller.owed() == 0
  expect caller.wanted.count(serial => not caller.delivered.has(serial)) <= counters.arrivals.lost
  for id in copy caller.ids { caller.stop(id) }
}

fn Caller.take_step(edit self, step: Step) {
  lost_before = Radio.counters.arrivals.lost
  delivered_before = @delivered.size
  match step {
    :hear(tag) => {
      packet = @new_packet(tag)
      @note_heard(packet)
      Radio.hear(packet)
      @packets.push(Packet { at: Radio.now, first_byte: tag })
    }
    :wait(seconds) => {
      Radio.advance(1s * seconds)
      @listen()
      if Radio.mode.is_chip_in_charge() { @network.expect_sent_until(Radio.now) }
    }
    :call(call, events) => @call_with(call, events)
    :get_to_sleep => @get_to_sleep()
  }

  // Nothing is lost unless the caller is a whole queueful behind.
  if Radio.counters.arrivals.lost > lost_before {
    expect @owed() + @delivered.size - delivered_before >= queue_size
  }

  if Radio.mode.is_chip_in_charge() {
    // One that's due at the very moment of a handover goes out as soon as time passes.
    @network.expect_sent_until(Radio.now - 1s)
    expect Radio.is_wake_line_raised() or @network.silent_ids().is_empty()
  }

  if Radio.mode != :awake {
    for tag in u8(0)..8 {
      expect not @wants(tag) or Radio.slots.any(slot => slot.matches([tag]))
    }
  }
}

fn Caller.get_to_sleep(edit self) {
  had_untold_loss = @has_untold_loss()
  @call_with(:resume, [])
  while @owed() > 0 { @call_with(:receive, []) }
  @call_with(:suspend, [])
  while @network.silent_ids().first() is some(id) {
    @stop(id)
    @call_with(:suspend, [])
  }

  // Only a loss can be left to keep it awake, and only once.
  if had_untold_loss { @call_with(:suspend, []) }
  expect @driver.is_asleep
}

fn Caller.call_with(edit self, call: Call, events: [Event]) {
  var mishaps = List<Mishap>()
  for event in events {
    mishaps.push(match event {
      :nothing => :nothing
      :packet(tag) => :packet_arrives(@new_packet(tag))
      :seconds(count) => :time_passes(1s * count)
      :command_lost => :command_lost
      :reply_lost => :reply_lost
    })
  }

  // A pattern only counts once its `register` has returned.
  was_wanted = List.filled_by(8, tag => @wants(u8(tag)))
  commands_before = Radio.command_count
  suspends_before = Radio.suspend.calls.size
  was_asleep = @driver.is_asleep
  @arrange(mishaps)
  var has_failed = false, was_refused = false
  @make(call) catch e {
    match e {
      BusError(_) => has_failed = true
      Asleep(_) => was_refused = true
      else => fail e
    }
  }

  @listen()
  @arrange([])
  if Radio.suspend.calls.size > suspends_before { @network.handed_over_at = Radio.now }
  expect was_refused
    == (was_asleep
      and call is :start_keepalives(_) | :change_keepalives(_, _) | :stop_keepalives(_))

  happened = mishaps.first_items(Radio.command_count - commands_before)
  expect has_failed == happened.any(mishap => mishap is :command_lost | :reply_lost)
  for mishap in happened {
    if mishap is :packet_arrives(packet) and was_wanted[packet[0]] { @note_heard(packet) }
  }
}

fn Caller.arrange(edit self, mishaps: [Mishap]) {
  Radio.arrange(copy mishaps)
  @coming.clear()
  var at = Radio.now
  for index, mishap in mishaps {
    if mishap is :time_passes(time) { at += time }
    if mishap is :packet_arrives(packet) {
      @coming.push_back((Radio.command_count + index + 1, Packet { at, first_byte: packet[0] }))
    }
  }
}

// Lets the servers catch up with what has been on the air.
fn Caller.listen(edit self) {
  while @coming.first() is some((command, packet)) and command <= Radio.command_count {
    @packets.push(packet)
    @coming.pop_front()
  }

  @network.listen(Radio.sent, @packets, Radio.now)
}

fn Caller.make(edit self, call: Call) {
  match call {
    :register(pattern) => if not @driver.is_asleep and not @registered.has(pattern) {
      @registered[pattern] = @driver.register(Pattern.masked(0, [pattern], [mask_of(pattern)]))
    }
    :unregister(pattern) => if @registered.get(pattern) is some(id) {
      expect @driver.unregister(id) and not @driver.unregister(id)
      @registered.retain((other, _) => other != pattern)
    }
    :suspend => @suspend()
    :handle_wake => @handle_wake()
    :resume => @driver.resume()
    :receive => if @driver.receive() is some(packet) { @note_delivered(packet) }
    :start_keepalives(session) => @start(session)
    :change_keepalives(age, session) => @change(@recent_id(age), session)
    :stop_keepalives(age) => @stop(@recent_id(age))
    :keep_alive => @keep_alive()
  }
}

// Packets

fn Caller.new_packet(edit self, tag: Tag) -> List<u8> {
  @next_serial += 1
  concat([[u8(tag)], @next_serial.be_bytes()])
}

fn Caller.oldest_asking_for(self, tag: u8) -> PatternId? {
  @registered.filter_map((pattern, id) => if asks_for(pattern, tag) { id } else { none }).first()
}

fn Caller.wants(self, tag: u8) -> Bool { @oldest_asking_for(tag) is not none }

fn Caller.note_heard(edit self, packet: [u8]) {
  if @wants(packet[0]) { @wanted.push(packet.load_be32(1)) }
}

fn Caller.note_delivered(edit self, packet: [u8]) {
  serial = packet.load_be32(1)
  expect @delivered.all(earlier => earlier < serial)
  @delivered.push(serial)
}

// The packets that the chip has kept, and that the caller hasn't had yet.
fn Caller.owed(self) -> Int {
  Radio.counters.arrivals.waking + Radio.counters.arrivals.queued - @delivered.size
}

// The oldest pattern that asks for the first wanted packet of those that the driver holds.
fn Caller.first_message(self) -> PatternId? {
  @read_but_not_delivered().filter_map(packet => @oldest_asking_for(packet[0])).first()
}

// The packets that have crossed the bus and are still owed, in the order in which they were heard.
fn Caller.read_but_not_delivered(self) -> List<List<u8>> {
  packets = Radio.read_waking_packet.calls.filter_map(call => call.result)
    + Radio.read_queued_packet.calls.filter_map(call => call.result)
  owed = packets.filter(packet => packet.load_be32(1) > (@delivered.last() else 0))
  owed.sorted_by(packet => packet.load_be32(1))
}

// Going to sleep, and staying awake

fn Caller.suspend(edit self) {
  owed_before = @owed()
  packets_before = @packets.size
  had_lost = @has_untold_loss()
  outcome = @driver.suspend()
  @listen()

  // It has read every packet that came before the call, and only a message is worth waiting for.
  expect @read_but_not_delivered().size >= owed_before
  expect (outcome == :packets_waiting) == (@first_message() is not none)
  expect outcome is :packets_waiting | :silent(_) or @network.silent_ids().is_empty()
  expect outcome is :asleep(_) or (Radio.mode == :awake and not @driver.is_asleep)
  match outcome {
    :asleep(strays) => @note_asleep(strays)
    :packets_waiting => {}
    :silent(id) => @network.call_oldest_silent(id)
    :packets_lost => @note_loss()

    // Each try was stopped by a packet that matches a slot.
    :too_busy => {
      arrived = @packets[packets_before..].map(packet => packet.first_byte)
      expect not had_lost
        and arrived.count(tag => Radio.slots.any(slot => slot.matches([tag]))) >= 4
    }
  }
}

fn Caller.handle_wake(edit self) {
  was_sleeping = @driver.is_asleep and Radio.mode != :awake
  had_lost = @has_untold_loss()
  heard_before = heard_while_woken()
  match @driver.handle_wake() {
    :false_alarm(strays) => @note_asleep(strays)
    :stay_awake(reason) => {
      expect Radio.mode == :awake and not @driver.is_asleep
      message = @first_message()
      expect (reason is :message(_)) == (message is not none)
      @listen()
      expect reason is :message(_) | :silent(_) or @network.silent_ids().is_empty()
      match reason {
        :message(id) => { expect message == id }
        :silent(id) => @network.call_oldest_silent(id)
        :packets_lost => @note_loss()
        :too_busy => {
          expect was_sleeping and not had_lost and heard_while_woken() >= heard_before + 4
        }
        :already_awake => { expect not was_sleeping }
      }
    }
  }
}

fn heard_while_woken() -> Int {
  Radio.counters.arrivals.queued + Radio.counters.arrivals.lost
}

// `suspend` or a false alarm has left the chip asleep, and handed back these packets.
fn Caller.note_asleep(edit self, strays: [List<u8>]) {
  expect strays.all(packet => not @wants(packet[0]))
  for packet in strays { @note_delivered(packet) }
  expect Radio.mode == :asleep and @driver.is_asleep
  expect @owed() == 0 and not @has_untold_loss()
}

fn Caller.has_untold_loss(self) -> Bool { Radio.counters.arrivals.lost > @losses_told }

fn Caller.note_loss(edit self) {
  expect @has_untold_loss()
  @losses_told = Radio.counters.arrivals.lost
}

// Keepalives

fn Caller.recent_id(self, age: Age) -> ConnectionId {
  @ids[(@ids.size - 1 - age).floor_mod(@ids.size)]
}

fn Caller.start(edit self, session: Session) {
  address = u32(@ids.size)
  is_full = @network.servers.size == connection_count
  id = @driver.start_keepalives(
    session.template(address),
    session.watch(),
  ) catch TooManyConnections(_) {
    expect is_full
    return
  }

  expect not is_full and not @ids.has(id)
  @ids.push(id)
  @listen()
  @network.servers.push(Server { id, address, session })
}

// The template's number has nothing to do with the one that the server expects.
fn Caller.change(edit self, id: ConnectionId, session: Session) {
  address = u32(@ids.find(id) else panic("it was never started"))
  sent_by_driver = Radio.counters.keepalives_by_driver
  was_found = @driver.change_keepalives(id, session.template(address))
  expect was_found == @network.servers.any(server => server.id == id)
  expect Radio.counters.keepalives_by_driver == sent_by_driver
  @listen()
  for edit server in @network.servers {
    if server.id == id { server.change(session) }
  }
}

fn Caller.stop(edit self, id: ConnectionId) {
  next = @driver.stop_keepalives(id)
  @listen()
  expect next == @network.servers.first_where(server => server.id == id)?.next_number()
  @network.servers.retain(server => server.id != id)
}

fn Caller.keep_alive(edit self) {
  called_at = Radio.now
  report = @driver.keep_alive()
  if @driver.is_asleep {
    expect report == KeepaliveReport {}
    return
  }

  @listen()
  for edit server in @network.servers {
    if report.silent.has(server.id) { server.call_silent() }
  }

  expect report.silent == @network.silent_ids()

  // Only one that fell due during the call is left for the next.
  due = @network.next_due()
  expect report.wait == due.map(time => max(time - Radio.now, 0s))
  if due is some(time) { expect time > called_at }
}
