// A network chip driver that wakes a sleeping computer only for the packets that it asked for.
//
// A call that fails with a BusError has lost and repeated nothing, but hasn't finished its job, so
// make it again. After ChipReset, `receive` what's left, and attach a new driver.
//
// The helpers that give commands are `inline` so that the proofs in proofs/life.stet see into them.

pub module

import ./keepalive
import ./pattern
import ./plan { Plan, SlotCount, covers }
import ./radio { Arrivals, BusError, Counters, Offload, PlaceStatus, Radio, Status }
import ./watch

pub type Keepalive = keepalive.Keepalive
pub type Pattern = pattern.Pattern
pub type Watch = watch.Watch
pub type PatternId = distinct Int
pub type ConnectionId = distinct Int

// It's unique because two copies would each deliver the same packets.
pub unique type Driver {
  // True from a `suspend` that succeeds until the driver has taken the chip back, or seen a reset.
  pub readonly is_asleep: Bool = false,
  // The chip's counters, as of the last time that the driver asked before any reset.
  pub readonly counters: Counters,
  // One of the chip's counts has gone down, so nothing that the driver knows of it can be trusted.
  has_seen_reset: Bool = false,
  internal readonly slot_count: SlotCount,
  internal readonly patterns: List<Pattern> = [],
  // The id of each of `patterns`.
  ids: List<PatternId> = [],
  next_id: Int = 0,
  sample: List<List<u8>> = [],
  // It's none if the patterns or the sample have changed since it was made.
  cached_plan: Plan? = none,
  // Packets that have been read from the chip and not yet delivered, oldest first.
  pub readonly inbox: Deque<List<u8>> = Deque(),
  // Every packet that has gone into the inbox, and every one that has been returned to the caller.
  internal readonly collected: ProofOnly<List<List<u8>>> = proof_only([]),
  internal readonly delivered: ProofOnly<List<List<u8>>> = proof_only([]),
  // The packets that have been read, and the losses that the caller has been told of.
  internal readonly seen: Arrivals,
  // The last call that read packets or began to suspend left the chip awake, with room for more.
  is_settled: Bool = true,
  // The connection in each of the chip's places.
  internal readonly connections: List<Connection?>,
  next_connection_id: Int = 0,
}
  claim @ids.size == @patterns.size

  // The oldest pattern is first, and no id is given twice.
  claim every j, id in @ids {
    Int(id) < @next_id and every i in 0..j { Int(@ids[i]) < Int(id) }
  }

  claim every pub method { @next_id >= old @next_id }
  claim every pub method except [register, unregister] {
    @patterns == old @patterns and @ids == old @ids
  }

  // No connection's id is given twice, and the older of two has the lower one.
  claim every place, entry in @connections {
    if entry is some(connection) {
      Int(connection.id) < @next_connection_id
        and every other in 0..place { @connections[other]?.id != connection.id }
    }
  }

  claim every pub method { @next_connection_id >= old @next_connection_id }
  claim every pub method except [start_keepalives, change_keepalives, stop_keepalives] {
    @connections == old @connections
  }

  // A packet that has been read is either delivered, once and in its turn, or still in the inbox.
  claim @collected == @delivered + @inbox.items()
  claim every pub method except [suspend, handle_wake, receive] { @delivered == old @delivered }

  // No loss is written off before it has happened.
  claim @seen.lost <= @counters.arrivals.lost

  // The plan is never stale.
  claim if @cached_plan is some(cached) {
    covers(cached.slots, @patterns) and cached.slots.size <= @slot_count
  }

  claim not (@has_seen_reset and @is_asleep)

  // A lower count is always noticed, and no command follows it, in that call or a later one.
  claim every pub method {
    if old @has_seen_reset or reads_count_below(old @counters) { @has_seen_reset }
  }

  claim every pub method except [unregister, set_sample, plan] {
    after Radio.status returned status {
      if has_gone_down(old @counters, status.counters) { gives_no_command() }
    }
  }

  claim every pub method {
    if old @has_seen_reset { gives_no_command() }
  }

  // Until then, `counters` keeps up with every count that has been read.
  claim every pub method { not has_gone_down(old @counters, @counters) }
  claim every pub method {
    @has_seen_reset
      or every Radio.status returned status { not has_gone_down(status.counters, @counters) }
  }

  // A reset is only seen in a count that's lower than one that the chip gave earlier.
  claim every pub method {
    @counters == old @counters or any Radio.status returned status { @counters == status.counters }
  }

  claim every pub method {
    @has_seen_reset == old @has_seen_reset
      or (last Radio.status returned status and has_gone_down(@counters, status.counters))
  }

  // Each call says so from then on. `receive` has its own claim, since its packets come first.
  claim every pub method except [unregister, set_sample, plan, receive] {
    (fails ChipReset) == @has_seen_reset
  }

spec fn has_gone_down(was: Counters, now: Counters) -> Bool {
  not (was.arrivals.waking <= now.arrivals.waking
    and was.arrivals.queued <= now.arrivals.queued
    and was.arrivals.lost <= now.arrivals.lost
    and was.filtered <= now.filtered
    and was.keepalives_by_chip <= now.keepalives_by_chip
    and was.keepalives_by_driver <= now.keepalives_by_driver)
}

spec fn reads_count_below(was: Counters) -> Bool {
  any Radio.status returned status { has_gone_down(was, status.counters) }
}

spec fn gives_no_command() -> Bool {
  Radio.status never called
    and Radio.read_waking_packet never called
    and Radio.read_queued_packet never called
    and Radio.release_before never called
    and Radio.start_filtering never called
    and Radio.load_keepalives never called
    and Radio.open_place never called
    and Radio.send_keepalive never called
    and Radio.suspend never called
    and Radio.rearm never called
    and Radio.resume never called
}

// The driver doesn't count keepalives. It works out the next number from the chip's count of those
// that either side has sent from the place, so a handover or a failed command can't put the two out
// of step.
internal data Connection {
  id: ConnectionId,
  template: Keepalive,
  // The number that it began at, and the place's count then. Both outlast a change of template.
  first_sequence: u32,
  sent_before: Int,
}

fn Connection.next_sequence(self, place: PlaceStatus) -> u32 {
  @first_sequence +% u32.wrap(place.sent - @sent_before)
}

fn Connection.offload(self, place: PlaceStatus) -> Offload {
  Offload { keepalive: @template, next_sequence: @next_sequence(place) }
}

// How long it is until the next keepalive is due. It's 0 for one that's late, and none if there
// won't be another.
fn Connection.time_left(self, place: PlaceStatus) -> Duration? {
  if place.is_silent { return none }
  since = place.since_keepalive else return 0s
  if since < @template.interval { @template.interval - since } else { 0s }
}

// The chip can't be told anything new while it's standing in for the driver.
pub data Asleep {}

pub Asleep is Shown {
  fn text(self) -> Text { "the driver is asleep, and has to be resumed first" }
}

// One of the chip's counts went down. Making the call again won't help.
pub data ChipReset {}

pub ChipReset is Shown {
  fn text(self) -> Text { "the chip was reset, so a new driver has to be attached" }
}

// Each of the chip's places holds a connection.
pub data TooManyConnections {}

pub TooManyConnections is Shown {
  fn text(self) -> Text {
    "the chip holds no more connections, so one has to be stopped first"
  }
}

// After any but the first, the chip is awake, and the packets are left for `receive`.
pub type SuspendOutcome =
  // These are the packets that hadn't been received, in order. They match no pattern, and `receive`
  // won't return them.
  | asleep(List<List<u8>>)
  // One of them matches a pattern.
  | packets_waiting
  // The oldest of the silent connections. They all have to be stopped first.
  | silent(ConnectionId)
  // The chip's queue overflowed, so a message may have been lost. This is only said once.
  | packets_lost
  // Strays that match a slot kept arriving before the chip could be armed.
  | too_busy

pub data KeepaliveReport {
  // How long to wait before calling `keep_alive` again. It's none if there's nothing for it to
  // send.
  wait: Duration? = none,
  // The silent connections, oldest first.
  silent: List<ConnectionId> = [],
}

pub type Wake =
  // The driver has taken the chip back, and `receive` returns the packets, the waking one first.
  | stay_awake(Reason)
  // The chip is armed again. These packets, the waking one first, match no pattern, and `receive`
  // won't return them.
  | false_alarm(List<List<u8>>)

pub type Reason =
  // The oldest of the patterns that match the first packet that's wanted.
  | message(PatternId)
  // The oldest of the connections whose servers have stopped answering.
  | silent(ConnectionId)
  // The chip's queue overflowed, so a message may have been lost. `suspend` won't say so again.
  | packets_lost
  // Packets kept arriving before the chip could be armed again. The last may include a message.
  | too_busy
  // The driver wasn't asleep, or a call that failed had already woken the chip.
  | already_awake

// How often a call tries to arm the chip, so that a flood can't keep it from returning.
pub const max_rearm_tries = 4

// Takes charge of the chip, in whatever state it was left. Packets from before are dropped, since
// an earlier driver may have delivered them.
pub fn Driver.attach() -> Driver fails BusError uses Radio {
  // A reset that came before this isn't held against the new driver, and a later one can be seen.
  claim if succeeds {
    not result.has_seen_reset
      and last Radio.status returned status
      and result.counters == status.counters
  }

  Radio.resume()
  status = Radio.status()
  counters = status.counters
  Radio.release_before(counters.arrivals.queued)
  seen = counters.arrivals
  connections = List<Connection?>.filled(status.places.size, none)
  Driver { counters, slot_count: Radio.slot_count(), seen, connections }
}

// Adds a pattern that's worth waking for. It's refused while the driver is asleep, because the
// slots that are loaded wouldn't cover it.
pub fn Driver.register(edit self, take wanted: Pattern) -> PatternId
    fails Asleep | BusError | ChipReset uses Radio {
  claim if succeeds { @patterns == old @patterns + [old wanted] and not @is_asleep }
  claim if succeeds { @ids == old @ids + [result] and Int(result) == old @next_id }
  claim if fails { @patterns == old @patterns and @ids == old @ids }
  claim fails
    == (old @is_asleep or @has_seen_reset or Radio.status failed _ or Radio.resume failed _)

  _ = @awake_status()
  id = PatternId(@next_id)
  @next_id += 1
  @cached_plan = none
  @patterns.push(wanted)
  @ids.push(id)
  id
}

// Returns false if the pattern had already been removed.
pub fn Driver.unregister(edit self, id: PatternId) -> Bool {
  claim result == (old @ids).has(id) and not @ids.has(id)
  claim if (old @ids).find(id) is some(index) {
    @ids == (old @ids).without(index) and @patterns == (old @patterns).without(index)
  } else {
    @ids == old @ids and @patterns == old @patterns
  }

  index = @ids.find(id) else return false
  @cached_plan = none
  @patterns.remove(index)
  @ids.remove(index)
  true
}

// Sets the typical traffic that merges are judged by, from the next `suspend` on.
pub fn Driver.set_sample(edit self, take packets: List<List<u8>>) {
  @sample = packets
  @cached_plan = none
}

// Returns the slots that the next `suspend` will load. They're only worked out after a change, so
// calling this beforehand takes that work out of `suspend`.
pub fn Driver.plan(edit self) -> Plan {
  claim @cached_plan == result

  if @cached_plan is some(cached) { return cached }
  fresh = Plan.new(@patterns, @sample, @slot_count)
  @cached_plan = fresh
  fresh
}

// Loads the slots and the keepalives, and puts the chip in charge, unless there's a reason to stay
// awake. A packet that comes during the call and matches no slot may be dropped, as in sleep.
pub fn Driver.suspend(edit self) -> SuspendOutcome fails BusError | ChipReset uses Radio {
  // The chip only sleeps on slots that it has room for, and that cover every pattern.
  claim before Radio.suspend(_) {
    last Radio.start_filtering(slots) returned _
      and covers(slots, old @patterns)
      and slots.size <= old @slot_count
  }

  // Each connection goes on from the number after the last that either side sent.
  claim before Radio.suspend(_) { Radio.load_keepalives returned _ }
  claim before Radio.load_keepalives(offloads) {
    last Radio.status returned status and are_offloads_for(old @connections, status, offloads)
  }

  claim Radio.send_keepalive never called

  // Losses that have been reported don't make the chip refuse.
  claim before Radio.suspend(seen) {
    last Radio.status returned status and seen.lost == status.counters.arrivals.lost
  }

  // Only a message is worth waiting for, and it comes ahead of any other reason to stay awake.
  claim if succeeds { (result == :packets_waiting) == @holds_message() }

  // Sleeping hands back every packet that has been read, and any other outcome keeps them all.
  claim if succeeds and result is :asleep(strays) {
    @delivered == old @delivered + strays and @delivered == @collected
  } else {
    @delivered == old @delivered
  }

  claim if succeeds and result is :asleep(strays) {
    every packet in strays { not @is_wanted(packet) }
  }

  // Each outcome is true, and silence comes ahead of a loss.
  claim if succeeds {
    (result is :asleep(_)) == @is_asleep and match result {
      :asleep(_) => last Radio.suspend returned true
        and last Radio.status returned status
        and is_all_clear(@connections, old @seen, status)
      :packets_waiting => true
      :silent(id) => any Radio.status returned status { is_oldest_silent(@connections, status, id) }
      :packets_lost => any Radio.status returned status {
        is_none_silent(@connections, status) and status.counters.arrivals.lost > old @seen.lost
      }
      :too_busy => Radio.suspend.calls.size == max_rearm_tries
        and Radio.suspend never returned true
        and any Radio.status returned status { is_all_clear(@connections, old @seen, status) }
    }
  }

  slots = @plan().slots
  status = @take_over()
  @is_settled = false
  Radio.start_filtering(slots)
  Radio.load_keepalives(@offloads(status))
  if @try_to_suspend() is some(refusal) {
    latest = @settle()
    if refusal == :packets_lost { @seen.lost = latest.counters.arrivals.lost }
    return refusal
  }

  @is_asleep = true
  :asleep(@hand_back())
}

spec fn is_all_clear(connections: [Connection?], seen: Arrivals, status: Status) -> Bool {
  is_none_silent(connections, status) and status.counters.arrivals.lost == seen.lost
}

// Either puts a chip that's filtering to sleep, or returns a reason to refuse.
inline fn Driver.try_to_suspend(edit self) -> SuspendOutcome? fails BusError | ChipReset {
  for _ in 0..max_rearm_tries {
    if @look_for_refusal() is some(refusal) { return refusal }
    if Radio.suspend(@seen) { return none }

    // Since the status, a packet has come that matches a slot.
    @make_room()
  }

  // The packet that got in the way of the last try may be a message.
  @look_for_refusal() else :too_busy
}

// Reads what has arrived, and decides in the order that a wake does.
inline fn Driver.look_for_refusal(edit self) -> SuspendOutcome? fails BusError | ChipReset {
  status = @read_status()
  @collect(status)
  if @first_message() is not none { return :packets_waiting }
  if @oldest_silent(status) is some(id) { return :silent(id) }
  if @has_untold_loss(status) { :packets_lost } else { none }
}

fn Driver.has_untold_loss(self, status: Status) -> Bool {
  status.counters.arrivals.lost > @seen.lost
}

spec fn are_offloads_for(connections: [Connection?], status: Status, offloads: [Offload?]) -> Bool {
  offloads.size == connections.size and every place, entry in connections {
    if entry is some(connection) {
      status.places.get(place) is some(state) and offloads[place] == connection.offload(state)
    } else {
      offloads[place] is none
    }
  }
}

fn Driver.offloads(self, status: Status) -> List<Offload?> {
  claim are_offloads_for(@connections, status, result)

  var offloads = List<Offload?>()
  for place, entry in @connections {
    invariant are_offloads_for(@connections[..place], status, offloads)

    offloads.push(entry.map(connection => connection.offload(status.places[place])))
  }

  offloads
}

// Call this when the chip raises its wake line. A false alarm normally takes three commands, and
// leaves the slots and the keepalives with the chip.
pub fn Driver.handle_wake(edit self) -> Wake fails BusError | ChipReset uses Radio {
  // A packet that somebody asked for is never written off as a false alarm.
  claim if succeeds and result is :false_alarm(strays) {
    every packet in strays {
      every wanted in old @patterns { not wanted.matches(packet) }
    }
  }

  // A false alarm returns every packet that has been read, and any other outcome keeps them all.
  claim if succeeds and result is :false_alarm(strays) {
    @delivered == old @delivered + strays and @delivered == @collected
  } else {
    @delivered == old @delivered
  }

  // Each reason to stay awake is true, and a message is always given as the reason.
  claim if succeeds and result is :stay_awake(reason) {
    not @is_asleep and match reason {
      :message(id) => @is_first_message_for(id)
      :silent(id) => not @holds_message()
        and any Radio.status returned status { is_oldest_silent(@connections, status, id) }
      :packets_lost => not @holds_message()
        and any Radio.status returned status { status.counters.arrivals.lost > old @seen.lost }
      :too_busy => not @holds_message()
        and Radio.rearm.calls.size == max_rearm_tries
        and Radio.rearm never returned true
      :already_awake => not @holds_message()
        and (not old @is_asleep
          or any Radio.status returned status { not status.mode.is_chip_in_charge() })
    }
  }

  // Only a message comes ahead of silence.
  claim if succeeds and result is not :stay_awake(:message(_) | :silent(_)) {
    last Radio.status returned status and is_none_silent(@connections, status)
  }

  // The computer is only sent back to sleep once the chip has said that it's armed.
  claim if succeeds and result is :false_alarm(_) {
    @is_asleep
      and (last Radio.rearm returned true
        or (last Radio.status returned status and status.mode == :asleep))
  }

  // A false alarm doesn't take the chip back, or load it again.
  claim if succeeds and result is :false_alarm(_) { Radio.resume never called }
  claim Radio.start_filtering never called and Radio.load_keepalives never called

  if @try_to_rearm() is some(reason) { return @stay_awake(reason) }
  :false_alarm(@hand_back())
}

// Delivers the whole inbox at once.
fn Driver.hand_back(edit self) -> List<List<u8>> {
  @delivered = proof_only(@collected)
  replace(edit @inbox, Deque()).into_list()
}

// Reads what has arrived, and either leaves the chip asleep or returns a reason to stay awake.
inline fn Driver.try_to_rearm(edit self) -> Reason? fails BusError | ChipReset {
  for _ in 0..max_rearm_tries {
    status = @read_status()
    @collect(status)
    if @reason_to_wake(status) is some(reason) { return reason }
    if status.mode == :asleep or Radio.rearm(@seen) { return none }

    // Since the status, a packet has come that may be a message, or a connection has gone silent.
    @make_room()
  }

  :too_busy
}

spec fn Driver.is_wanted(self, packet: [u8]) -> Bool {
  any wanted in @patterns { wanted.matches(packet) }
}

spec fn Driver.holds_message(self) -> Bool {
  any packet in @inbox { @is_wanted(packet) }
}

// This is the id of the oldest pattern that matches the first wanted packet in the inbox.
spec fn Driver.is_first_message_for(self, id: PatternId) -> Bool {
  any place, packet in @inbox {
    every earlier in 0..place { not @is_wanted(@inbox[earlier]) }
      and any index, wanted in @patterns {
        @ids[index] == id
          and wanted.matches(packet)
          and every older in 0..index { not @patterns[older].matches(packet) }
      }
  }
}

fn Driver.first_message(self) -> PatternId? {
  claim if result is some(id) { @is_first_message_for(id) } else { not @holds_message() }

  for packet in @inbox {
    if @patterns.find_where(wanted => wanted.matches(packet)) is some(index) { return @ids[index] }
  }

  none
}

fn Driver.reason_to_wake(self, status: Status) -> Reason? {
  claim if result is some(:message(id)) { @is_first_message_for(id) } else { not @holds_message() }
  claim if result is none { status.mode.is_chip_in_charge() }

  if @first_message() is some(id) { return :message(id) }
  if @oldest_silent(status) is some(id) { return :silent(id) }
  if not @is_asleep { return :already_awake }
  if @has_untold_loss(status) { return :packets_lost }
  if status.mode.is_chip_in_charge() { none } else { :already_awake }
}

inline fn Driver.stay_awake(edit self, reason: Reason) -> Wake fails BusError | ChipReset {
  status = @settle()

  // A connection may have gone silent since the reason was found.
  if reason is not :message(_) and @oldest_silent(status) is some(id) {
    return :stay_awake(:silent(id))
  }

  if reason == :packets_lost { @seen.lost = status.counters.arrivals.lost }
  :stay_awake(reason)
}

// Ends a call that has read packets and stays awake. The status is the call's last command, so it
// counts every loss so far.
inline fn Driver.settle(edit self) -> Status fails BusError | ChipReset {
  @make_room()
  status = @take_over()
  @is_settled = true
  status
}

// Takes the chip back, when the computer has woken for a reason of its own.
pub fn Driver.resume(edit self) fails BusError | ChipReset uses Radio {
  // It leaves the chip room for a whole queueful, less what has come since.
  claim if succeeds {
    not @is_asleep and last Radio.release_before(@seen.queued) returned _
  }

  @collect(@take_over())
  @make_room()
  @is_settled = true
}

// Returns the next packet, or none if there isn't one or the driver is asleep.
pub fn Driver.receive(edit self) -> List<u8>? fails BusError | ChipReset uses Radio {
  claim if succeeds and result is some(packet) {
    @delivered == old @delivered + [packet]
  } else {
    @delivered == old @delivered
  }

  claim if succeeds and result is none { old @is_asleep or @delivered == @collected }

  // After a reset, it returns the packets that are left, and then the error.
  claim (fails ChipReset) == (@has_seen_reset and (old @inbox).size == 0)
  claim if @has_seen_reset and (old @inbox).size > 0 { succeeds and result is not none }

  if @is_asleep { return none }

  // A call that failed may have put packets in the inbox, and left the chip full or filtering.
  if @inbox.is_empty() or not @is_settled {
    @resume() catch ChipReset(reset) {
      // The packets that were read before a reset come ahead of the error.
      if @inbox.is_empty() { fail reset }
    }
  }

  packet = try @inbox.pop_front()
  @delivered = proof_only(@delivered + [packet])
  packet
}

// Adds a connection. Its first keepalive is the template's own frame, and is due at once. Without
// a watch, it never goes silent.
pub fn Driver.start_keepalives(
  edit self,
  take template: Keepalive,
  watch: Watch? = none,
) -> ConnectionId fails Asleep | BusError | ChipReset | TooManyConnections uses Radio {
  // It takes a free place and a new id, and leaves the other connections alone.
  claim if succeeds {
    Int(result) == old @next_connection_id
      and @next_connection_id > Int(result)
      and any place, entry in old @connections {
        entry is none
          and @connections == (old @connections).with_item_at(place, @connections[place])
          and @connections[place]?.id == result
      }
  } else {
    @connections == old @connections and @next_connection_id == old @next_connection_id
  }

  // Being full is the last reason to refuse.
  claim (fails TooManyConnections)
    == (every entry in old @connections { entry is not none }
      and not (old @is_asleep or @has_seen_reset or Radio.status failed _ or Radio.resume failed _))

  status = @awake_status()
  place = @connections.find_where(entry => entry is none) else fail TooManyConnections {}

  // If this fails, the place is still free, and nothing is sent from a free place.
  Radio.open_place(place, watch)
  id = ConnectionId(@next_connection_id)
  @next_connection_id += 1
  first_sequence = template.first_sequence()
  sent_before = status.places[place].sent
  @connections[place] = Connection { id, template, first_sequence, sent_before }
  id
}

// Gives a connection a new frame and interval, and returns false if there's no such connection.
// Its numbers carry on, whatever number the template holds, and so does its watch.
pub fn Driver.change_keepalives(edit self, id: ConnectionId, take template: Keepalive) -> Bool
    fails Asleep | BusError | ChipReset uses Radio {
  claim if succeeds {
    result == any entry in old @connections { entry?.id == id }
  }

  claim fails
    == (old @is_asleep or @has_seen_reset or Radio.status failed _ or Radio.resume failed _)

  // Only that connection's template changes, and only if the call succeeds.
  claim @connections.size == (old @connections).size and every place, entry in old @connections {
    if succeeds and entry is some(connection) and connection.id == id {
      @connections[place] == Connection { ..connection, template: old template }
    } else {
      @connections[place] == entry
    }
  }

  // It sends nothing, and doesn't make the chip forget a last keepalive or the unanswered ones.
  claim never uses Radio except [Radio.status, Radio.resume]

  // The chip needn't be told, since it sends nothing until `suspend` has loaded it again.
  _ = @awake_status()
  for edit entry in @connections {
    if edit entry is some(connection) and connection.id == id {
      connection.template = template
      return true
    }
  }

  false
}

// Ends a connection, and returns the number that its next keepalive would have had. It returns none
// if there's no such connection.
pub fn Driver.stop_keepalives(edit self, id: ConnectionId) -> u32?
    fails Asleep | BusError | ChipReset uses Radio {
  claim if succeeds {
    (result is not none) == any entry in old @connections { entry?.id == id }
  }

  claim @connections.size == (old @connections).size and every place, entry in old @connections {
    if succeeds and entry?.id == id {
      @connections[place] is none
    } else {
      @connections[place] == entry
    }
  }

  status = @awake_status()
  place = try @connections.find_where(entry => entry?.id == id)
  @connections[place].take().map(connection => connection.next_sequence(status.places[place]))
}

// Sends the keepalives that are due, and says when to call again and which connections are silent.
// While the driver is asleep, the chip is sending them, and the report is empty.
pub fn Driver.keep_alive(edit self) -> KeepaliveReport fails BusError | ChipReset uses Radio {
  // It sends a connection's keepalive if it's due, and only then, and only once.
  claim before Radio.send_keepalive(place, _) {
    not old @is_asleep
      and last Radio.status returned status
      and is_due(old @connections, status, place)
      and Radio.send_keepalive(place, _) never called
  }

  claim if succeeds and not old @is_asleep and any entry in @connections { entry is not none } {
    any Radio.status returned status {
      every place in 0..@connections.size {
        is_due(@connections, status, place) == (Radio.send_keepalive(place, _) returned _)
      }
    }
  }

  // The report is true as of the end of the call.
  claim if succeeds {
    if not old @is_asleep and any entry in @connections { entry is not none } {
      last Radio.status returned status
        and is_shortest_wait(@connections, status, result.wait)
        and lists_silent(@connections, status, result.silent)
    } else {
      result.wait is none and result.silent.size == 0
    }
  }

  if @has_seen_reset { fail ChipReset {} }
  if @is_asleep or @connections.all(entry => entry is none) { return KeepaliveReport {} }

  var status = @take_over()

  // Sending takes time, and a connection may go silent instead.
  if @send_due_keepalives(status) { status = @read_status() }
  KeepaliveReport { wait: @shortest_wait(status), silent: @silent_ids(status) }
}

spec fn is_due(connections: [Connection?], status: Status, place: Int) -> Bool {
  connections.get(place) is some(some(connection))
    and status.places.get(place) is some(state)
    and not state.is_silent
    and if state.since_keepalive is some(since) { since >= connection.template.interval }
}

// It's none if the place is free or silent.
spec fn time_to_next(connections: [Connection?], status: Status, place: Int) -> Duration? {
  connection = try try connections.get(place)
  state = try status.places.get(place)
  if state.is_silent { return none }
  since = state.since_keepalive else return 0s
  if since < connection.template.interval { connection.template.interval - since } else { 0s }
}

spec fn is_shortest_wait(connections: [Connection?], status: Status, wait: Duration?) -> Bool {
  (wait is none
      or any place in 0..connections.size { time_to_next(connections, status, place) == wait })
    and every place in 0..connections.size {
      if time_to_next(connections, status, place) is some(time) {
        wait is some(least) and least <= time
      }
    }
}

// Returns whether any were due.
fn Driver.send_due_keepalives(self, status: Status) -> Bool fails BusError {
  claim if succeeds {
    every place in 0..@connections.size {
      is_due(@connections, status, place) == (Radio.send_keepalive(place, _) returned _)
    }
  }

  var was_any_due = false
  for place, entry in @connections {
    connection = entry else continue
    state = status.places[place]
    if connection.time_left(state) == 0s {
      Radio.send_keepalive(place, connection.template.numbered(connection.next_sequence(state)))
      was_any_due = true
    }
  }

  was_any_due
}

fn Driver.shortest_wait(self, status: Status) -> Duration? {
  claim is_shortest_wait(@connections, status, result)

  var shortest: Duration? = none
  for place, entry in @connections {
    connection = entry else continue
    wait = connection.time_left(status.places[place]) else continue
    shortest = min(wait, shortest else wait)
  }

  shortest
}

spec fn is_silent(connections: [Connection?], status: Status, id: ConnectionId) -> Bool {
  any place, entry in connections {
    entry?.id == id and status.places.get(place)?.is_silent == true
  }
}

spec fn is_none_silent(connections: [Connection?], status: Status) -> Bool {
  every id: ConnectionId { not is_silent(connections, status, id) }
}

spec fn is_oldest_silent(connections: [Connection?], status: Status, id: ConnectionId) -> Bool {
  is_silent(connections, status, id) and every other: ConnectionId {
    if is_silent(connections, status, other) { Int(id) <= Int(other) }
  }
}

// It has just the silent connections, oldest first.
spec fn lists_silent(connections: [Connection?], status: Status, ids: [ConnectionId]) -> Bool {
  every id: ConnectionId { ids.has(id) == is_silent(connections, status, id) }
    and every j in 0..ids.size {
      every i in 0..j { Int(ids[i]) < Int(ids[j]) }
    }
}

// The oldest is first. Places are used again, so their order isn't that of the connections.
fn Driver.silent_ids(self, status: Status) -> List<ConnectionId> {
  claim lists_silent(@connections, status, result)

  var ids = List<ConnectionId>()
  for place, entry in @connections {
    invariant every id: ConnectionId { ids.has(id) == is_silent(@connections[..place], status, id) }
    invariant every j in 0..ids.size {
      every i in 0..j { ids[i] != ids[j] }
    }

    if entry is some(connection) and status.places[place].is_silent { ids.push(connection.id) }
  }

  ids.sort_by(id => Int(id))
  ids
}

fn Driver.oldest_silent(self, status: Status) -> ConnectionId? {
  claim if result is some(id) {
    is_oldest_silent(@connections, status, id)
  } else {
    is_none_silent(@connections, status)
  }

  @silent_ids(status).first()
}

// Comes before any change that a sleeping chip would have to know of.
fn Driver.awake_status(edit self) -> Status fails Asleep | BusError | ChipReset {
  if @is_asleep { fail Asleep {} }
  @take_over()
}

// Makes sure that the chip is awake, and returns its status from then. The chip has to be asked
// even if the driver isn't asleep, since a `suspend` that failed may have been carried out.
inline fn Driver.take_over(edit self) -> Status fails BusError | ChipReset {
  var status = @read_status()
  if status.mode != :awake {
    Radio.resume()

    // The chip may have sent one more keepalive before it stopped.
    status = @read_status()
  }

  @is_asleep = false
  status
}

// Each call's first command is given here, so none gets past a reset.
inline fn Driver.read_status(edit self) -> Status fails BusError | ChipReset {
  if @has_seen_reset { fail ChipReset {} }
  status = Radio.status()
  if is_any_lower(status.counters, @counters) {
    @has_seen_reset = true
    @is_asleep = false
    fail ChipReset {}
  }

  @counters = status.counters
  status
}

fn is_any_lower(now: Counters, before: Counters) -> Bool {
  claim result == has_gone_down(before, now)

  now.arrivals.waking < before.arrivals.waking
    or now.arrivals.queued < before.arrivals.queued
    or now.arrivals.lost < before.arrivals.lost
    or now.filtered < before.filtered
    or now.keepalives_by_chip < before.keepalives_by_chip
    or now.keepalives_by_driver < before.keepalives_by_driver
}

// Reads the packets that the status counts into the inbox. The chip only sleeps with an empty
// queue, so a waking packet is older than any that are queued.
inline fn Driver.collect(edit self, status: Status) fails BusError {
  @is_settled = false
  arrivals = status.counters.arrivals
  if @seen.waking < arrivals.waking {
    @accept(Radio.read_waking_packet())
    @seen.waking = arrivals.waking
  }

  for number in @seen.queued..arrivals.queued {
    // The proof of `handle_wake` in proofs/life.stet isn't found without this.
    invariant @seen.queued == number and @seen.waking >= arrivals.waking

    @accept(Radio.read_queued_packet(number))
    @seen.queued = number + 1
  }
}

inline fn Driver.accept(edit self, take packet: List<u8>) {
  @collected = proof_only(@collected + [packet])
  @inbox.push_back(packet)
}

// Lets the chip drop the packets that have been read.
inline fn Driver.make_room(self) fails BusError { Radio.release_before(@seen.queued) }
