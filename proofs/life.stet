// The rules that hold for a driver's whole life, whatever is called and whatever fails.
//
// A Life is the real driver on the model of the chip. It has a method for each of the driver's, and
// each has to keep the claims below, even if it fails. So give it one for each that's added.
//
// The claims on keepalives are about the place that the witness follows, which may be any.
// single_calls.stet has the rules that are proved of one call at a time.

import ../plan { covers }
import ../radio { Radio }
import ../wakeful { ConnectionId, Driver, Keepalive, Pattern, PatternId, Watch }
import ./chip { Chip, number_after }
import ./witness { Witness, are_consecutive }

pub type Life { driver: Driver, witness: Witness }
  // The driver obeys the protocol, so the witness's claims apply.
  claim agree_on_packets(@driver, @witness) and agree_on_keepalives(@driver, @witness)
  claim agree_on_slots(@driver, @witness)

  // Unless the chip is awake and filters nothing, its slots cover every registered pattern.
  claim is_listening(@driver, @witness.chip)

  // The caller gets the packets that the chip kept, once each, in order and with none skipped.
  claim every i, packet in @driver.delivered {
    @witness.chip.kept.get(@witness.dropped + i) == packet
  }

  // The chip never sleeps on a packet that's unread.
  claim if @witness.chip.mode == :asleep {
    @witness.dropped + @driver.collected.size == @witness.chip.kept.size
  }

  // Nor does it sleep on a loss that the caller hasn't been told of.
  claim if @witness.chip.mode == :asleep {
    @witness.chip.counters.arrivals.lost == @witness.losses_told
  }

  // The keepalives on the air have no gap and no repeat, whichever side sent them, and none is
  // made from a template that a change has replaced.
  claim are_consecutive(@witness.chip.places[@witness.place].sent, @witness.expected)

  // The chip never sleeps on through a connection's silence.
  claim if @witness.expected.template is not none and @witness.chip.mode == :asleep {
    not @witness.chip.places[@witness.place].is_silent
  }

  // No more keepalives go unanswered than the caller's limit. A connection is only silent if it's
  // watched, and that many of its own were.
  claim if @witness.expected.template is not none {
    place = @witness.chip.places[@witness.place]
    place.watch == @witness.watch
      and place.unanswered <= place.sent.size - @witness.expected.sent_before
      and if @witness.watch is some(watch) {
        place.unanswered <= watch.limit and (not place.is_silent or place.unanswered == watch.limit)
      } else {
        not place.is_silent
      }
  }

  // No command breaks the chip's rules.
  claim not @witness.chip.is_misused

spec fn is_listening(driver: Driver, chip: Chip) -> Bool {
  chip.mode == :awake or covers(chip.slots, driver.patterns)
}

// These three say that the driver's own records match what the witness has seen. The last two are
// opaque, to keep the searches for the invariants of the driver's loops short.
spec fn agree_on_packets(driver: Driver, witness: Witness) -> Bool {
  witness.is_obeyed
    and driver.waking_read == witness.read.waking
    and driver.queued_read == witness.read.queued
    and driver.losses_told == witness.losses_told
    and identical(driver.collected, witness.packets)
}

spec fn agree_on_slots(driver: Driver, witness: Witness) -> Bool {
  opaque
  driver.slot_count == witness.capacity
    and if witness.sleeps_on is some(slots) { covers(slots, driver.patterns) }
}

spec fn agree_on_keepalives(driver: Driver, witness: Witness) -> Bool {
  opaque
  driver.connections.places.size == witness.place_count
    and if driver.connections.places[witness.place] is some(connection) {
      witness.expected.template == connection.template
        and witness.expected.first_sequence == connection.first_sequence
        and witness.expected.sent_before == connection.sent_before
    } else {
      witness.expected.template is none
    }
}

// The chip may be in any state that another driver left it in.
pub fn Life.begin(take chip: Chip, place: Size) -> Life {
  proved require not chip.is_misused, place < chip.places.size

  driver = with Radio = edit chip { Driver.attach() }
  Life { witness: Witness.new(chip, driver.accounted_for(), place), driver }
}

pub fn Life.pass_time(edit self) { @witness.pass_time() }

pub fn Life.register(edit self, take wanted: Pattern) {
  _ = with Radio = edit @witness { @driver.register(wanted) }
  @witness.expect_awake()
}

pub fn Life.unregister(edit self, id: PatternId) { _ = @driver.unregister(id) }
pub fn Life.set_sample(edit self, take packets: List<List<u8>>) { @driver.set_sample(packets) }
pub fn Life.plan(edit self) { _ = @driver.plan() }

pub fn Life.suspend(edit self) { suspend(edit @driver, edit @witness) }

// The driver's loops can't name the witness, so the prover has to find their invariants. It only
// manages that for these nested ones from a few short claims on a function, and with the driver's
// helpers `inline`. So put a new fact in the witness's claims if you can, or on a function in
// single_calls.stet.
fn suspend(edit driver: Driver, edit witness: Witness) {
  proved require agree_on_packets(driver, witness), agree_on_keepalives(driver, witness)
  proved require agree_on_slots(driver, witness)
  claim agree_on_packets(driver, witness)
  claim agree_on_slots(driver, witness)

  // This leads the prover to the invariant that the chip is still filtering at each try.
  claim if succeeds and not driver.is_asleep { not witness.may_have_slept }

  proof unfold Driver.suspend
  outcome = with Radio = edit witness { driver.suspend() }
  if outcome == :packets_lost { witness.tell_of_losses() }
}

pub fn Life.handle_wake(edit self) { handle_wake(edit @driver, edit @witness) }

fn handle_wake(edit driver: Driver, edit witness: Witness) {
  proved require agree_on_packets(driver, witness),
    driver.connections.places.size == witness.place_count
  claim agree_on_packets(driver, witness)

  proof unfold Driver.handle_wake
  wake = with Radio = edit witness { driver.handle_wake() }
  if wake == :stay_awake(:packets_lost) { witness.tell_of_losses() }
}

pub fn Life.resume(edit self) {
  with Radio = edit @witness { @driver.resume() }
}

pub fn Life.receive(edit self) { receive(edit @driver, edit @witness) }

// This too is quicker to prove apart from the Life.
fn receive(edit driver: Driver, edit witness: Witness) {
  proved require agree_on_packets(driver, witness)
  claim agree_on_packets(driver, witness)

  // While the driver is awake, it returns a packet unless all that had come are delivered.
  claim if succeeds and not old driver.is_asleep and driver.delivered == old driver.delivered {
    witness.dropped + driver.delivered.size >= (old witness).chip.kept.size
  }

  _ = with Radio = edit witness { driver.receive() }
}

pub fn Life.start_keepalives(edit self, take template: Keepalive, watch: Watch?) {
  id = with Radio = edit @witness { @driver.start_keepalives(template, watch) }
  if followed_id(@driver, @witness) == id { @witness.expect_keepalives(template, watch) }
}

// The server only expects the new frame if the call succeeds, so the claims above also say that one
// that fails, or that's for another connection, leaves this one's keepalives as they were.
pub fn Life.change_keepalives(edit self, id: ConnectionId, take template: Keepalive) {
  spec was = (old self).witness.chip.places[(old self).witness.place]

  // Silence isn't undone.
  claim if was.is_silent { @witness.chip.places[@witness.place].is_silent }

  _ = with Radio = edit @witness { @driver.change_keepalives(id, template) }
  if followed_id(@driver, @witness) == id { @witness.expect_change(template) }
}

pub fn Life.stop_keepalives(edit self, id: ConnectionId) -> u32? {
  // It returns the number that the server expected next.
  claim if succeeds and followed_id(old @driver, old @witness) == id {
    result == number_after(
      (old self).witness.expected.first_sequence,
      @witness.chip.places[@witness.place].sent.size - (old self).witness.expected.sent_before,
    )
  }

  is_followed = followed_id(@driver, @witness) == id
  next = with Radio = edit @witness { @driver.stop_keepalives(id) }
  if is_followed { @witness.expect_keepalives(none) }
  next
}

// The connection in the place that the witness follows.
fn followed_id(driver: Driver, witness: Witness) -> ConnectionId? {
  driver.connections.places[witness.place]?.id
}

pub fn Life.keep_alive(edit self) { keep_alive(edit @driver, edit @witness) }

// The second claim leads the prover to the invariant of the loop that sends.
fn keep_alive(edit driver: Driver, edit witness: Witness) {
  proved require witness.is_obeyed, agree_on_keepalives(driver, witness)
  claim witness.is_obeyed
  claim witness.next_to_send <= driver.connections.places.size

  _ = with Radio = edit witness { driver.keep_alive() }
}
