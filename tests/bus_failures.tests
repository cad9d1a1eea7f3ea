// A call that fails on the bus and is made again costs the caller nothing. The calls on keepalives
// are tested with their own subjects, in connections.tests, changes.tests and silence.tests.

import random
import wakeful { Driver, Pattern, SuspendOutcome, Wake }
import wakeful/radio { BusError, Radio }
import wakeful/simulator { Mishap, SimulatedRadio }
import ./commands { each_failure, mishap_after, mishap_at, mishap_at_each }
import ./helpers {
  adverts, asleep_listening_for, false_alarm_of, hear_all, listening_for, receive_all,
}
import ./two_rings { asleep_for_two_rings, second_ring, small_radio }

with Radio = SimulatedRadio.new()

test "whichever command of a receive fails, calling again makes room for later packets"
    with Radio = small_radio() {
  var driver = Driver.attach()
  hear_all(["a", "b", "c", "d"])
  Radio.arrange(mishap_at_each(commands.to_receive(unread: 4), each_failure()))
  expect driver.receive() fails BusError {}
  expect driver.receive() == "a".bytes
  hear_all(["e", "f", "g", "h"])
  expect receive_all(edit driver) == ["b", "c", "d", "e", "f", "g", "h"]
}

test "a suspend that fails but was carried out doesn't leave the chip asleep"
    with Radio = small_radio() {
  var driver = Driver.attach()
  Radio.arrange(mishap_at(:suspend, commands.to_suspend(unread: 0), :reply_lost))
  expect driver.suspend() fails BusError {}
  expect Radio.mode == :asleep and not driver.is_asleep
  expect driver.receive() is none and Radio.mode == :awake
}

test "a suspend that fails doesn't leave old slots to filter out a new pattern's packets"
    with Radio = small_radio() {
  var driver = Driver.attach()
  Radio.arrange(mishap_at_each(commands.to_suspend(unread: 0), :reply_lost))
  expect driver.suspend() fails BusError {}
  _ = driver.register(Pattern.exact(0, "ring"))
  Radio.hear("ring")
  expect receive_all(edit driver) == ["ring"]
}

test "after a suspend that fails, receiving a packet has the chip queue every one again" {
  var driver = listening_for(["call"])
  hear_all(["advert 1", "advert 2"])
  driver.resume()
  Radio.arrange(mishap_at_each(commands.to_suspend(unread: 0), each_failure()))
  expect driver.suspend() fails BusError {}
  expect driver.receive() == "advert 1".bytes
  Radio.hear("advert 3")
  expect receive_all(edit driver) == ["advert 2", "advert 3"]
}

test "whichever command of a wake for a message fails, calling again finishes it"
    with Radio = small_radio() {
  var driver = asleep_for_two_rings()
  hear_all(["ring3", "ring2", "hello"])
  Radio.arrange(mishap_at_each(commands.to_stay_awake(unread: 3), each_failure()))
  expect driver.handle_wake() fails BusError {}
  expect driver.handle_wake() == second_ring
  expect receive_all(edit driver) == ["ring3", "ring2", "hello"]
}

test "whichever command of a false alarm fails, calling again finishes it"
    with Radio = small_radio() {
  var driver = asleep_for_two_rings()
  hear_all(["ring3", "noise"])
  Radio.arrange(mishap_at_each(commands.to_rearm(unread: 2), each_failure()))
  expect driver.handle_wake() fails BusError {}
  expect driver.handle_wake() == false_alarm_of(["ring3", "noise"]) and Radio.mode == :asleep
}

test "a full queue loses no message, whichever command fails on the way to the first packet" {
  var driver = asleep_listening_for(["call"])
  hear_all(["call 1"] + adverts(32))

  // The last choice comes after every command of the two calls, so nothing fails.
  good_commands = each(0..50)
  before = Radio.command_count
  Radio.arrange(mishap_after(good_commands, each_failure()))
  expect (driver.suspend() catch BusError(_) { driver.suspend() }) == :packets_waiting
  expect (driver.receive() catch BusError(_) { driver.receive() }) == "call 1".bytes
  expect good_commands < 49 or Radio.command_count - before <= good_commands
  Radio.arrange([])

  Radio.hear("call 2")
  for _ in 0..32 { expect driver.receive() == "advert".bytes }
  expect driver.receive() == "call 2".bytes and driver.counters.arrivals.lost == 0
}

type Call = suspend | handle_wake | resume | receive
type Answer = suspended(SuspendOutcome) | woke(Wake) | resumed | received(List<u8>?)

fn make(edit driver: Driver, call: Call) -> Answer {
  match call {
    :suspend => :suspended(driver.suspend())
    :handle_wake => :woke(driver.handle_wake())
    :resume => {
      driver.resume()
      :resumed
    }
    :receive => :received(driver.receive())
  }
}

type Computer { chip: SimulatedRadio, driver: Driver }

// A packet's first byte is its tag. Tags 1 and 2 share the slot, so 0 and 3 are false alarms, and
// 4 is filtered.
fn Computer.new(queue_size: Size) -> Computer {
  var chip = SimulatedRadio.new(slot_count: 1, queue_size)
  var driver = with Radio = edit chip { Driver.attach() }
  with Radio = edit chip {
    for tag in [u8(1), 2] { _ = driver.register(Pattern.exact(0, [tag])) }
  }

  Computer { chip, driver }
}

fn Computer.make_until_it_succeeds(edit self, call: Call, take mishaps: List<Mishap>) -> Answer {
  @chip.arrange(mishaps)
  loop {
    return with Radio = edit @chip { make(edit @driver, call) } catch BusError(_) { continue }
  }
}

fn random_failure(edit rng: random.Rng) -> Mishap {
  match rng.below(8) {
    0 => :command_lost
    1 => :reply_lost
    else => :nothing
  }
}

// A driver only sleeps once its messages have been received.
const calls: List<Call> = Call.all + List.filled(6, Call.receive) + List.filled(2, Call.suspend)

// Bursts often fill the queue, so a chip with less room soon loses a packet that the other keeps.
test "a failing bus gives the same answers as a good one, and loses no more packets" (seed: Int) {
  set_time_limit(120s)
  var rng = random.new(seed)
  queue_size = rng.between(1, 4)
  var good = Computer.new(queue_size), failing = Computer.new(queue_size)
  for step in 0..500 {
    if rng.chance(0.2) {
      for i in 0..rng.between(1, queue_size + 2) {
        packet = concat([[u8(rng.below(5)), u8(i)], u16(step).be_bytes()])
        good.chip.hear(packet)
        failing.chip.hear(packet)
      }
    } else {
      call = calls[rng.below(calls.size)]
      failures = List.filled_by(20, _ => random_failure(edit rng))
      expect failing.make_until_it_succeeds(call, failures) == good.make_until_it_succeeds(call, [])
    }

    expect (failing.chip.mode, failing.chip.counters) == (good.chip.mode, good.chip.counters)
  }
}
