import ./simulator { Mishap, SimulatedRadio }
import ./tests/commands { blocking_rearms, each_failure, mishap_at, mishap_at_each }
import ./tests/helpers { arriving, asleep_listening_for, false_alarm_of, hear_all, receive_all }

with Radio = SimulatedRadio.new(slot_count: 1, queue_size: 4)

// The two patterns share the only slot, which then admits "ring0" and "ring3" too.
fn sleeping_driver() -> Driver { asleep_listening_for(["ring1", "ring2"]) }

test "the waking packet is delivered once, ahead of later ones" {
  var driver = sleeping_driver()
  hear_all(["noise", "ring2", "hello", "ring1"])
  expect driver.receive() is none and Radio.is_wake_line_raised()

  driver.resume()
  expect driver.counters.filtered == 1 and driver.counters.arrivals.waking == 1
  expect receive_all(edit driver) == ["ring2", "hello", "ring1"]

  expect driver.suspend() == :asleep([])
  driver.resume()
  expect receive_all(edit driver).is_empty()
}

test "it won't sleep on a message that hasn't been received, whenever that came" {
  var driver = Driver.attach()
  _ = driver.register(Pattern.exact(0, "late"))
  Radio.arrange(mishap_at_each(commands.to_suspend(unread: 0), arriving("late")))
  expect driver.suspend() == :packets_waiting and not driver.is_asleep
  driver.resume()
  expect driver.suspend() == :packets_waiting
  expect receive_all(edit driver) == ["late"]
  expect driver.suspend() == :asleep([])
}

test "a computer that stays awake receives any number of queuefuls" {
  var driver = Driver.attach()
  for _ in 0..3 {
    hear_all(["a", "b", "c", "d"])
    expect receive_all(edit driver) == ["a", "b", "c", "d"]
  }
}

test "whichever command of a receive fails, calling again makes room for later packets" {
  var driver = Driver.attach()
  hear_all(["a", "b", "c", "d"])
  Radio.arrange(mishap_at_each(commands.to_receive(unread: 4), each_failure()))
  expect driver.receive() fails BusError {}
  expect driver.receive() == "a".bytes
  hear_all(["e", "f", "g", "h"])
  expect receive_all(edit driver) == ["b", "c", "d", "e", "f", "g", "h"]
}

test "the slots follow the patterns" {
  var driver = Driver.attach()
  first = driver.register(Pattern.exact(0, "a"))
  expect driver.suspend() == :asleep([]) and "{Radio.slots}" == "[@0 61]"
  expect driver.register(Pattern.exact(0, "c")) fails Asleep {}

  driver.resume()
  _ = driver.register(Pattern.exact(0, "c"))
  expect driver.suspend() == :asleep([]) and "{Radio.slots}" == "[@0 61/fd]"

  expect driver.unregister(first) and not driver.unregister(first)
  expect driver.suspend() == :asleep([]) and "{Radio.slots}" == "[@0 63]"
}

test "a new sample makes a new plan" {
  var driver = sleeping_driver()
  expect driver.plan().false_alarms == 0
  driver.set_sample([copy "ring3".bytes])
  expect driver.plan().false_alarms == 1
}

test "a suspend that fails but was carried out doesn't leave the chip asleep" {
  var driver = Driver.attach()
  Radio.arrange(mishap_at(:suspend, commands.to_suspend(unread: 0), :reply_lost))
  expect driver.suspend() fails BusError {}
  expect Radio.mode == :asleep and not driver.is_asleep
  expect driver.receive() is none and Radio.mode == :awake
}

test "nor does it leave old slots to filter out a new pattern's packets" {
  var driver = Driver.attach()
  Radio.arrange(mishap_at_each(commands.to_suspend(unread: 0), :reply_lost))
  expect driver.suspend() fails BusError {}
  _ = driver.register(Pattern.exact(0, "ring"))
  Radio.hear("ring")
  expect receive_all(edit driver) == ["ring"]
}

test "a new driver starts afresh on a chip that another left" {
  _ = sleeping_driver()
  hear_all(["ring1", "a", "b", "c", "d"])
  var driver = Driver.attach()
  Radio.hear("new")
  expect receive_all(edit driver) == ["new"]
}

test "it wakes a chip that the other left asleep" {
  _ = sleeping_driver()
  var driver = Driver.attach()
  Radio.hear("new")
  expect receive_all(edit driver) == ["new"]
}

test "a packet that has already been read is received without a command" {
  var driver = Driver.attach()
  hear_all(["a", "b"])
  expect driver.receive() == "a".bytes
  before = Radio.command_count
  expect driver.receive() == "b".bytes and Radio.command_count == before
}

const second_ring: Wake = :stay_awake(:message(PatternId(1)))

test "a message wakes the computer, and says whose it is" {
  var driver = sleeping_driver()
  hear_all(["ring2", "ring1"])
  expect driver.handle_wake() == second_ring
  expect not driver.is_asleep and Radio.mode == :awake
  expect receive_all(edit driver) == ["ring2", "ring1"]
}

test "it names the oldest pattern that matches the first message, by its id" {
  var driver = Driver.attach()
  ids = ["gone", "call", "ring1", "ring", "r"].map(tag => driver.register(Pattern.exact(0, tag)))
  expect driver.unregister(ids[0]) and driver.suspend() == :asleep([])
  hear_all(["ring2", "call"])
  expect driver.handle_wake() == :stay_awake(:message(ids[3]))
}

test "a wake leaves the whole queue free for the packets that follow" {
  var driver = sleeping_driver()
  hear_all(["ring2", "a", "b", "c", "d"])
  expect driver.handle_wake() == second_ring
  hear_all(["e", "f", "g", "h"])
  expect receive_all(edit driver) == ["ring2", "a", "b", "c", "d", "e", "f", "g", "h"]
}

test "a false alarm is back asleep in three commands" {
  var driver = sleeping_driver()
  hear_all(["noise", "ring3"])
  before = Radio.command_count
  expect driver.handle_wake() == false_alarm_of(["ring3"])
  expect Radio.command_count == before + 3 and Radio.mode == :asleep and driver.is_asleep
  expect driver.counters.filtered == 1

  Radio.hear("ring2")
  expect driver.handle_wake() == second_ring and receive_all(edit driver) == ["ring2"]
}

test "a message behind a false alarm isn't missed, however late it comes" {
  var driver = sleeping_driver()
  hear_all(["ring3", "noise"])
  Radio.arrange(mishap_at_each(commands.to_rearm(unread: 2), arriving("ring2")))
  expect driver.handle_wake() == second_ring
  expect receive_all(edit driver) == ["ring3", "noise", "ring2"]
}

test "a stray that comes just before the chip is armed joins the false alarm" {
  var driver = sleeping_driver()
  Radio.hear("ring3")
  Radio.arrange(mishap_at(:rearm, commands.to_rearm(unread: 1), arriving("noise")))
  expect driver.handle_wake() == false_alarm_of(["ring3", "noise"]) and Radio.mode == :asleep
}

test "if a message may have overflowed the queue, the computer stays awake" {
  var driver = sleeping_driver()
  hear_all(["ring3", "a", "b", "c", "d"])
  Radio.arrange(mishap_at_each(commands.to_rearm(unread: 5), arriving("ring2")))
  expect driver.handle_wake() == :stay_awake(:packets_lost)
  expect receive_all(edit driver) == ["ring3", "a", "b", "c", "d"]

  // That loss isn't held against the next sleep.
  expect driver.suspend() == :asleep([])
  Radio.hear("ring3")
  expect driver.handle_wake() == false_alarm_of(["ring3"])
}

test "a flood can't keep the handler from returning" {
  var driver = sleeping_driver()
  Radio.hear("ring3")
  Radio.arrange(blocking_rearms(List.filled(100, arriving("x"))))
  expect driver.handle_wake() == :stay_awake(:too_busy) and Radio.mode == :awake
}

test "three refusals to arm the chip are still a false alarm, and the fourth isn't" {
  var driver = sleeping_driver()
  Radio.hear("ring3")
  refusals = each(3, 4)
  Radio.arrange(blocking_rearms(List.filled(refusals, arriving("x"))))
  expected = if refusals == 3 {
    false_alarm_of(["ring3", "x", "x", "x"])
  } else {
    :stay_awake(:too_busy)
  }

  expect driver.handle_wake() == expected
}

test "a message that causes the fourth refusal is received, though it isn't given as the reason" {
  var driver = sleeping_driver()
  Radio.hear("ring3")
  Radio.arrange(blocking_rearms(["x", "y", "z", "ring1"].map(arriving)))
  expect driver.handle_wake() == :stay_awake(:too_busy)
  expect receive_all(edit driver) == ["ring3", "x", "y", "z", "ring1"]
}

test "an interrupt with nothing behind it changes nothing" {
  var driver = sleeping_driver()
  expect driver.handle_wake() == false_alarm_of([]) and Radio.mode == :asleep
  driver.resume()
  expect driver.handle_wake() == :stay_awake(:already_awake)
}

test "whichever command of a wake fails, calling again finishes it" {
  var driver = sleeping_driver()
  hear_all(["ring3", "ring2", "hello"])
  Radio.arrange(mishap_at_each(commands.to_stay_awake(unread: 3), each_failure()))
  expect driver.handle_wake() fails BusError {}
  expect driver.handle_wake() == second_ring
  expect receive_all(edit driver) == ["ring3", "ring2", "hello"]
}

test "so it does for a false alarm" {
  var driver = sleeping_driver()
  hear_all(["ring3", "noise"])
  Radio.arrange(mishap_at_each(commands.to_rearm(unread: 2), each_failure()))
  expect driver.handle_wake() fails BusError {}
  expect driver.handle_wake() == false_alarm_of(["ring3", "noise"]) and Radio.mode == :asleep
}

fn every_ten_seconds_from(first: u32) -> Keepalive {
  Keepalive.new(copy first.be_bytes()[..], 10s, 0)
}

fn numbers_sent() -> List<u32> { Radio.sent.map(sent => sent.frame.load_be32(0)) }

test "keepalives keep their numbers and their pace across handovers" {
  var driver = sleeping_driver()
  driver.resume()
  _ = driver.start_keepalives(every_ten_seconds_from(0xffff_fffe))
  expect driver.keep_alive().wait == 10s
  Radio.advance(4s)
  expect driver.keep_alive().wait == 6s and driver.suspend() == :asleep([])

  Radio.advance(10s)
  Radio.hear("ring3")
  expect driver.handle_wake() is :false_alarm(_) and driver.keep_alive().wait is none
  Radio.advance(9s)
  Radio.hear("ring2")
  expect driver.handle_wake() == second_ring and driver.keep_alive().wait == 7s
  Radio.advance(7s)
  expect driver.keep_alive().wait == 10s

  expect numbers_sent() == [0xffff_fffe, 0xffff_ffff, 0, 1]
  expect Radio.sent.map(sent => (sent.at, sent.is_from_chip))
    == [(0s, false), (10s, true), (20s, true), (30s, false)]
}

test "a keepalive that the chip sends in the middle of a handover is counted" {
  var driver = Driver.attach()
  id = driver.start_keepalives(every_ten_seconds_from(5))
  expect driver.suspend() == :asleep([])
  Radio.arrange(mishap_at(:resume, commands.to_take_over, :time_passes(1s)))
  driver.resume()
  expect driver.stop_keepalives(id) == 6 and numbers_sent() == [5]
}

test "a send that fails is repeated only if it didn't go out" {
  var driver = Driver.attach()
  _ = driver.start_keepalives(every_ten_seconds_from(5))
  Radio.arrange(mishap_at(:send, commands.to_keep_alive(due: 1), each_failure()))
  expect driver.keep_alive() fails BusError {}
  expect driver.keep_alive().wait == 10s and numbers_sent() == [5]
}

test "stopped keepalives stay stopped in the next sleep, and new ones have their own numbers" {
  var driver = Driver.attach()
  id = driver.start_keepalives(every_ten_seconds_from(5))
  expect driver.suspend() == :asleep([])
  Radio.advance(15s)
  expect driver.stop_keepalives(id) fails Asleep {}
  expect driver.start_keepalives(every_ten_seconds_from(9)) fails Asleep {}

  driver.resume()
  expect driver.stop_keepalives(id) == 7 and driver.stop_keepalives(id) is none
  expect driver.keep_alive().wait is none and driver.suspend() == :asleep([])
  Radio.advance(1h)
  driver.resume()
  _ = driver.start_keepalives(every_ten_seconds_from(100))
  expect driver.keep_alive().wait == 10s and numbers_sent() == [5, 6, 100]
}

test "a connection that starts just after a keepalive went out begins at its own first number" {
  var driver = Driver.attach()
  id = driver.start_keepalives(every_ten_seconds_from(5))
  expect driver.keep_alive().wait == 10s and driver.stop_keepalives(id) == 6
  _ = driver.start_keepalives(every_ten_seconds_from(100))
  expect driver.keep_alive().wait == 10s and numbers_sent() == [5, 100]
}

test "a stop that fails can be made again, and still returns the next number" {
  var driver = Driver.attach()
  id = driver.start_keepalives(every_ten_seconds_from(5))
  expect driver.keep_alive().wait == 10s
  Radio.arrange([each_failure()])
  expect driver.stop_keepalives(id) fails BusError {}
  expect driver.stop_keepalives(id) == 6
}

test "a keepalive's checksum follows its number, whichever side sends it" {
  var driver = Driver.attach()
  _ = driver.start_keepalives(Keepalive.new([0, 0, 0, 5, 0xff, 0xfa], 10s, 0, checksum_at: 4))
  expect driver.keep_alive().wait == 10s and driver.suspend() == :asleep([])
  Radio.advance(10s)
  driver.resume()
  Radio.advance(10s)
  expect driver.keep_alive().wait == 10s
  expect Radio.sent.map(sent => sent.frame.load_be16(4)) == [0xfffa, 0xfff9, 0xfff8]
}
