// When `handle_wake` goes back to sleep, and when it stays awake for a message or a flood.

import wakeful { Driver, Pattern, PatternId }
import wakeful/radio { Radio }
import wakeful/simulator { SimulatedRadio }
import ./commands { blocking_rearms, mishap_at, mishap_at_each }
import ./helpers { arriving, asleep_listening_for, false_alarm_of, hear_all, receive_all }
import ./two_rings { asleep_for_two_rings, second_ring, small_radio }

with Radio = small_radio()

test "a message wakes the computer, and says whose it is" {
  var driver = asleep_for_two_rings()
  hear_all(["ring2", "ring1"])
  expect driver.handle_wake() == second_ring
  expect not driver.is_asleep and Radio.mode == :awake
  expect receive_all(edit driver) == ["ring2", "ring1"]
}

test "a wake names the oldest pattern that matches the first message, by its id" {
  var driver = Driver.attach()
  ids = ["gone", "call", "ring1", "ring", "r"].map(tag => driver.register(Pattern.exact(0, tag)))
  expect driver.unregister(ids[0]) and driver.suspend() == :asleep([])
  hear_all(["ring2", "call"])
  expect driver.handle_wake() == :stay_awake(:message(ids[3]))
}

test "a wake leaves the whole queue free for the packets that follow" {
  var driver = asleep_for_two_rings()
  hear_all(["ring2", "a", "b", "c", "d"])
  expect driver.handle_wake() == second_ring
  hear_all(["e", "f", "g", "h"])
  expect receive_all(edit driver) == ["ring2", "a", "b", "c", "d", "e", "f", "g", "h"]
}

test "a false alarm is back asleep in three commands" {
  var driver = asleep_for_two_rings()
  hear_all(["noise", "ring3"])
  before = Radio.command_count
  expect driver.handle_wake() == false_alarm_of(["ring3"])
  expect Radio.command_count == before + 3 and Radio.mode == :asleep and driver.is_asleep
  expect driver.counters.filtered == 1

  Radio.hear("ring2")
  expect driver.handle_wake() == second_ring and receive_all(edit driver) == ["ring2"]
}

test "a message behind a false alarm isn't missed, however late it comes" {
  var driver = asleep_for_two_rings()
  hear_all(["ring3", "noise"])
  Radio.arrange(mishap_at_each(commands.to_rearm(unread: 2), arriving("ring2")))
  expect driver.handle_wake() == second_ring
  expect receive_all(edit driver) == ["ring3", "noise", "ring2"]
}

test "a stray that comes just before the chip is armed joins the false alarm" {
  var driver = asleep_for_two_rings()
  Radio.hear("ring3")
  Radio.arrange(mishap_at(:rearm, commands.to_rearm(unread: 1), arriving("noise")))
  expect driver.handle_wake() == false_alarm_of(["ring3", "noise"]) and Radio.mode == :asleep
}

test "a flood can't keep the handler from returning" {
  var driver = asleep_for_two_rings()
  Radio.hear("ring3")
  Radio.arrange(blocking_rearms(List.filled(100, arriving("x"))))
  expect driver.handle_wake() == :stay_awake(:too_busy) and Radio.mode == :awake
}

test "three refusals to arm the chip are still a false alarm, and the fourth isn't" {
  var driver = asleep_for_two_rings()
  Radio.hear("ring3")
  refusals = each(3, 4)
  Radio.arrange(blocking_rearms(List.filled(refusals, arriving("x"))))
  expected = if refusals == 3 {
    false_alarm_of(["ring3", "x", "x", "x"])
  } else {
    :stay_awake(:too_busy)
  }

  expect driver.handle_wake() == expected
}

test "a message that causes the fourth refusal is received, though it isn't given as the reason" {
  var driver = asleep_for_two_rings()
  Radio.hear("ring3")
  Radio.arrange(blocking_rearms(["x", "y", "z", "ring1"].map(arriving)))
  expect driver.handle_wake() == :stay_awake(:too_busy)
  expect receive_all(edit driver) == ["ring3", "x", "y", "z", "ring1"]
}

test "an interrupt with nothing behind it changes nothing" {
  var driver = asleep_for_two_rings()
  expect driver.handle_wake() == false_alarm_of([]) and Radio.mode == :asleep
  driver.resume()
  expect driver.handle_wake() == :stay_awake(:already_awake)
}

test "a pattern that's removed while asleep causes false alarms until the next suspend"
    with Radio = SimulatedRadio.new() {
  var driver = asleep_listening_for(["call"])
  expect driver.unregister(PatternId(0))
  for call in ["call 1", "call 2"] {
    Radio.hear(call)
    expect Radio.is_wake_line_raised() and driver.handle_wake() == false_alarm_of([call])
  }

  expect driver.suspend() == :asleep([])
  Radio.hear("call 3")
  expect not Radio.is_wake_line_raised()
}

fn chat(room: Int, user: Int) -> Text { "room={room}&type=chat-message&user={user}" }

test "a plan that leaves slots unused still wakes for a message, and only for its own strays"
    with Radio = SimulatedRadio.new(slot_count: 8) {
  var driver = Driver.attach(), sample = List.filled(100, copy chat(9, 7).bytes)
  var ids = List<PatternId>()
  for room in 1..=8 {
    ids.push(driver.register(Pattern.exact(0, chat(room, 7))))
    sample.grow_by(90, copy chat(room, 3).bytes)
  }

  driver.set_sample(sample)
  expect driver.suspend() == :asleep([]) and Radio.slots.size == 4
  Radio.hear(chat(1, 3))
  expect not Radio.is_wake_line_raised()
  Radio.hear(chat(9, 7))
  expect driver.handle_wake() == false_alarm_of([chat(9, 7)])
  Radio.hear(chat(8, 7))
  expect driver.handle_wake() == :stay_awake(:message(ids[7]))
  expect receive_all(edit driver) == [chat(8, 7)]

  driver.set_sample([])
  expect driver.suspend() == :asleep([]) and Radio.slots.size == 8
}
