// When `suspend` sleeps, and when it refuses.

import wakeful { Driver, Pattern, PatternId, SuspendOutcome, Watch }
import wakeful/radio { BusError, Radio }
import wakeful/simulator { Mishap, SimulatedRadio }
import ./commands { blocking_suspends, each_failure, mishap_after, mishap_at_each }
import ./helpers {
  adverts, arriving, asleep_listening_for, asleep_with, hear_all, listening_for, receive_all, watch,
}
import ./three_servers { heard_by, keepalive_a }

with Radio = SimulatedRadio.new()

test "a packet that was lost while the computer was awake is reported, once" {
  var driver = listening_for(["call"])
  hear_all(adverts(32) + ["call 1"])
  expect receive_all(edit driver) == adverts(32)
  expect driver.suspend() == :packets_lost
  expect driver.suspend() == :asleep([])
  driver.resume()
  expect driver.suspend() == :asleep([])
}

test "so is one that was lost during a wake for silence" {
  var driver = listening_for(["call"])
  a = driver.start_keepalives(keepalive_a(), watch("ack", 1))
  expect driver.suspend() == :asleep([])
  Radio.advance(30s)
  hear_all(adverts(32) + ["call 2"])
  expect driver.handle_wake() == :stay_awake(:silent(a))
  expect driver.suspend() == :silent(a) and driver.stop_keepalives(a) == 2
  expect driver.suspend() == :packets_lost
  expect driver.suspend() == asleep_with(adverts(32))
}

test "so is one that was lost during a wake for a message" {
  var driver = asleep_listening_for(["call"])
  hear_all(["call 1"] + adverts(32) + ["call 2"])
  expect driver.handle_wake() == :stay_awake(:message(PatternId(0)))
  expect driver.suspend() == :packets_waiting
  expect driver.receive() == "call 1".bytes
  expect driver.suspend() == :packets_lost
  expect receive_all(edit driver) == adverts(32)
  expect driver.suspend() == :asleep([])
}

test "a loss that a wake has reported isn't reported again"
    with Radio = SimulatedRadio.new(slot_count: 1) {
  var driver = asleep_listening_for(["call", "chat"])
  hear_all(["calt"] + adverts(33))
  expect driver.handle_wake() == :stay_awake(:packets_lost)
  expect driver.suspend() == asleep_with(["calt"] + adverts(32))
}

test "a refusal for a loss tells of them all, even of one that's lost as it ends"
    with Radio = SimulatedRadio.new(queue_size: 0) {
  var driver = listening_for(["call"])
  Radio.arrange(List.filled(20, arriving("advert")))
  expect driver.suspend() == :packets_lost
  Radio.arrange([])
  expect driver.suspend() == :asleep([])
}

test "so does a wake for lost packets"
    with Radio = SimulatedRadio.new(slot_count: 1, queue_size: 0) {
  var driver = asleep_listening_for(["call", "chat"])
  hear_all(["calt", "advert"])
  Radio.arrange(List.filled(20, arriving("advert")))
  expect driver.handle_wake() == :stay_awake(:packets_lost)
  Radio.arrange([])
  expect receive_all(edit driver) == ["calt"] and driver.suspend() == :asleep([])
}

test "a loss from before attaching isn't reported" {
  hear_all(adverts(33))
  var driver = asleep_listening_for(["call"])
}

test "a steady stream of strays doesn't keep the computer awake" {
  var driver = listening_for(["call"])
  _ = driver.start_keepalives(keepalive_a())
  hear_all(["advert 1", "advert 2"])
  n = each(1..=10)
  Radio.arrange(List.filled_by(200, i => if (i + 1) % n == 0 {
    arriving("advert")
  } else {
    :nothing
  }))

  :asleep(strays) = driver.suspend() else panic("it should sleep at the first try")
  expect strays.map(packet => packet.utf8_lossy())
    == ["advert 1", "advert 2"] + adverts(Radio.counters.arrivals.queued - 2)

  Radio.advance(30s)
  expect heard_by(0xaa, Radio.sent) == [(1, 0s), (2, 30s)] and not Radio.is_wake_line_raised()
  Radio.hear("call 1")
  expect driver.handle_wake() == :stay_awake(:message(PatternId(0)))
  expect driver.receive() == "call 1".bytes
}

test "a message that comes during the call is either waited for or wakes the computer" {
  var driver = listening_for(["call"])
  Radio.hear("advert")
  commands_to_sleep = commands.to_suspend(unread: 1).size
  commands_before = each(0..commands_to_sleep + 1)
  Radio.arrange(mishap_after(commands_before, arriving("call 1")))
  if commands_before < commands_to_sleep {
    expect driver.suspend() == :packets_waiting
    expect receive_all(edit driver) == ["advert", "call 1"]
  } else {
    expect driver.suspend() == asleep_with(["advert"])
    expect driver.handle_wake() == :stay_awake(:message(PatternId(0)))
  }
}

test "after a refusal, every packet is queued, and there's room for a whole queueful" {
  var driver = listening_for(["call"])
  hear_all(adverts(31) + ["call 1"])
  expect driver.suspend() == :packets_waiting
  hear_all(adverts(32))
  expect receive_all(edit driver) == adverts(31) + ["call 1"] + adverts(32)
}

test "so it is after a suspend that fails, once a packet has been received" {
  var driver = listening_for(["call"])
  hear_all(["advert 1", "advert 2"])
  driver.resume()
  Radio.arrange(mishap_at_each(commands.to_suspend(unread: 0), each_failure()))
  expect driver.suspend() fails BusError {}
  expect driver.receive() == "advert 1".bytes
  Radio.hear("advert 3")
  expect receive_all(edit driver) == ["advert 2", "advert 3"]
}

test "strays that match a slot get in the way of four tries at most"
    with Radio = SimulatedRadio.new(slot_count: 1) {
  var driver = listening_for(["call", "chat"])
  (last, expected) = each(
    ("advert", asleep_with(["calt", "calt", "calt"])),
    ("calt", SuspendOutcome.too_busy),
    ("call 1", SuspendOutcome.packets_waiting),
  )

  Radio.arrange(blocking_suspends(["calt", "calt", "calt", last].map(arriving)))
  expect driver.suspend() == expected
  expect driver.is_asleep or receive_all(edit driver) == ["calt", "calt", "calt", last]
}
