// When `suspend` sleeps, and when it refuses for a message or a flood.

import wakeful { Driver, Pattern, PatternId, SuspendOutcome }
import wakeful/radio { Radio }
import wakeful/simulator { SimulatedRadio }
import ./commands { blocking_suspends, mishap_after, mishap_at_each }
import ./helpers { adverts, arriving, asleep_with, hear_all, listening_for, receive_all }
import ./three_servers { heard_by, keepalive_a }
import ./two_rings { small_radio }

with Radio = SimulatedRadio.new()

test "a steady stream of strays doesn't keep the computer awake" {
  var driver = listening_for(["call"])
  _ = driver.start_keepalives(keepalive_a())
  hear_all(["advert 1", "advert 2"])
  n = each(1..=10)
  Radio.arrange(List.filled_by(200, i => if (i + 1) % n == 0 {
    arriving("advert")
  } else {
    :nothing
  }))

  :asleep(strays) = driver.suspend() else panic("it should sleep at the first try")
  expect strays.map(packet => packet.utf8_lossy())
    == ["advert 1", "advert 2"] + adverts(Radio.counters.arrivals.queued - 2)

  Radio.advance(30s)
  expect heard_by(0xaa, Radio.sent) == [(1, 0s), (2, 30s)] and not Radio.is_wake_line_raised()
  Radio.hear("call 1")
  expect driver.handle_wake() == :stay_awake(:message(PatternId(0)))
  expect driver.receive() == "call 1".bytes
}

test "a message that comes during the call is either waited for or wakes the computer" {
  var driver = listening_for(["call"])
  Radio.hear("advert")
  commands_to_sleep = commands.to_suspend(unread: 1).size
  commands_before = each(0..commands_to_sleep + 1)
  Radio.arrange(mishap_after(commands_before, arriving("call 1")))
  if commands_before < commands_to_sleep {
    expect driver.suspend() == :packets_waiting
    expect receive_all(edit driver) == ["advert", "call 1"]
  } else {
    expect driver.suspend() == asleep_with(["advert"])
    expect driver.handle_wake() == :stay_awake(:message(PatternId(0)))
  }
}

test "after a refusal, every packet is queued, and there's room for a whole queueful" {
  var driver = listening_for(["call"])
  hear_all(adverts(31) + ["call 1"])
  expect driver.suspend() == :packets_waiting
  hear_all(adverts(32))
  expect receive_all(edit driver) == adverts(31) + ["call 1"] + adverts(32)
}

test "strays that match a slot get in the way of four tries at most"
    with Radio = SimulatedRadio.new(slot_count: 1) {
  var driver = listening_for(["call", "chat"])
  (last, expected) = each(
    ("advert", asleep_with(["calt", "calt", "calt"])),
    ("calt", SuspendOutcome.too_busy),
    ("call 1", SuspendOutcome.packets_waiting),
  )

  Radio.arrange(blocking_suspends(["calt", "calt", "calt", last].map(arriving)))
  expect driver.suspend() == expected
  expect driver.is_asleep or receive_all(edit driver) == ["calt", "calt", "calt", last]
}

test "suspend won't sleep on a message that hasn't been received, whenever that came"
    with Radio = small_radio() {
  var driver = Driver.attach()
  _ = driver.register(Pattern.exact(0, "late"))
  Radio.arrange(mishap_at_each(commands.to_suspend(unread: 0), arriving("late")))
  expect driver.suspend() == :packets_waiting and not driver.is_asleep
  driver.resume()
  expect driver.suspend() == :packets_waiting
  expect receive_all(edit driver) == ["late"]
  expect driver.suspend() == :asleep([])
}

test "a packet is judged by the patterns at the time of the suspend, and not when it came" {
  var driver = listening_for(["call"])
  Radio.hear("chat 1")
  chat = driver.register(Pattern.exact(0, "chat"))
  expect driver.suspend() == :packets_waiting
  expect driver.unregister(chat)
  expect driver.suspend() == asleep_with(["chat 1"])
}

test "after a refusal, the inbox keeps what was read, and keepalives are left to the caller" {
  var driver = listening_for(["call"])
  _ = driver.start_keepalives(keepalive_a())
  hear_all(["advert", "call 1"])
  expect driver.suspend() == :packets_waiting and driver.inbox.size == 2
  Radio.hear("advert")
  expect driver.inbox.size == 2

  Radio.advance(40s)
  expect Radio.sent.is_empty()
  expect driver.keep_alive().wait == 30s
  expect Radio.sent.map(sent => sent.frame) == [[0xaa, 0, 0, 0, 1]]
  expect receive_all(edit driver) == ["advert", "call 1", "advert"]
}
