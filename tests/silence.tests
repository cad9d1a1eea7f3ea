// When a watched connection goes silent, and which calls say so.

import wakeful { ConnectionId, Driver, KeepaliveReport, PatternId }
import wakeful/radio { BusError, Radio }
import wakeful/simulator { SimulatedRadio }
import ./commands { blocking_rearms, each_failure, mishap_at, mishap_at_each }
import ./helpers { arriving, hear_all, listening_for, receive_all, watch }
import ./three_servers { heard_by, keepalive_a, keepalive_b, keepalive_c }

with Radio = SimulatedRadio.new()

test "a server that answers all night never wakes the computer" {
  var driver = listening_for(["call"])
  _ = driver.start_keepalives(keepalive_a(), watch("ack a", 1))
  expect driver.suspend() == :asleep([])
  for second in 1..8 * 60 * 60 {
    Radio.advance(1s)
    if second % 30 == 1 { Radio.hear("ack a") }
    expect not Radio.is_wake_line_raised()
  }

  expect heard_by(0xaa, Radio.sent) == List.filled_by(960, i => (u32(i + 1), 30s * i))
  expect Radio.counters.filtered == 960
}

test "silence wakes the computer at that moment, and the other connection carries on" {
  var driver = Driver.attach()
  a = driver.start_keepalives(keepalive_a(), watch("ack a", 2))
  _ = driver.start_keepalives(keepalive_b())
  expect driver.suspend() == :asleep([])
  Radio.advance(1s)
  Radio.hear("ack a")
  Radio.advance(88s)
  expect not Radio.is_wake_line_raised()
  Radio.advance(1s)
  expect Radio.is_wake_line_raised()

  Radio.advance(50s)
  expect heard_by(0xaa, Radio.sent) == [(1, 0s), (2, 30s), (3, 60s)]
  expect heard_by(0xbb, Radio.sent) == [(100, 0s), (101, 45s), (102, 90s), (103, 135s)]
  Radio.hear("ack a")
  expect driver.handle_wake() == :stay_awake(:silent(a))
  expect receive_all(edit driver) == ["ack a"]
  expect driver.suspend() == :silent(a) and not driver.is_asleep
  expect driver.stop_keepalives(a) == 4 and driver.suspend() == :asleep([])
}

test "a message and waiting packets come ahead of silence, which is then given oldest first" {
  var driver = listening_for(["call"])
  a = driver.start_keepalives(keepalive_a(), watch("ack", 1))
  c = driver.start_keepalives(keepalive_c(), watch("ack", 1))
  expect driver.suspend() == :asleep([])
  Radio.advance(31s)
  hear_all(["advert", "call 1"])
  expect driver.handle_wake() == :stay_awake(:message(PatternId(0)))
  expect driver.suspend() == :packets_waiting
  expect receive_all(edit driver) == ["advert", "call 1"]
  expect driver.keep_alive() == KeepaliveReport { silent: [a, c] }
  expect driver.suspend() == :silent(a)
  expect driver.stop_keepalives(a) == 2 and driver.suspend() == :silent(c)
}

test "handovers don't restart the count, and a reply that's lost still answers"
    with Radio = SimulatedRadio.new(queue_size: 0) {
  var driver = Driver.attach()
  a = driver.start_keepalives(keepalive_a(), watch("ack a", 3))
  expect driver.keep_alive().wait == 30s and driver.suspend() == :asleep([])
  Radio.advance(40s)
  driver.resume()
  Radio.advance(20s)
  expect driver.keep_alive().wait == 30s
  expect heard_by(0xaa, Radio.sent) == [(1, 0s), (2, 30s), (3, 60s)]

  is_answered = each(false, true)
  Radio.advance(10s)
  if is_answered { Radio.hear("ack a") }
  Radio.advance(20s)
  if is_answered {
    expect driver.keep_alive() == KeepaliveReport { wait: 30s }
      and Radio.counters.arrivals.lost == 1
    expect heard_by(0xaa, Radio.sent[3..]) == [(4, 90s)]
  } else {
    expect driver.keep_alive() == KeepaliveReport { silent: [a] } and Radio.sent.size == 3
  }
}

test "silence during a false alarm isn't slept through"
    with Radio = SimulatedRadio.new(slot_count: 1) {
  var driver = listening_for(["call", "chat"])
  a = driver.start_keepalives(keepalive_a(), watch("ack a", 1))
  expect driver.suspend() == :asleep([])
  Radio.advance(29s)
  Radio.hear("chal")
  Radio.arrange(mishap_at_each(commands.to_rearm(unread: 1), :time_passes(2s)))
  expect driver.handle_wake() == :stay_awake(:silent(a))
  expect receive_all(edit driver) == ["chal"] and heard_by(0xaa, Radio.sent) == [(1, 0s)]
}

test "a reply wakes the computer if it matches a wake-up slot too" {
  var driver = listening_for(["call"])
  _ = driver.start_keepalives(keepalive_a(), watch("c", 1))
  expect driver.suspend() == :asleep([])
  Radio.advance(10s)
  Radio.hear("call 1")
  expect driver.handle_wake() == :stay_awake(:message(PatternId(0)))
  Radio.advance(20s)
  expect driver.keep_alive() == KeepaliveReport { wait: 30s }
  expect heard_by(0xaa, Radio.sent) == [(1, 0s), (2, 30s)]
}

test "one packet answers every connection that it matches, and no other" {
  var driver = Driver.attach()
  for replies in ["ack", "ack a"] {
    _ = driver.start_keepalives(keepalive_a(), watch(replies, 1))
  }

  c = driver.start_keepalives(keepalive_c(), watch("ack c", 1))
  expect driver.keep_alive().wait == 30s
  Radio.hear("ack a")
  Radio.advance(30s)
  expect driver.keep_alive() == KeepaliveReport { wait: 30s, silent: [c] }
}

test "a reply counts until the very moment that the next keepalive is sent" {
  var driver = Driver.attach()
  _ = driver.start_keepalives(keepalive_a(), watch("ack", 1))
  expect driver.keep_alive().wait == 30s
  Radio.advance(1h)
  Radio.arrange(mishap_at(:send, commands.to_keep_alive(due: 1), arriving("ack")))
  expect driver.keep_alive() == KeepaliveReport { wait: 30s } and Radio.sent.size == 2
}

test "a send that fails only counts as unanswered if it went out" {
  var driver = Driver.attach()
  a = driver.start_keepalives(keepalive_a(), watch("ack", 1))
  for report in [KeepaliveReport { wait: 30s }, KeepaliveReport { silent: [a] }] {
    Radio.arrange(mishap_at(:send, commands.to_keep_alive(due: 1), each_failure()))
    expect driver.keep_alive() fails BusError {}
    expect driver.keep_alive() == report and Radio.sent.size == 1
    Radio.advance(30s)
  }
}

// Returns a connection that has gone silent, and has woken the chip.
fn sleep_until_silent(edit driver: Driver) -> ConnectionId {
  id = driver.start_keepalives(keepalive_a(), watch("ack", 1))
  expect driver.suspend() == :asleep([])
  Radio.advance(30s)
  id
}

test "a message that's still on the chip is reported ahead of silence, and a stray isn't" {
  var driver = listening_for(["call"])
  a = sleep_until_silent(edit driver)
  expect driver.keep_alive() == KeepaliveReport {}
  Radio.hear("advert")
  expect driver.suspend() == :silent(a)
  Radio.hear("call 1")
  expect driver.suspend() == :packets_waiting
  expect receive_all(edit driver) == ["advert", "call 1"] and driver.suspend() == :silent(a)
}

test "silence comes ahead of lost packets, and of being awake already"
    with Radio = SimulatedRadio.new(queue_size: 0) {
  var driver = Driver.attach()
  a = sleep_until_silent(edit driver)
  Radio.hear("advert")
  for _ in 0..2 { expect driver.handle_wake() == :stay_awake(:silent(a)) }
  expect driver.suspend() == :silent(a)
}

test "silence comes ahead of a flood, even if it's what stops the last try to arm the chip"
    with Radio = SimulatedRadio.new(slot_count: 1) {
  var driver = listening_for(["call", "chat"])
  a = driver.start_keepalives(keepalive_a(), watch("ack", 1))
  expect driver.suspend() == :asleep([])
  Radio.hear("chal")
  Radio.arrange(blocking_rearms([arriving("x"), arriving("y"), arriving("z"), :time_passes(30s)]))
  expect driver.handle_wake() == :stay_awake(:silent(a)) and Radio.rearm.calls.size == 4
}

test "whichever command of a wake for silence fails, calling again names it" {
  var driver = Driver.attach()
  a = sleep_until_silent(edit driver)
  Radio.arrange(mishap_at_each(commands.to_stay_awake(unread: 0), each_failure()))
  expect driver.handle_wake() fails BusError {}
  expect driver.handle_wake() == :stay_awake(:silent(a))
}

test "the oldest silent connection was started first, whatever its place and whenever it went silent" {
  var driver = Driver.attach()
  a = driver.start_keepalives(keepalive_a())
  b = driver.start_keepalives(keepalive_b(), watch("ack", 1))
  expect driver.stop_keepalives(a) == 1
  c = sleep_until_silent(edit driver)
  Radio.advance(15s)
  expect driver.handle_wake() == :stay_awake(:silent(b))
  expect driver.keep_alive().silent == [b, c] and driver.suspend() == :silent(b)
}

test "a connection inherits neither the watch nor the silence of the one before it" {
  var driver = Driver.attach()
  a = sleep_until_silent(edit driver)
  driver.resume()
  expect driver.stop_keepalives(a) == 2
  _ = driver.start_keepalives(keepalive_b())
  expect driver.suspend() == :asleep([])
  Radio.advance(1h)
  expect not Radio.is_wake_line_raised() and heard_by(0xbb, Radio.sent).size == 81
}

test "a new driver isn't kept awake by the silence of an earlier one's connection" {
  var first = Driver.attach()
  _ = sleep_until_silent(edit first)
  var driver = Driver.attach()
  expect driver.suspend() == :asleep([]) and driver.handle_wake() == :false_alarm([])
}

test "a second suspend names a connection that goes silent as the chip is taken back" {
  var driver = listening_for(["call"])
  a = driver.start_keepalives(keepalive_a(), watch("ack", 1))
  expect driver.suspend() == :asleep([])
  Radio.advance(29s)
  Radio.arrange(mishap_at(:resume, commands.to_take_over, :time_passes(1s)))
  expect driver.suspend() == :silent(a) and Radio.mode == :awake
  expect driver.stop_keepalives(a) == 2
}
