// Which calls tell the caller that the chip's queue has overflowed.

import wakeful { PatternId }
import wakeful/radio { Radio }
import wakeful/simulator { SimulatedRadio }
import ./commands { mishap_at_each }
import ./helpers {
  adverts, arriving, asleep_listening_for, asleep_with, false_alarm_of, hear_all, listening_for,
  receive_all, watch,
}
import ./three_servers { keepalive_a }
import ./two_rings { asleep_for_two_rings, small_radio }

with Radio = SimulatedRadio.new()

test "a packet that was lost while the computer was awake is reported, once" {
  var driver = listening_for(["call"])
  hear_all(adverts(32) + ["call 1"])
  expect receive_all(edit driver) == adverts(32)
  expect driver.suspend() == :packets_lost
  expect driver.suspend() == :asleep([])
  driver.resume()
  expect driver.suspend() == :asleep([])
}

test "a packet that was lost during a wake for silence is reported by suspend" {
  var driver = listening_for(["call"])
  a = driver.start_keepalives(keepalive_a(), watch("ack", 1))
  expect driver.suspend() == :asleep([])
  Radio.advance(30s)
  hear_all(adverts(32) + ["call 2"])
  expect driver.handle_wake() == :stay_awake(:silent(a))
  expect driver.suspend() == :silent(a) and driver.stop_keepalives(a) == 2
  expect driver.suspend() == :packets_lost
  expect driver.suspend() == asleep_with(adverts(32))
}

test "a packet that was lost during a wake for a message is reported by suspend" {
  var driver = asleep_listening_for(["call"])
  hear_all(["call 1"] + adverts(32) + ["call 2"])
  expect driver.handle_wake() == :stay_awake(:message(PatternId(0)))
  expect driver.suspend() == :packets_waiting
  expect driver.receive() == "call 1".bytes
  expect driver.suspend() == :packets_lost
  expect receive_all(edit driver) == adverts(32)
  expect driver.suspend() == :asleep([])
}

test "if a message may have overflowed the queue, the computer stays awake"
    with Radio = small_radio() {
  var driver = asleep_for_two_rings()
  hear_all(["ring3", "a", "b", "c", "d"])
  Radio.arrange(mishap_at_each(commands.to_rearm(unread: 5), arriving("ring2")))
  expect driver.handle_wake() == :stay_awake(:packets_lost)
  expect receive_all(edit driver) == ["ring3", "a", "b", "c", "d"]

  // That loss isn't held against the next sleep.
  expect driver.suspend() == :asleep([])
  Radio.hear("ring3")
  expect driver.handle_wake() == false_alarm_of(["ring3"])
}

test "a loss that a wake has reported isn't reported again"
    with Radio = SimulatedRadio.new(slot_count: 1) {
  var driver = asleep_listening_for(["call", "chat"])
  hear_all(["calt"] + adverts(33))
  expect driver.handle_wake() == :stay_awake(:packets_lost)
  expect driver.suspend() == asleep_with(["calt"] + adverts(32))
}

test "a refusal for a loss tells of them all, even of one that's lost as it ends"
    with Radio = SimulatedRadio.new(queue_size: 0) {
  var driver = listening_for(["call"])
  Radio.arrange(List.filled(20, arriving("advert")))
  expect driver.suspend() == :packets_lost
  Radio.arrange([])
  expect driver.suspend() == :asleep([])
}

test "a wake for a loss tells of them all, even of one that's lost as it ends"
    with Radio = SimulatedRadio.new(slot_count: 1, queue_size: 0) {
  var driver = asleep_listening_for(["call", "chat"])
  hear_all(["calt", "advert"])
  Radio.arrange(List.filled(20, arriving("advert")))
  expect driver.handle_wake() == :stay_awake(:packets_lost)
  Radio.arrange([])
  expect receive_all(edit driver) == ["calt"] and driver.suspend() == :asleep([])
}

test "a loss from before attaching isn't reported" {
  hear_all(adverts(33))
  var driver = asleep_listening_for(["call"])
}

test "a wake while the driver is awake doesn't tell of a loss, so suspend does" {
  var driver = listening_for(["call"])
  hear_all(adverts(33))
  expect driver.handle_wake() == :stay_awake(:already_awake)
  expect driver.suspend() == :packets_lost
  expect driver.suspend() == asleep_with(adverts(32))
}
