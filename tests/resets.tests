// A reset is a fresh simulated radio that takes the old one's place, between two calls.

import wakeful { ChipReset, ConnectionId, Driver, Keepalive, Pattern, PatternId }
import wakeful/radio { BusError, Radio }
import wakeful/simulator { SimulatedRadio }
import ./commands { mishap_at }
import ./helpers { adverts, asleep_listening_for, hear_all, listening_for }

with Radio = SimulatedRadio.new()

fn expect_wake_for(edit driver: Driver, calls: [Text]) {
  hear_all(calls)
  expect driver.handle_wake() == :stay_awake(:message(PatternId(0)))
}

test "no keepalive is repeated after a reset" {
  var driver = Driver.attach()
  id = driver.start_keepalives(Keepalive.new([0, 0, 0, 1], 30s, 0))
  for wait in [0s, 30s, 30s] {
    Radio.advance(wait)
    expect driver.keep_alive().wait == 30s
  }

  expect Radio.sent.map(sent => sent.frame.load_be32(0)) == [1, 2, 3]
  with Radio = SimulatedRadio.new() {
    expect driver.keep_alive() fails ChipReset {}
    expect driver.suspend() fails ChipReset {}
    expect driver.register(Pattern.exact(0, "call")) fails ChipReset {}
    expect driver.stop_keepalives(id) fails ChipReset {}
    expect Radio.sent.is_empty() and Radio.command_count == 1
  }
}

test "suspend reports a reset, and doesn't wait for packets that will never come" {
  var driver = asleep_listening_for(["call"])
  expect_wake_for(edit driver, ["call 1"])
  expect driver.receive() == "call 1".bytes
  with Radio = SimulatedRadio.new() { expect driver.suspend() fails ChipReset {} }
}

test "the packets that were read before a reset are received before the error" {
  var driver = asleep_listening_for(["call"])
  expect_wake_for(edit driver, ["call 1", "call 2"])
  with Radio = SimulatedRadio.new() {
    expect driver.suspend() fails ChipReset {}
    expect driver.receive() == "call 1".bytes
    expect driver.receive() == "call 2".bytes
    expect driver.receive() fails ChipReset {}
  }
}

test "the error for a reset outlasts the counts catching up, and a new driver works as ever" {
  var driver = Driver.attach()
  hear_all(["a", "b"])
  expect driver.receive() == "a".bytes and driver.receive() == "b".bytes
  with Radio = SimulatedRadio.new() {
    expect driver.receive() fails ChipReset {}
    hear_all(["c", "d", "e"])
    before = Radio.command_count
    expect driver.receive() fails ChipReset {}
    expect Radio.command_count == before

    var successor = asleep_listening_for(["call"])
    expect_wake_for(edit successor, ["call 3"])
    expect successor.receive() == "call 3".bytes and successor.receive() is none
  }
}

test "the count of filtered packets shows a reset, and no call then says that it's asleep" {
  var driver = asleep_listening_for(["call"])
  Radio.hear("advert")
  driver.resume()
  expect driver.suspend() == :asleep([])
  with Radio = SimulatedRadio.new() {
    expect driver.handle_wake() fails ChipReset {}
    expect driver.stop_keepalives(ConnectionId(0)) fails ChipReset {}
    expect driver.keep_alive() fails ChipReset {}
    expect not driver.is_asleep and driver.counters.filtered == 1
  }
}

test "the count of the chip's own keepalives shows a reset" {
  var driver = Driver.attach()
  _ = driver.start_keepalives(Keepalive.new([0, 0, 0, 1], 30s, 0))
  expect driver.suspend() == :asleep([])
  Radio.advance(1s)
  expect driver.handle_wake() == :false_alarm([]) and driver.counters.keepalives_by_chip == 1
  with Radio = SimulatedRadio.new() { expect driver.resume() fails ChipReset {} }
}

test "a reset that leaves no count lower isn't noticed" {
  var driver = listening_for(["call"])
  with Radio = SimulatedRadio.new() {
    expect driver.suspend() == :asleep([])
    expect_wake_for(edit driver, ["call 1"])
  }
}

test "a packet that was read while the driver slept is received after a reset" {
  var driver = asleep_listening_for(["call"])
  hear_all(["call 1", "call 2"])
  Radio.arrange(mishap_at(:read, commands.to_stay_awake(unread: 2), :command_lost))
  expect driver.handle_wake() fails BusError {}
  expect driver.is_asleep
  with Radio = SimulatedRadio.new() {
    expect driver.handle_wake() fails ChipReset {}
    expect driver.receive() == "call 1".bytes
    expect driver.receive() fails ChipReset {}
  }
}

test "a receive that finds the reset itself still returns the packets that were read" {
  var driver = Driver.attach()
  hear_all(["a", "b"])
  Radio.arrange(mishap_at(:release, commands.to_receive(unread: 2), :command_lost))
  expect driver.receive() fails BusError {}
  with Radio = SimulatedRadio.new() {
    expect driver.receive() == "a".bytes and driver.receive() == "b".bytes
    expect driver.receive() fails ChipReset {}
    expect Radio.command_count == 1
  }
}

test "suspend reports a reset and not an earlier loss, and what was read is still received" {
  var driver = listening_for(["call"])
  hear_all(adverts(33))
  expect driver.receive() == "advert".bytes
  with Radio = SimulatedRadio.new() {
    expect driver.suspend() fails ChipReset {}
    for _ in 0..31 { expect driver.receive() == "advert".bytes }
    expect driver.receive() fails ChipReset {}
  }
}

expect "{ChipReset {}}" == "the chip was reset, so a new driver has to be attached"
