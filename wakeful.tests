// Attaching, registering patterns and receiving. Each other subject has a file in tests/.

import ./tests/helpers { hear_all, receive_all }
import ./tests/two_rings { asleep_for_two_rings, small_radio }

with Radio = small_radio()

test "a new driver starts afresh on a chip that another left" {
  _ = asleep_for_two_rings()
  hear_all(["ring1", "a", "b", "c", "d"])
  var driver = Driver.attach()
  Radio.hear("new")
  expect receive_all(edit driver) == ["new"]
}

test "a new driver wakes a chip that another left asleep" {
  _ = asleep_for_two_rings()
  var driver = Driver.attach()
  Radio.hear("new")
  expect receive_all(edit driver) == ["new"]
}

test "the slots follow the patterns" {
  var driver = Driver.attach()
  first = driver.register(Pattern.exact(0, "a"))
  expect driver.suspend() == :asleep([]) and "{Radio.slots}" == "[@0 61]"
  expect driver.register(Pattern.exact(0, "c")) fails Asleep {}

  driver.resume()
  _ = driver.register(Pattern.exact(0, "c"))
  expect driver.suspend() == :asleep([]) and "{Radio.slots}" == "[@0 61/fd]"

  expect driver.unregister(first) and not driver.unregister(first)
  expect driver.suspend() == :asleep([]) and "{Radio.slots}" == "[@0 63]"
}

test "a new sample makes a new plan" {
  var driver = asleep_for_two_rings()
  expect driver.plan().false_alarms == 0
  driver.set_sample([copy "ring3".bytes])
  expect driver.plan().false_alarms == 1
}

test "the waking packet is delivered once, ahead of later ones" {
  var driver = asleep_for_two_rings()
  hear_all(["noise", "ring2", "hello", "ring1"])
  expect driver.receive() is none and Radio.is_wake_line_raised()

  driver.resume()
  expect driver.counters.filtered == 1 and driver.counters.arrivals.waking == 1
  expect receive_all(edit driver) == ["ring2", "hello", "ring1"]

  expect driver.suspend() == :asleep([])
  driver.resume()
  expect receive_all(edit driver).is_empty()
}

test "a computer that stays awake receives any number of queuefuls" {
  var driver = Driver.attach()
  for _ in 0..3 {
    hear_all(["a", "b", "c", "d"])
    expect receive_all(edit driver) == ["a", "b", "c", "d"]
  }
}

test "a packet that has already been read is received without a command" {
  var driver = Driver.attach()
  hear_all(["a", "b"])
  expect driver.receive() == "a".bytes
  before = Radio.command_count
  expect driver.receive() == "b".bytes and Radio.command_count == before
}
