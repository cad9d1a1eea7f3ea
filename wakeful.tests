import ./simulator { Mishap, SimulatedRadio }

with Radio = SimulatedRadio.new(slot_count: 1, queue_size: 4)

// The two patterns share the only slot, which then admits "ring0" and "ring3" too.
fn sleeping_driver() -> Driver {
  var driver = Driver.attach()
  for tag in ["ring1", "ring2"] { _ = driver.register(Pattern.exact(0, tag)) }
  expect driver.suspend() == :asleep
  driver
}

fn hear_all(packets: [Str]) {
  for packet in packets { Radio.hear(packet) }
}

fn receive_all(edit driver: Driver) -> List<Text> {
  var packets = List<Text>()
  while driver.receive() is some(packet) { packets.push(packet.utf8_lossy()) }
  packets
}

fn arriving(packet: Str) -> Mishap { :packet_arrives(copy packet.bytes) }

test "the waking packet is delivered once, ahead of later ones" {
  var driver = sleeping_driver()
  hear_all(["noise", "ring2", "hello", "ring1"])
  expect driver.receive() is none and Radio.is_wake_line_raised()

  driver.resume()
  expect driver.counters.filtered == 1 and driver.counters.arrivals.waking == 1
  expect receive_all(edit driver) == ["ring2", "hello", "ring1"]

  expect driver.suspend() == :asleep
  driver.resume()
  expect receive_all(edit driver).is_empty()
}

test "it won't sleep on a packet that hasn't been received, whenever that came" {
  var driver = Driver.attach()
  Radio.arrange(List.filled(each(0..3), Mishap.nothing) + [arriving("late")])
  expect driver.suspend() == :packets_waiting and not driver.is_asleep
  driver.resume()
  expect driver.suspend() == :packets_waiting
  expect receive_all(edit driver) == ["late"]
  expect driver.suspend() == :asleep
}

test "the slots follow the patterns" {
  var driver = Driver.attach()
  first = driver.register(Pattern.exact(0, "a"))
  expect driver.suspend() == :asleep and "{Radio.slots}" == "[@0 61]"
  expect driver.register(Pattern.exact(0, "c")) fails Asleep {}

  driver.resume()
  _ = driver.register(Pattern.exact(0, "c"))
  expect driver.suspend() == :asleep and "{Radio.slots}" == "[@0 61/fd]"

  expect driver.unregister(first) and not driver.unregister(first)
  expect driver.suspend() == :asleep and "{Radio.slots}" == "[@0 63]"
}

test "a new sample makes a new plan" {
  var driver = sleeping_driver()
  expect driver.plan().false_alarms == 0
  driver.set_sample([copy "ring3".bytes])
  expect driver.plan().false_alarms == 1
}

test "a suspend that fails but was carried out doesn't leave the chip asleep" {
  var driver = Driver.attach()
  Radio.arrange([:nothing, :nothing, :reply_lost])
  expect driver.suspend() fails BusError {}
  expect Radio.mode == :asleep and not driver.is_asleep
  expect driver.receive() is none and Radio.mode == :awake
}

test "a new driver starts afresh on a chip that another left" {
  _ = sleeping_driver()
  hear_all(["ring1", "a", "b", "c", "d"])
  var driver = Driver.attach()
  Radio.hear("new")
  expect receive_all(edit driver) == ["new"]
}
