// When `suspend` sleeps, and when it refuses.

import wakeful { Driver, Pattern, PatternId, Watch }
import wakeful/radio { Radio }
import wakeful/simulator { Mishap, SimulatedRadio }
import ./three_servers { heard_by, keepalive_a }

with Radio = SimulatedRadio.new()

fn waiting_for_a_call() -> Driver {
  var driver = Driver.attach()
  _ = driver.register(Pattern.exact(0, "call"))
  driver
}

fn adverts(count: Size) -> List<Text> { List.filled(count, "advert") }

fn arriving(packet: Str) -> Mishap { :packet_arrives(copy packet.bytes) }

fn hear_all(packets: [Text]) {
  for packet in packets { Radio.hear(packet) }
}

fn receive_all(edit driver: Driver) -> List<Text> {
  var packets = List<Text>()
  while driver.receive() is some(packet) { packets.push(packet.utf8_lossy()) }
  packets
}

test "a packet that was lost while the computer was awake is reported, once" {
  var driver = waiting_for_a_call()
  hear_all(adverts(32) + ["call 1"])
  expect receive_all(edit driver) == adverts(32)
  expect driver.suspend() == :packets_lost
  expect driver.suspend() == :asleep
  driver.resume()
  expect driver.suspend() == :asleep
}

test "so is one that was lost during a wake for silence" {
  var driver = waiting_for_a_call()
  a = driver.start_keepalives(keepalive_a(), Watch.new(Pattern.exact(0, "ack"), 1))
  expect driver.suspend() == :asleep
  Radio.advance(30s)
  hear_all(adverts(32) + ["call 2"])
  expect driver.handle_wake() == :stay_awake(:silent(a))
  expect receive_all(edit driver) == adverts(32)
  expect driver.suspend() == :silent(a) and driver.stop_keepalives(a) == 2
  expect driver.suspend() == :packets_lost
  expect driver.suspend() == :asleep
}

test "so is one that was lost during a wake for a message" {
  var driver = waiting_for_a_call()
  expect driver.suspend() == :asleep
  hear_all(["call 1"] + adverts(32) + ["call 2"])
  expect driver.handle_wake() == :stay_awake(:message(PatternId(0)))
  expect driver.suspend() == :packets_waiting
  expect driver.receive() == "call 1".bytes
  expect receive_all(edit driver) == adverts(32)
  expect driver.suspend() == :packets_lost
  expect driver.suspend() == :asleep
}

test "a wake for lost packets tells of them all, even of one that's lost as it ends"
    with Radio = SimulatedRadio.new(slot_count: 1, queue_size: 0) {
  var driver = waiting_for_a_call()
  _ = driver.register(Pattern.exact(0, "chat"))
  expect driver.suspend() == :asleep
  hear_all(["calt", "advert"])
  Radio.arrange(List.filled(20, arriving("advert")))
  expect driver.handle_wake() == :stay_awake(:packets_lost)
  Radio.arrange([])
  expect receive_all(edit driver) == ["calt"] and driver.suspend() == :asleep
}

test "a loss from before attaching isn't reported" {
  hear_all(adverts(33))
  var driver = waiting_for_a_call()
  expect driver.suspend() == :asleep
}

test "a steady stream of strays doesn't keep the computer awake" {
  var driver = waiting_for_a_call()
  _ = driver.start_keepalives(keepalive_a())
  hear_all(["advert 1", "advert 2"])
  n = each(1..=10)
  Radio.arrange(List.filled_by(200, i => if (i + 1) % n == 0 {
    arriving("advert")
  } else {
    :nothing
  }))

  expect driver.suspend() == :asleep

  Radio.advance(30s)
  expect heard_by(0xaa, Radio.sent) == [(1, 0s), (2, 30s)] and not Radio.is_wake_line_raised()
  Radio.hear("call 1")
  expect driver.handle_wake() == :stay_awake(:message(PatternId(0)))
  expect driver.receive() == "call 1".bytes
}
