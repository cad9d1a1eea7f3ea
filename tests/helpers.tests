// What the driver's tests share. Each acts on the simulated radio of the test that calls it.

import wakeful { Driver, Pattern, SuspendOutcome, Wake, Watch }
import wakeful/radio { Radio }
import wakeful/simulator { Mishap, SimulatedRadio }

// This only gives the radio's type. A test's own `with` is the one in force.
with Radio = SimulatedRadio.new()

// An awake driver with a pattern for each opening. Their ids count up from 0.
pub fn listening_for(openings: [Str]) -> Driver {
  var driver = Driver.attach()
  for opening in openings { _ = driver.register(Pattern.exact(0, opening)) }
  driver
}

pub fn asleep_listening_for(openings: [Str]) -> Driver {
  var driver = listening_for(openings)
  expect driver.suspend() == :asleep([])
  driver
}

pub fn hear_all(packets: [Text]) {
  for packet in packets { Radio.hear(packet) }
}

pub fn receive_all(edit driver: Driver) -> List<Text> {
  var packets = List<Text>()
  while driver.receive() is some(packet) { packets.push(packet.utf8_lossy()) }
  packets
}

pub fn adverts(count: Size) -> List<Text> { List.filled(count, "advert") }

pub fn arriving(packet: Str) -> Mishap { :packet_arrives(copy packet.bytes) }

pub fn watch(replies: Str, limit: Int) -> Watch { Watch.new(Pattern.exact(0, replies), limit) }

pub fn asleep_with(strays: [Text]) -> SuspendOutcome { :asleep(bytes_of(strays)) }

pub fn false_alarm_of(strays: [Text]) -> Wake { :false_alarm(bytes_of(strays)) }

fn bytes_of(packets: [Text]) -> List<List<u8>> { packets.map(packet => copy packet.bytes) }
