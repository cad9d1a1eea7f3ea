// Starting, sending and stopping keepalives.

import wakeful { Asleep, ChipReset, Driver, Keepalive, TooManyConnections }
import wakeful/radio { BusError, Radio }
import wakeful/simulator { SimulatedRadio }
import ./commands { each_failure, mishap_at, mishap_at_each }
import ./three_servers { heard_by, keepalive_a, keepalive_b, keepalive_c }
import ./two_rings { asleep_for_two_rings, second_ring, small_radio }

with Radio = SimulatedRadio.new()

fn every_ten_seconds_from(first: u32) -> Keepalive {
  Keepalive.new(copy first.be_bytes()[..], 10s, 0)
}

fn numbers_sent() -> List<u32> { Radio.sent.map(sent => sent.frame.load_be32(0)) }

test "keepalives keep their numbers and their pace across handovers" with Radio = small_radio() {
  var driver = asleep_for_two_rings()
  driver.resume()
  _ = driver.start_keepalives(every_ten_seconds_from(0xffff_fffe))
  expect driver.keep_alive().wait == 10s
  Radio.advance(4s)
  expect driver.keep_alive().wait == 6s and driver.suspend() == :asleep([])

  Radio.advance(10s)
  Radio.hear("ring3")
  expect driver.handle_wake() is :false_alarm(_) and driver.keep_alive().wait is none
  Radio.advance(9s)
  Radio.hear("ring2")
  expect driver.handle_wake() == second_ring and driver.keep_alive().wait == 7s
  Radio.advance(7s)
  expect driver.keep_alive().wait == 10s

  expect numbers_sent() == [0xffff_fffe, 0xffff_ffff, 0, 1]
  expect Radio.sent.map(sent => (sent.at, sent.is_from_chip))
    == [(0s, false), (10s, true), (20s, true), (30s, false)]
}

test "a keepalive that the chip sends in the middle of a handover is counted" {
  var driver = Driver.attach()
  id = driver.start_keepalives(every_ten_seconds_from(5))
  expect driver.suspend() == :asleep([])
  Radio.arrange(mishap_at(:resume, commands.to_take_over, :time_passes(1s)))
  driver.resume()
  expect driver.stop_keepalives(id) == 6 and numbers_sent() == [5]
}

test "a keepalive's checksum follows its number, whichever side sends it" {
  var driver = Driver.attach()
  _ = driver.start_keepalives(Keepalive.new([0, 0, 0, 5, 0xff, 0xfa], 10s, 0, checksum_at: 4))
  expect driver.keep_alive().wait == 10s and driver.suspend() == :asleep([])
  Radio.advance(10s)
  driver.resume()
  Radio.advance(10s)
  expect driver.keep_alive().wait == 10s
  expect Radio.sent.map(sent => sent.frame.load_be16(4)) == [0xfffa, 0xfff9, 0xfff8]
}

test "stopped keepalives stay stopped in the next sleep, and new ones have their own numbers" {
  var driver = Driver.attach()
  id = driver.start_keepalives(every_ten_seconds_from(5))
  expect driver.suspend() == :asleep([])
  Radio.advance(15s)
  expect driver.stop_keepalives(id) fails Asleep {}
  expect driver.start_keepalives(every_ten_seconds_from(9)) fails Asleep {}

  driver.resume()
  expect driver.stop_keepalives(id) == 7 and driver.stop_keepalives(id) is none
  expect driver.keep_alive().wait is none and driver.suspend() == :asleep([])
  Radio.advance(1h)
  driver.resume()
  _ = driver.start_keepalives(every_ten_seconds_from(100))
  expect driver.keep_alive().wait == 10s and numbers_sent() == [5, 6, 100]
}

test "a connection that starts just after a keepalive went out begins at its own first number" {
  var driver = Driver.attach()
  id = driver.start_keepalives(every_ten_seconds_from(5))
  expect driver.keep_alive().wait == 10s and driver.stop_keepalives(id) == 6
  _ = driver.start_keepalives(every_ten_seconds_from(100))
  expect driver.keep_alive().wait == 10s and numbers_sent() == [5, 100]
}

test "each connection keeps its own numbers and its own pace across handovers" {
  var driver = Driver.attach()
  a = driver.start_keepalives(keepalive_a())
  b = driver.start_keepalives(keepalive_b())
  expect driver.suspend() == :asleep([])
  Radio.advance(100s)
  expect heard_by(0xaa, Radio.sent) == [(1, 0s), (2, 30s), (3, 60s), (4, 90s)]
  expect heard_by(0xbb, Radio.sent) == [(100, 0s), (101, 45s), (102, 90s)]

  driver.resume()
  expect driver.keep_alive().wait == 20s and Radio.sent.size == 7
  Radio.advance(20s)
  expect driver.keep_alive().wait == 15s and Radio.sent.size == 8
  expect heard_by(0xaa, Radio.sent).last() == (5, 120s)

  expect driver.suspend() == :asleep([])
  Radio.advance(20s)
  driver.resume()
  expect driver.stop_keepalives(a) == 6 and driver.stop_keepalives(b) == 104
  expect driver.stop_keepalives(a) is none
}

test "stopping a connection frees its place for one with a new id and its own numbers"
    with Radio = SimulatedRadio.new(connection_count: 2) {
  var driver = Driver.attach()
  a = driver.start_keepalives(keepalive_a())
  b = driver.start_keepalives(keepalive_b())
  expect driver.start_keepalives(keepalive_c()) fails TooManyConnections {}
  expect driver.suspend() == :asleep([])
  Radio.advance(70s)
  driver.resume()
  expect driver.stop_keepalives(a) == 4

  c = driver.start_keepalives(keepalive_c())
  expect c != a and c != b and driver.stop_keepalives(a) is none
  before = Radio.sent.size
  expect driver.keep_alive().wait == 20s and Radio.sent.size == before + 1
  expect driver.suspend() == :asleep([])
  Radio.advance(55s)
  expect Radio.sent.size == before + 3
  expect heard_by(0xbb, Radio.sent[before..]) == [(102, 90s)]
  expect heard_by(0xcc, Radio.sent) == [(7, 70s), (8, 100s)]
  driver.resume()
}

test "the simulated chip holds four, and being full is the last reason to refuse another" {
  var driver = Driver.attach()
  for _ in 0..4 { _ = driver.start_keepalives(keepalive_a()) }
  expect driver.start_keepalives(keepalive_b()) fails TooManyConnections {}
  expect driver.keep_alive().wait == 30s and heard_by(0xaa, Radio.sent).size == 4

  Radio.arrange([:command_lost])
  expect driver.start_keepalives(keepalive_b()) fails BusError {}
  expect driver.suspend() == :asleep([])
  expect driver.start_keepalives(keepalive_b()) fails Asleep {}
  driver.resume()
  with Radio = SimulatedRadio.new() {
    expect driver.start_keepalives(keepalive_b()) fails ChipReset {}
  }
}

test "a start that fails takes no place, and sends nothing"
    with Radio = SimulatedRadio.new(connection_count: 1) {
  var driver = Driver.attach()
  Radio.arrange(mishap_at_each(commands.to_start_keepalives, each_failure()))
  expect driver.start_keepalives(keepalive_a()) fails BusError {}
  expect driver.keep_alive().wait is none and driver.suspend() == :asleep([])
  Radio.advance(1h)
  driver.resume()
  _ = driver.start_keepalives(keepalive_b())
  expect driver.keep_alive().wait == 45s and Radio.sent.size == 1
}

test "a stop that fails can be made again, and still returns the next number" {
  var driver = Driver.attach()
  id = driver.start_keepalives(every_ten_seconds_from(5))
  expect driver.keep_alive().wait == 10s
  Radio.arrange([each_failure()])
  expect driver.stop_keepalives(id) fails BusError {}
  expect driver.stop_keepalives(id) == 6
}

test "a send that fails is repeated only if it didn't go out" {
  var driver = Driver.attach()
  _ = driver.start_keepalives(every_ten_seconds_from(5))
  Radio.arrange(mishap_at(:send, commands.to_keep_alive(due: 1), each_failure()))
  expect driver.keep_alive() fails BusError {}
  expect driver.keep_alive().wait == 10s and numbers_sent() == [5]
}

test "whichever command of a keep_alive fails, calling again sends each keepalive once" {
  var driver = Driver.attach()
  for template in [keepalive_a(), keepalive_b()] { _ = driver.start_keepalives(template) }
  Radio.arrange(mishap_at_each(commands.to_keep_alive(due: 2), each_failure()))
  expect driver.keep_alive() fails BusError {}
  expect driver.keep_alive().wait == 30s
  expect heard_by(0xaa, Radio.sent) == [(1, 0s)] and heard_by(0xbb, Radio.sent) == [(100, 0s)]
}

test "the wait allows for the time that sending took" {
  var driver = Driver.attach()
  for template in [keepalive_a(), keepalive_b()] { _ = driver.start_keepalives(template) }
  (delay, wait) = each((4s, 26s), (30s, 0s), (1h, 0s))
  Radio.arrange(mishap_at(:send, commands.to_keep_alive(due: 2), :time_passes(delay)))
  expect driver.keep_alive().wait == wait and Radio.sent.size == 2
}

test "a new driver sends nothing for the connections of the one before" {
  var first = Driver.attach()
  for template in [keepalive_a(), keepalive_b()] { _ = first.start_keepalives(template) }
  expect first.suspend() == :asleep([])
  Radio.advance(1s)

  var driver = Driver.attach()
  _ = driver.start_keepalives(keepalive_c())
  expect driver.suspend() == :asleep([])
  Radio.advance(50s)
  expect Radio.sent.size == 4 and heard_by(0xcc, Radio.sent) == [(7, 1s), (8, 31s)]
}

expect "{TooManyConnections {}}"
  == "the chip holds no more connections, so one has to be stopped first"
