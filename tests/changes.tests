// Giving a connection a new keepalive.

import codec
import wakeful { Asleep, ChipReset, ConnectionId, Driver, Keepalive, KeepaliveReport }
import wakeful/radio { BusError, Radio }
import wakeful/simulator { SimulatedRadio }
import ./commands { each_failure, mishap_at, mishap_at_each }
import ./helpers { watch }
import ./three_servers { heard_by, keepalive_a, keepalive_b, keepalive_c }

with Radio = SimulatedRadio.new()

fn keepalive_d(number: u8, interval: Duration) -> Keepalive {
  Keepalive.new([0xdd, 0, 0, 0, number], interval, sequence_at: 1)
}

fn on_air() -> List<(Text, Duration)> { Radio.sent.map(sent => (codec.hex(sent.frame), sent.at)) }

test "a change works on a full chip, and keeps the id"
    with Radio = SimulatedRadio.new(connection_count: 1) {
  var driver = Driver.attach()
  a = driver.start_keepalives(keepalive_a())
  expect driver.suspend() == :asleep([])
  Radio.advance(70s)
  driver.resume()
  expect heard_by(0xaa, Radio.sent) == [(1, 0s), (2, 30s), (3, 60s)]

  expect driver.change_keepalives(a, keepalive_d(4, 50s))
  expect driver.keep_alive().wait == 40s and Radio.sent.size == 3
  expect driver.suspend() == :asleep([])
  Radio.advance(100s)
  expect on_air()[3..] == [("dd00000004", 110s), ("dd00000005", 160s)]
  driver.resume()
  expect driver.stop_keepalives(a) == 6
}

test "if the new interval has already passed, the next keepalive is due at once" {
  var driver = Driver.attach()
  a = driver.start_keepalives(keepalive_a())
  expect driver.keep_alive().wait == 30s
  Radio.advance(20s)
  expect driver.change_keepalives(a, Keepalive.new([0xaa, 0, 0, 0, 2], 5s, sequence_at: 1))
  expect Radio.sent.size == 1
  expect driver.keep_alive().wait == 5s
  expect on_air() == [("aa00000001", 0s), ("aa00000002", 20s)]
}

test "a changed frame may have another length, other offsets and a checksum" {
  var driver = Driver.attach()
  a = driver.start_keepalives(keepalive_a())
  template = Keepalive.new([0, 0, 0, 1, 0xff, 0xfe], 10s, sequence_at: 0, checksum_at: 4)
  expect driver.change_keepalives(a, template)
  expect driver.keep_alive().wait == 10s and driver.suspend() == :asleep([])
  Radio.advance(10s)
  expect on_air() == [("00000001fffe", 0s), ("00000002fffd", 10s)]
}

test "a change forgets neither the unanswered keepalives nor a silence" {
  var driver = Driver.attach()
  a = driver.start_keepalives(keepalive_a(), watch("ack a", 2))
  _ = driver.start_keepalives(keepalive_b())
  expect driver.suspend() == :asleep([])
  Radio.advance(40s)
  driver.resume()
  expect driver.change_keepalives(a, keepalive_d(3, 20s)) and driver.suspend() == :asleep([])
  Radio.advance(9s)
  expect heard_by(0xbb, Radio.sent) == [(100, 0s), (101, 45s)] and not Radio.is_wake_line_raised()
  Radio.advance(1s)
  expect Radio.is_wake_line_raised() and driver.handle_wake() == :stay_awake(:silent(a))

  expect driver.change_keepalives(a, keepalive_d(3, 20s)) and driver.suspend() == :silent(a)
  expect driver.stop_keepalives(a) == 3 and heard_by(0xdd, Radio.sent).is_empty()
}

test "a changed connection is as old as it was" {
  var driver = Driver.attach()
  a = driver.start_keepalives(keepalive_a(), watch("ack", 1))
  c = driver.start_keepalives(keepalive_c(), watch("ack", 1))
  expect driver.change_keepalives(a, keepalive_d(1, 30s)) and driver.suspend() == :asleep([])
  Radio.advance(30s)
  expect driver.handle_wake() == :stay_awake(:silent(a))
  expect driver.keep_alive().silent == [a, c]
}

test "a change is refused while asleep, and returns false once the connection is stopped" {
  var driver = Driver.attach()
  a = driver.start_keepalives(keepalive_a())
  expect driver.suspend() == :asleep([])
  Radio.advance(10s)
  for id in [a, ConnectionId(99)] {
    expect driver.change_keepalives(id, keepalive_d(2, 50s)) fails Asleep {}
  }

  Radio.advance(30s)
  driver.resume()
  expect driver.stop_keepalives(a) == 3
  expect not driver.change_keepalives(a, keepalive_d(2, 50s))
  expect driver.keep_alive() == KeepaliveReport {}
  expect on_air() == [("aa00000001", 0s), ("aa00000002", 30s)]
}

test "a change fails after a reset, even if there's no such connection" {
  var driver = Driver.attach()
  a = driver.start_keepalives(keepalive_a())
  expect driver.keep_alive().wait == 30s
  with Radio = SimulatedRadio.new() {
    for id in each([a, ConnectionId(99)], [ConnectionId(99), a]) {
      expect driver.change_keepalives(id, keepalive_d(2, 50s)) fails ChipReset {}
    }
  }
}

test "the numbers carry on, whatever number the new template holds" {
  var driver = Driver.attach()
  a = driver.start_keepalives(keepalive_a())
  template = Keepalive.new([0, 0, 0, 9, 0xff, 0xf6], 30s, sequence_at: 0, checksum_at: 4)
  expect driver.change_keepalives(a, template) and driver.keep_alive().wait == 30s

  expect driver.change_keepalives(a, keepalive_d(each(u8(0), 1, 200), 10s))
  expect driver.suspend() == :asleep([])
  Radio.advance(10s)
  driver.resume()
  expect on_air() == [("00000001fffe", 0s), ("dd00000002", 10s)]
  expect driver.stop_keepalives(a) == 3
}

test "a change every minute doesn't hide a dead server" {
  var driver = Driver.attach()
  a = driver.start_keepalives(keepalive_a(), watch("ack", 3))
  expect driver.suspend() == :asleep([])
  Radio.advance(60s)
  driver.resume()
  expect driver.change_keepalives(a, keepalive_d(4, 30s)) and driver.suspend() == :asleep([])
  Radio.advance(30s)
  expect Radio.is_wake_line_raised() and driver.handle_wake() == :stay_awake(:silent(a))
}

// The suspend fails but is carried out, so the driver is awake and the chip has the old frame.
fn start_behind_a_failed_suspend(edit driver: Driver) -> ConnectionId {
  id = driver.start_keepalives(keepalive_a())
  Radio.arrange(mishap_at(:suspend, commands.to_suspend(unread: 0), :reply_lost))
  expect driver.suspend() fails BusError {}
  expect Radio.mode == :asleep and not driver.is_asleep
  Radio.advance(1s)
  id
}

test "a chip that a failed suspend left in charge doesn't send the old frame after a change" {
  var driver = Driver.attach()
  a = start_behind_a_failed_suspend(edit driver)
  Radio.arrange(mishap_at(:resume, commands.to_take_over, :time_passes(29s)))
  expect driver.change_keepalives(a, keepalive_d(2, 50s))
  Radio.advance(60s)
  expect driver.keep_alive().wait == 50s
  expect on_air() == [("aa00000001", 0s), ("aa00000002", 30s), ("dd00000003", 90s)]
}

test "whichever command of a change fails, the old keepalive goes on until it's made again" {
  var driver = Driver.attach()
  a = start_behind_a_failed_suspend(edit driver)
  Radio.arrange(mishap_at_each(commands.to_take_over, each_failure()))
  expect driver.change_keepalives(a, keepalive_d(2, 50s)) fails BusError {}
  Radio.advance(29s)
  expect driver.keep_alive().wait == 30s

  expect driver.change_keepalives(a, keepalive_d(2, 50s))
  Radio.advance(50s)
  expect driver.keep_alive().wait == 50s
  expect on_air() == [("aa00000001", 0s), ("aa00000002", 30s), ("dd00000003", 80s)]
}
