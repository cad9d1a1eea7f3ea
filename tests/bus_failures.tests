// A call that fails on the bus and is made again costs the caller nothing.

import wakeful { Driver, Pattern }
import wakeful/radio { BusError, Radio }
import wakeful/simulator { Mishap, SimulatedRadio }

test "a full queue loses no message, whichever command fails on the way to the first packet"
    with Radio = SimulatedRadio.new() {
  var driver = Driver.attach()
  _ = driver.register(Pattern.exact(0, "call"))
  expect driver.suspend() == :asleep
  Radio.hear("call 1")
  for _ in 0..32 { Radio.hear("advert") }

  // The last choice comes after every command of the two calls, so nothing fails.
  good_commands = each(0..50)
  before = Radio.command_count
  Radio.arrange(
    List.filled(good_commands, Mishap.nothing) + [each(Mishap.command_lost, :reply_lost)]
  )
  expect (driver.suspend() catch BusError(_) { driver.suspend() }) == :packets_waiting
  expect (driver.receive() catch BusError(_) { driver.receive() }) == "call 1".bytes
  expect good_commands < 49 or Radio.command_count - before <= good_commands
  Radio.arrange([])

  Radio.hear("call 2")
  for _ in 0..32 { expect driver.receive() == "advert".bytes }
  expect driver.receive() == "call 2".bytes and driver.counters.arrivals.lost == 0
}
