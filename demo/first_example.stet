import wakeful { Driver, Keepalive, Pattern }
import wakeful/radio { Radio }
import wakeful/simulator { SimulatedRadio }

const wanted: List<Pattern> = [Pattern.exact(0, "call"), Pattern.exact(0, "chat")]

fn main() {
  var chip = SimulatedRadio.new(slot_count: 1)
  var driver = with Radio = edit chip { Driver.attach() }
  with Radio = edit chip {
    for pattern in wanted { _ = driver.register(pattern) }
    _ = driver.start_keepalives(Keepalive.new([0, 0, 0, 1], 30s, sequence_at: 0))
    go_to_sleep(edit driver)
  }

  for packet in ["advert", "call from Ann", "chat from Bob", "call from Cy"] {
    chip.advance(1m)
    chip.hear(packet)
    if chip.is_wake_line_raised() {
      with Radio = edit chip { on_wake(edit driver) }
    }
  }

  Console.print("{driver.counters.keepalives_sent()} keepalives were sent.")
}

fn on_wake(edit driver: Driver) {
  match driver.handle_wake() {
    :false_alarm(_) => {}  // The chip is armed again, so go straight back to sleep.
    :stay_awake(_) => print_packets(edit driver)
  }
}

fn go_to_sleep(edit driver: Driver) {
  while driver.suspend() == :packets_waiting { print_packets(edit driver) }
}

fn print_packets(edit driver: Driver) {
  while driver.receive() is some(packet) { Console.print(packet.utf8_lossy()) }
}
