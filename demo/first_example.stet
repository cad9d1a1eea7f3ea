import wakeful { Driver, Keepalive, Pattern }
import wakeful/radio { Radio }
import wakeful/simulator { SimulatedRadio }

const wanted: List<Pattern> = [Pattern.exact(0, "call"), Pattern.exact(0, "chat")]

fn main() {
  var chip = SimulatedRadio.new(slot_count: 1)
  var driver = with Radio = edit chip { Driver.attach() }
  with Radio = edit chip {
    for pattern in wanted { _ = driver.register(pattern) }
    _ = driver.start_keepalives(Keepalive.new([0, 0, 0, 1], 30s, sequence_at: 0))
    go_to_sleep(edit driver)
  }

  for packet in ["advert", "call from Ann", "chat from Bob", "call from Cy"] {
    chip.advance(1m)
    chip.hear(packet)
    if chip.is_wake_line_raised() {
      with Radio = edit chip { on_wake(edit driver) }
    }
  }

  Console.print("{driver.counters.keepalives_sent()} keepalives were sent.")
}

fn on_wake(edit driver: Driver) {
  match driver.handle_wake() {
    :false_alarm(_) => return  // The chip is armed again, so go straight back to sleep.
    :stay_awake(:packets_lost) => ask_what_was_missed()  // A loss is only reported once.
    :stay_awake(_) => {}  // `go_to_sleep` deals with the other reasons.
  }

  go_to_sleep(edit driver)
}

fn go_to_sleep(edit driver: Driver) {
  loop {
    // Take just what the driver has read. In a stream of strays, `receive` may never return none.
    for _ in 0..driver.inbox.size {
      if driver.receive() is some(packet) { print_if_wanted(packet) }
    }

    _ = driver.keep_alive()
    match driver.suspend() {
      :asleep(_) => return  // It hands back only strays.
      :packets_waiting | :too_busy => {}
      :silent(id) => {
        _ = driver.stop_keepalives(id)
        Console.print("A server is silent.")  // Connect again here.
      }
      :packets_lost => ask_what_was_missed()
    }
  }
}

fn print_if_wanted(packet: [u8]) {
  if wanted.any(pattern => pattern.matches(packet)) { Console.print(packet.utf8_lossy()) }
}

// Ask your servers here.
fn ask_what_was_missed() { Console.print("Packets were lost.") }
