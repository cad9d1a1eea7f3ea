// A tablet sleeps through eight hours of network chatter, and wakes for three messages.

import random
import wakeful { ConnectionId, Driver }
import wakeful/radio { Radio }
import wakeful/simulator { SimulatedRadio }
import ./traffic { payload_at }

const night_seconds = 8 * 60 * 60
const strays_per_second = 3

// When each message comes, which of `traffic.wanted` it is, and what it says.
const messages: Map<Int, (Size, Text)> =
  Map.of_pairs([(4_000, (0, "are you up?")), (15_500, (3, "sip:grandma")), (27_900, (7, ""))])

fn main() {
  var rng = random.new(1), chip = SimulatedRadio.new(slot_count: 3)
  sample = List.filled_by(5_000, _ => traffic.stray(edit rng))
  var driver = with Radio = edit chip { Driver.attach() }
  chat = with Radio = edit chip { go_to_bed(edit driver, sample) }

  for second in 0..night_seconds {
    if messages.get(second) is some((kind, text)) { chip.hear(traffic.wanted[kind].packet(text)) }
    for _ in 0..strays_per_second { chip.hear(traffic.stray(edit rng)) }
    if chip.is_wake_line_raised() {
      with Radio = edit chip { on_wake(edit driver, 1s * second) }
    }

    chip.advance(1s)
  }

  with Radio = edit chip { get_up(edit driver, chat) }
}

fn go_to_bed(edit driver: Driver, take sample: List<List<u8>>) -> ConnectionId {
  for kind in traffic.wanted { _ = driver.register(kind.pattern()) }
  driver.set_sample(sample)
  chat = driver.start_keepalives(traffic.chat_keepalive())
  print_plan(edit driver)
  finish_and_sleep(edit driver, 0s)
  chat
}

fn on_wake(edit driver: Driver, now: Duration) {
  match driver.handle_wake() {
    :false_alarm(_) => {}  // The chip is armed again, so the tablet goes straight back to sleep.
    :stay_awake(_) => finish_and_sleep(edit driver, now)
  }
}

fn finish_and_sleep(edit driver: Driver, now: Duration) {
  loop {
    while driver.receive() is some(packet) { show_if_wanted(packet, now) }
    _ = driver.keep_alive()
    if driver.suspend() == :asleep { return }
  }
}

fn show_if_wanted(packet: [u8], now: Duration) {
  if not traffic.wanted.any(kind => kind.pattern().matches(packet)) { return }
  minutes = now.seconds() / 60
  Console.print("{minutes / 60}:{(minutes % 60).zero_pad(2)}  {packet[payload_at..].utf8_lossy()}")
}

fn print_plan(edit driver: Driver) {
  plan = driver.plan()
  Console.print("{traffic.wanted.size} patterns in {plan.slots.size} slots:")
  for slot in plan.slots { Console.print("  {slot}") }
  Console.print("They admit {plan.false_alarms} of the sample's strays.\n")
}

fn get_up(edit driver: Driver, chat: ConnectionId) {
  driver.resume()
  counters = driver.counters
  wakes = counters.arrivals.waking
  Console.print("\nThe chip dropped {counters.filtered.with_commas()} packets.")
  Console.print("It woke the driver {wakes} times, {wakes - messages.size} of them for nothing.")

  next = driver.stop_keepalives(chat) else panic("keepalives were started")
  Console.print("Of keepalives 1 to {next - 1}, it sent {counters.keepalives_by_chip}.")
}
