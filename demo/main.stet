// A tablet keeps three connections alive through eight hours of network chatter. It wakes for three
// messages, and when one of the servers dies.

import random
import wakeful { ConnectionId, Driver }
import wakeful/radio { Radio }
import wakeful/simulator { SimulatedRadio }
import ./traffic { payload_at }

const night_seconds = 8 * 60 * 60
const strays_per_second = 3

// When each message comes, which of `traffic.wanted` it is, and what it says.
const messages: Map<Int, (Size, Text)> =
  Map.of_pairs([(4_000, (0, "are you up?")), (15_500, (3, "sip:grandma")), (27_900, (7, ""))])

// It knows the name of each connection's server.
type Tablet { driver: Driver, connections: Map<ConnectionId, Text> = Map() }

fn main() {
  var rng = random.new(1), chip = SimulatedRadio.new(slot_count: 3), answered = 0
  sample = List.filled_by(5_000, _ => traffic.stray(edit rng))
  var tablet = with Radio = edit chip { go_to_bed(sample) }

  for second in 0..night_seconds {
    for reply in chip.sent[answered..].filter_map(traffic.reply_to) { chip.hear(reply) }
    answered = chip.sent.size

    if messages.get(second) is some((kind, text)) { chip.hear(traffic.wanted[kind].packet(text)) }
    for _ in 0..strays_per_second { chip.hear(traffic.stray(edit rng)) }
    if chip.is_wake_line_raised() {
      with Radio = edit chip { tablet.on_wake(1s * second) }
    }

    chip.advance(1s)
  }

  with Radio = edit chip { tablet.get_up() }
}

fn go_to_bed(take sample: List<List<u8>>) -> Tablet {
  var tablet = Tablet { driver: Driver.attach() }
  for kind in traffic.wanted { _ = tablet.driver.register(kind.pattern()) }
  tablet.driver.set_sample(sample)
  for server in traffic.servers {
    id = tablet.driver.start_keepalives(server.keepalive(), server.watch())
    tablet.connections[id] = server.name
  }

  print_plan(edit tablet.driver)
  tablet.finish_and_sleep(0s)
  tablet
}

fn Tablet.on_wake(edit self, now: Duration) {
  match @driver.handle_wake() {
    :false_alarm(_) => return  // The chip is armed again, so the tablet goes back to sleep.
    :stay_awake(:packets_lost) => show_loss(now)
    :stay_awake(_) => {}
  }

  @finish_and_sleep(now)
}

fn Tablet.finish_and_sleep(edit self, now: Duration) {
  loop {
    // In a stream of strays, `receive` may never return none.
    for _ in 0..@driver.inbox.size {
      if @driver.receive() is some(packet) { show_if_wanted(packet, now) }
    }

    for id in @driver.keep_alive().silent { @give_up(id, now) }
    match @driver.suspend() {
      :asleep(_) => return
      :packets_lost => show_loss(now)
      :packets_waiting | :silent(_) | :too_busy => {}
    }
  }
}

// A real app would connect again.
fn Tablet.give_up(edit self, id: ConnectionId, now: Duration) {
  next = @driver.stop_keepalives(id) else panic("a silent connection keeps its place")
  show("The {@connections[id]} server is silent after keepalive {next - 1}.", now)
}

// A real app would ask its servers what it missed.
fn show_loss(now: Duration) { show("Packets were lost.", now) }

fn show_if_wanted(packet: [u8], now: Duration) {
  if not traffic.wanted.any(kind => kind.pattern().matches(packet)) { return }
  show(packet[payload_at..].utf8_lossy(), now)
}

fn show(text: Str, now: Duration) {
  minutes = now.seconds() / 60
  Console.print("{minutes / 60}:{(minutes % 60).zero_pad(2)}  {text}")
}

fn print_plan(edit driver: Driver) {
  plan = driver.plan()
  Console.print("{traffic.wanted.size} patterns in {plan.slots.size} slots:")
  for slot in plan.slots { Console.print("  {slot}") }
  Console.print("They admit {plan.false_alarms} of the sample's strays.\n")
}

fn Tablet.get_up(edit self) {
  @driver.resume()
  counters = @driver.counters
  wakes = counters.arrivals.waking
  Console.print("\nThe chip dropped {counters.filtered.with_commas()} packets.")
  Console.print(
    "Packets woke the driver {wakes} times, {wakes - messages.size} of them for nothing."
  )

  for id, name in @connections {
    next = @driver.stop_keepalives(id) else continue
    Console.print("The {name} server had keepalives 1 to {next - 1}.")
  }

  total = counters.keepalives_sent().with_commas()
  Console.print(
    "Of all {total} keepalives, the chip sent {counters.keepalives_by_chip.with_commas()}."
  )
}
