import random
import system { FakeLog, FakeStdout }
import wakeful { Watch }
import wakeful/simulator { Mishap }

const readme: [u8] = embed "../README.md"
const example: [u8] = embed "first_example.stet"

test "README.md begins with this example" {
  expect readme.contains(example.replace("import wakeful", "import home/wakeful"))
}

test "the first example prints every message, and keeps the connection alive" {
  var stdout = FakeStdout.new()
  code = with Console = edit stdout, Log = FakeLog.new() { main() }
  expect code == 0
  expect stdout.out.utf8_lossy() == """
    call from Ann
    chat from Bob
    call from Cy
    9 keepalives were sent.

    """
  expect readme.contains(stdout.out)
}

const stream_commands = 2_000

// A stray comes at every so many commands, and each of the others takes a tenth of a second.
fn stream_of(stray: Str, period: Int) -> List<Mishap> {
  List.filled_by(stream_commands, i => if i % period == 0 {
    :packet_arrives(copy stray.bytes)
  } else {
    :time_passes(100ms)
  })
}

fn lines_printed_on_wake(edit driver: Driver) -> List<Text> {
  var stdout = FakeStdout.new()
  with Console = edit stdout { on_wake(edit driver) }
  stdout.out.utf8_lossy().lines().map(line => copy line)
}

test "the first example tells of each message and loss, keeps sending, and sleeps again" (seed: Int)
    with Radio = SimulatedRadio.new(slot_count: 1) {
  set_time_limit(120s)
  var rng = random.new(seed), driver = Driver.attach()
  for pattern in wanted { _ = driver.register(pattern) }
  _ = driver.start_keepalives(Keepalive.new([0xaa, 0, 0, 0, 1], 30s, 1))

  // This server never answers.
  watch = Watch.new(Pattern.exact(0, "ack"), rng.between(1, 8))
  _ = driver.start_keepalives(Keepalive.new([0xbb, 0, 0, 0, 1], 30s, 1), watch)
  go_to_sleep(edit driver)

  for _ in 0..4 {
    // "calt" matches the slot and no pattern, and "advert" matches neither.
    lost_before = Radio.counters.arrivals.lost
    first = if rng.chance(0.5) { "call" } else { "calt" }
    Radio.hear(first)
    for _ in 0..rng.below(40) { Radio.hear("advert") }
    Radio.hear("chat")
    is_kept = Radio.counters.arrivals.lost == lost_before
    Radio.advance(1s * rng.below(90))

    stray = if rng.chance(0.7) { "advert" } else { "calt" }
    period = rng.between(1, 10)
    commands_before = Radio.command_count
    Radio.arrange(stream_of(stray, period))
    lines = lines_printed_on_wake(edit driver)

    // Only a flood of strays that match the slot may keep it awake until they stop.
    expect Radio.mode == :asleep and driver.is_asleep
    expect Radio.command_count - commands_before < stream_commands
      or (stray == "calt" and period < 5)
    expect lines.count(line => line == "call") == if first == "call" { 1 } else { 0 }
    expect lines.count(line => line == "chat") == if is_kept { 1 } else { 0 }
    expect lines.has("Packets were lost.") == (Radio.counters.arrivals.lost > lost_before)
  }

  // A keepalive is at most a pass of the loop late, though a flood lasts for minutes.
  times = Radio.sent.filter(sent => sent.frame[0] == 0xaa).map(sent => sent.at) + [Radio.now]
  for i in 1..times.size { expect times[i] - times[i - 1] <= 45s }
}
