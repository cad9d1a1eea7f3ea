// Times the planner and a false alarm. Build it before you run it, or it won't be optimized.

import random { Rng }
import wakeful { Driver }
import wakeful/plan { Plan }
import wakeful/radio { Radio }
import wakeful/simulator { SimulatedRadio }
import ../demo/traffic { Kind }

const slot_count = 8

// Eight ports, and openings that are too long for a slot to hold along with the port.
fn random_kind(edit rng: Rng) -> Kind {
  var opening = ""
  for _ in 0..rng.between(4, 20) { opening.push_char(Char(u8('A' + rng.below(26)))) }
  Kind { port: u16(5_000 + 37 * rng.below(8)), opening }
}

// Half of the strays go to the patterns' own ports, so that merges are hard to choose between.
fn random_stray(edit rng: Rng) -> List<u8> {
  if rng.chance(0.5) {
    traffic.stray(edit rng)
  } else {
    random_kind(edit rng).packet(rng.bytes(20))
  }
}

fn time_plan(pattern_count: Size, packet_count: Size) {
  var rng = random.new(1)
  patterns = List.filled_by(pattern_count, _ => random_kind(edit rng).pattern())
  sample = List.filled_by(packet_count, _ => random_stray(edit rng))

  start = Clock.monotonic()
  plan = Plan.new(patterns, sample, slot_count)
  time = Clock.monotonic() - start
  Console.print(
    "{pattern_count} patterns, {packet_count} packets: {time}, {plan.false_alarms} false alarms"
  )
}

// The time includes the simulated chip's own work.
fn time_false_alarms(pattern_count: Size) {
  var rng = random.new(1), chip = SimulatedRadio.new(slot_count: 1)
  var driver = with Radio = edit chip { Driver.attach() }
  with Radio = edit chip {
    for _ in 0..pattern_count { _ = driver.register(random_kind(edit rng).pattern()) }
    if driver.suspend() != :asleep([]) { panic("no packet has arrived") }
  }

  stray = Kind { port: 5_000, opening: "NOTHING OF INTEREST HERE" }.packet("")
  rounds = 100_000
  start = Clock.monotonic()
  for _ in 0..rounds {
    chip.hear(stray)
    wake = with Radio = edit chip { driver.handle_wake() }
    if wake is not :false_alarm([_]) { panic("the stray is a false alarm") }
  }

  nanoseconds = (Clock.monotonic() - start).micros() * 1_000 / rounds
  Console.print("a false alarm with {pattern_count} patterns: {nanoseconds} ns")
}

fn main() {
  for (patterns, packets) in [(32, 10_000), (256, 10_000), (256, 100_000), (1_000, 100_000)] {
    time_plan(patterns, packets)
  }

  for patterns in [32, 1_000] { time_false_alarms(patterns) }
}
