// Checks that plans for real-looking traffic take seconds, and not minutes.

import random { Rng }
import wakeful/pattern { Pattern }
import wakeful/plan { Plan }

type TooSlow { what: Text, time: Duration }

TooSlow is Shown {
  fn text(self) -> Text { "the plan for {@what} took {@time}" }
}

// A chat room's packets have its two-byte id between a header and a trailer that all rooms share.
data Format { header: List<u8> = [], trailer: List<u8> = [] }

fn Format.random_packet(self, edit rng: Rng) -> List<u8> { @header + rng.bytes(2) + @trailer }

// The patterns are for some rooms. The sample is the traffic of all of them, and some other noise.
fn time_plan(
  format: Format,
  pattern_count: Size,
  packet_count: Size,
  noise: F64 = 0.0,
) -> Duration {
  var rng = random.new(1)
  patterns = List.filled_by(pattern_count, _ => Pattern.exact(0, format.random_packet(edit rng)))
  sample = List.filled_by(packet_count, _ => if rng.chance(noise) {
    rng.bytes(rng.below(100))
  } else {
    format.random_packet(edit rng)
  })

  start = Clock.monotonic()
  plan = Plan.new(patterns, sample, 8)
  time = Clock.monotonic() - start
  Console.print("{plan.false_alarms} false alarms, in {time}")
  time
}

// Bytes that all the rooms share can't tell them apart, so they shouldn't multiply the work.
fn check_against_bare_ids(seed: Int) {
  var rng = random.new(seed)
  format = Format { header: rng.bytes(rng.below(80)), trailer: rng.bytes(rng.below(40)) }
  noise = if seed % 2 == 0 { 0.0 } else { rng.float() / 2.0 }

  // The limit is wide enough for a busy machine.
  limit = time_plan(Format {}, 128, 50_000) * 10 + 2s
  time = time_plan(format, 128, 50_000, noise)
  if time > limit {
    fail TooSlow { what: "ids between {format.header.size} and {format.trailer.size} bytes", time }
  }
}

fn main() {
  for seed in 0..12 { check_against_bare_ids(seed) }

  var rng = random.new(1)
  time = time_plan(Format { header: rng.bytes(42) }, 256, 100_000)
  if time > 20s { fail TooSlow { what: "rooms behind a UDP header", time } }
}
