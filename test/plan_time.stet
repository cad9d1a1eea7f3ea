// Checks that plans for real-looking traffic take seconds, and not minutes.

import random { Rng }
import wakeful/pattern { Pattern }
import wakeful/plan { Plan }

const pattern_count = 256
const packet_count = 100_000

type TooSlow { what: Text, time: Duration }

TooSlow is Shown {
  fn text(self) -> Text { "the plan for {@what} took {@time}" }
}

// A chat room's packets have its two-byte id between a header and a trailer that all rooms share.
data Format { header: List<u8> = [], trailer: List<u8> = [] }

fn Format.random_packet(self, edit rng: Rng) -> List<u8> { @header + rng.bytes(2) + @trailer }

// The patterns are for some rooms, and the sample is the traffic of all of them.
fn time_plan(format: Format) -> Duration {
  var rng = random.new(1)
  patterns = List.filled_by(pattern_count, _ => Pattern.exact(0, format.random_packet(edit rng)))
  sample = List.filled_by(packet_count, _ => format.random_packet(edit rng))

  start = Clock.monotonic()
  plan = Plan.new(patterns, sample, 8)
  time = Clock.monotonic() - start
  Console.print("{plan.false_alarms} false alarms, in {time}")
  time
}

fn main() {
  var rng = random.new(1)
  time = time_plan(Format { header: rng.bytes(42) })
  if time > 20s { fail TooSlow { what: "rooms behind a UDP header", time } }
}
