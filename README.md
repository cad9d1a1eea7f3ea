# wakeful
A network chip driver that lets a computer sleep until a packet comes that it asked for. You
register any number of byte patterns. The chip has only a few slots of 16 bytes, so the driver
merges the patterns by masking the bits where they differ, each time choosing the merge that admits
the least of your sample traffic. The chip also sends your connection's keepalives while the
computer sleeps. The package comes with a simulated chip.

Add it with `stet add DIR home/wakeful`, where DIR is this folder.

```stet
import home/wakeful { Driver, Keepalive, Pattern }
import home/wakeful/radio { Radio }
import home/wakeful/simulator { SimulatedRadio }

fn main() {
  var chip = SimulatedRadio.new(slot_count: 1)
  var driver = with Radio = edit chip { Driver.attach() }
  with Radio = edit chip {
    _ = driver.register(Pattern.exact(0, "call"))
    _ = driver.register(Pattern.exact(0, "chat"))
    driver.start_keepalives(Keepalive.new([0, 0, 0, 1], 30s, sequence_at: 0))
    while driver.suspend() == :packets_waiting { print_packets(edit driver) }
  }

  for packet in ["advert", "call from Ann"] {
    chip.advance(1m)
    chip.hear(packet)
    if not chip.is_wake_line_raised() { continue }

    with Radio = edit chip {
      match driver.handle_wake() {
        :false_alarm(_) => {}  // The chip is armed again, so go straight back to sleep.
        :stay_awake(_) => print_packets(edit driver)
      }
    }
  }

  Console.print("The chip sent {driver.counters.keepalives_by_chip} keepalives.")
}

fn print_packets(edit driver: Driver) {
  while driver.receive() is some(packet) { Console.print(packet.utf8_lossy()) }
}
```

That prints `call from Ann`, and that the chip sent 5 keepalives. For a whole night of UDP traffic,
build and run the demo: `stet build demo/main.stet -o tmp/demo && tmp/demo`.

| Call | What it does |
|-|-|
| `Pattern.exact`, `masked`, `all_of` | Describe packets by the bytes or bits at fixed offsets. |
| `register`, `unregister` | Add and remove a pattern. |
| `set_sample` | Gives the typical traffic that merges are judged by. |
| `plan` | Returns the slots, and how many of the sample's packets would be false alarms. |
| `suspend` | Puts the chip in charge, unless there are packets to `receive` first. |
| `handle_wake` | Answers the wake line. It arms the chip again, or says why to stay awake. |
| `resume` | Takes the chip back, when the computer wakes for a reason of its own. |
| `receive` | Returns the next packet. |
| `start_keepalives`, `stop_keepalives` | Set and clear the keepalive, which may have a UDP or TCP checksum. |
| `keep_alive` | While you're awake, sends a keepalive if it's due, and says when to call again. |

If a call fails with `BusError`, nothing has been lost or repeated, so make it again. To drive other
hardware, provide the `Radio` port in radio.stet. To plan slots with no driver, call `Plan.new`.

## What's proved
- Every packet that matches a pattern also matches one of the plan's slots, and the plan has no more
  slots than the chip does.
- `suspend` only tells the chip to sleep after loading such slots, for the patterns that are
  registered at that moment.
- No packet that's returned as a false alarm matches a registered pattern, and a false alarm never
  resumes the chip or loads it again.

These take `Pattern.matches` and `Slot.matches` as the meaning of "matches", and are about calls
that return. Some indexes and sums are checked at run time, and so is the search's assignment of
each pattern to a slot.

## What's only tested
- That each merge admits the least sample traffic, and that slots are no looser than that. The
  planner is compared with a plain one.
- That the waking packet is delivered once and first, that a message behind a false alarm isn't
  missed, that the loaded slots still cover the patterns for as long as the chip sleeps, and that
  keepalive numbers have no gap or repeat. Generated lifetimes put packets, time and bus failures
  between any two of the driver's commands.
- Building and unregistering patterns, the two `matches` functions, keepalive checksums and the
  simulated chip.

## Speed
These are from bench/main.stet, on one core. A plan is only made after the patterns or
the sample change. Its time and memory grow with at least the square of the number of patterns.

| Patterns | Sample packets | A plan | A false alarm |
|-:|-:|-:|-:|
| 32 | 10,000 | 5 ms | 0.15 µs |
| 256 | 100,000 | 0.4 s | |
| 1,000 | 100,000 | 6 s | 3 µs |

Long patterns take longer, since each place where a slot could start is tried. A plan for 1,000
patterns of 40 bytes, against 10,000 packets that all nearly match them, took 37 s.
