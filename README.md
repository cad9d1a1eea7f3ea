# wakeful
This is a network chip driver that lets a computer sleep until a packet comes that it asked for. You
register any number of byte patterns. The chip has only a few slots of 16 bytes, so the driver
merges the patterns in the way that admits the least of your sample traffic, and goes straight back
to sleep after a false alarm. The chip also sends your connections' keepalives while the computer
sleeps, and wakes it if a server stops answering. The package comes with a simulated chip.

## Try it
From this package's folder, make a project next to it:

```sh
package=$PWD
stet new ../night tool empty
cd ../night
stet add "$package" home/wakeful
```

Put this in src/main.stet. You can copy `on_wake` and `go_to_sleep` into your own program.

```stet
import home/wakeful { Driver, Keepalive, Pattern }
import home/wakeful/radio { Radio }
import home/wakeful/simulator { SimulatedRadio }

const wanted: List<Pattern> = [Pattern.exact(0, "call"), Pattern.exact(0, "chat")]

fn main() {
  var chip = SimulatedRadio.new(slot_count: 1)
  var driver = with Radio = edit chip { Driver.attach() }
  with Radio = edit chip {
    for pattern in wanted { _ = driver.register(pattern) }
    _ = driver.start_keepalives(Keepalive.new([0, 0, 0, 1], 30s, sequence_at: 0))
    go_to_sleep(edit driver)
  }

  for packet in ["advert", "call from Ann", "chat from Bob", "call from Cy"] {
    chip.advance(1m)
    chip.hear(packet)
    if chip.is_wake_line_raised() {
      with Radio = edit chip { on_wake(edit driver) }
    }
  }

  Console.print("{driver.counters.keepalives_sent()} keepalives were sent.")
}

fn on_wake(edit driver: Driver) {
  match driver.handle_wake() {
    :false_alarm(_) => return  // The chip is armed again, so go straight back to sleep.
    :stay_awake(:packets_lost) => ask_what_was_missed()  // A loss is only reported once.
    :stay_awake(_) => {}  // `go_to_sleep` deals with the other reasons.
  }

  go_to_sleep(edit driver)
}

fn go_to_sleep(edit driver: Driver) {
  loop {
    // Take just what the driver has read. In a stream of strays, `receive` may never return none.
    for _ in 0..driver.inbox.size {
      if driver.receive() is some(packet) { print_if_wanted(packet) }
    }

    _ = driver.keep_alive()
    match driver.suspend() {
      :asleep(_) => return  // It hands back only strays.
      :packets_waiting | :too_busy => {}
      :silent(id) => {
        _ = driver.stop_keepalives(id)
        Console.print("A server is silent.")  // Connect again here.
      }
      :packets_lost => ask_what_was_missed()
    }
  }
}

fn print_if_wanted(packet: [u8]) {
  if wanted.any(pattern => pattern.matches(packet)) { Console.print(packet.utf8_lossy()) }
}

// Ask your servers here.
fn ask_what_was_missed() { Console.print("Packets were lost.") }
```

`stet run` then prints this:

```text
call from Ann
chat from Bob
call from Cy
9 keepalives were sent.
```

For a whole night of UDP traffic, with three connections and a server that dies, run
`stet build demo/main.stet -o tmp/demo && tmp/demo` in this package's folder.

## Using it
`stet doc wakeful.stet` describes each call, and NOTES.md gives the finer rules.

**The chip.** `Driver.attach` takes charge of it, and drops any packets that it holds, even an
unread message. Don't use a driver once another has attached, since neither would notice. If a call
fails with `BusError`, make it again. To drive other hardware, provide the `Radio` port in
radio.stet. Its operations can't wait, so a provider that sleeps or reads a file won't compile.

**Patterns.** Build them with `Pattern.exact`, `masked` or `all_of`, and give `set_sample` some
typical traffic. With no sample, long patterns that share their first 16 bytes may all keep just
those, and anything that begins that way then causes a false alarm.

**Sleeping.** Only go to sleep when `suspend` returns `:asleep`, or `handle_wake` returns
`:false_alarm`. Both hand back the packets that matched no pattern. Otherwise they give the first of
these reasons that applies, and leave the packets for you to `receive`. If the computer wakes for a
reason of its own, call `resume`.

| Reason | What to do |
|-|-|
| `:packets_waiting`, or `:message(id)` in a wake | Receive the packets, since one matches a pattern. |
| `:silent(id)` | Stop that connection, since its server isn't answering. |
| `:packets_lost` | Ask your servers what you missed. You're only told once, by either call. |
| `:too_busy` | Receive the packets, and suspend again. |

If you weren't asleep, a wake says `:already_awake` unless there's a message or a silence.

**Keepalives.** `start_keepalives` adds a connection. Give it a watch, such as
`Watch.new(Pattern.exact(0, "ack"), limit: 3)`, and it goes silent in place of sending another
keepalive when three are unanswered. While you're awake, call `keep_alive` again after the wait that
it returns. When you move to another network, call `change_keepalives`, since stopping and starting
would forget the unanswered keepalives. A change keeps the watch, so a watch shouldn't test anything
that a move alters, such as an address or the offset of a reply.

**Resets.** If one of the chip's counts goes down, calls fail with `ChipReset`. To recover:
1. Call `receive` until it fails too, to get the packets that had already been read.
2. Throw the old ids away, since they may name the new driver's patterns and connections.
3. Attach a new driver, and give it your patterns and your sample again.
4. Agree on a keepalive number with each server, or reconnect, and call `start_keepalives`.

A reset doesn't wake the computer, so no message wakes you and no keepalive is sent until you wake
for a reason of your own and recover. One that leaves no count lower isn't noticed, and you may then
miss packets or a dead server. Nothing is promised of a call during which the chip is reset.

**Speed.** On one core, a false alarm takes microseconds. A plan takes 4 ms for 32 patterns against
10,000 sample packets, and 3 s for 1,000 against 100,000 (bench/main.stet). Its time and memory grow
with at least the square of the number of patterns, and 1,000 long ones can take minutes if most of
the sample nearly matches. `suspend` makes a new plan after the patterns or the sample change, and
sends no keepalive meanwhile, so call `plan` at a time that suits you if you have hundreds.

## What's proved
These hold with no assumption about the chip:
- A pattern matches just the packets that you described, and so does a watch. Every packet that
  matches a pattern also matches one of the plan's slots, and the plan fits the chip.
- Numbering a keepalive changes only its number and its checksum. The checksum still adds up, if the
  template's did and covers the number.
- A pattern, a template or a watch is only refused for a reason that NOTES.md gives.
- A driver never gives an id twice, and a call only adds, changes or removes the pattern or the
  connection that you name.
- `suspend` and `handle_wake` never hand back a packet that matches a pattern. Each reason that they
  give for staying awake is true of what the chip told them, and a message that they've read comes
  ahead of any other.
- While the driver is awake, `keep_alive` sends just the keepalives that are due, and reports the
  wait and the silent connections as the chip last gave them.
- Once a driver reads one of the chip's `counters` lower than before, it gives no more commands and
  reports `ChipReset`. It never reports that otherwise.

These hold over a driver's whole life, for any calls in any order, with any packets between
commands, and whichever commands fail on the bus:
- Unless the chip is awake, its slots cover every registered pattern.
- You get the packets that the chip has kept since `attach` once each, in order and with none
  skipped. A packet that's filtered or finds the queue full isn't kept.
- The chip never sleeps on an unread packet, a silent connection, or a loss that you haven't been
  told of.
- Each connection's keepalives are made from its latest template, and are numbered with no gap or
  repeat, whichever side sends them. None is sent once you've stopped it.
- A connection is only called silent if as many of its keepalives as your limit went unanswered, and
  no more than that ever do in a row.
- The driver never gives a command that breaks the chip's rules.

That second group assumes that the chip behaves like proofs/chip.stet, which is radio.stet's
contract as a program. That model has no clock, is never reset, and counts unanswered keepalives
correctly. Nothing carries over to a second `attach`. None of the proofs shows that a call won't
panic or run forever. Some indexes and sums are checked at run time, and so is the planner's choice
of a slot for each pattern.

## What's only tested
- Each merge admits the least sample traffic, and no plan admits more than one for fewer slots. The
  slots follow a new sample or a removed pattern.
- Keepalives go out on time, silence wakes the computer at that very moment, and `keep_alive` asks
  the chip again after sending.
- The computer gets to sleep once you've dealt with each refusal, even in a stream of packets that
  match no slot, and a false alarm takes three commands. The chip is awake after a refusal.
- A packet is only lost when a whole queueful is undelivered, even if a call failed and was made
  again. A call only fails if the bus does, the driver is asleep, or the chip is full or was reset.
- A driver notices a reset of the simulated chip between two calls if a count is lower, and a new
  driver then works.
- The simulated chip answers as the proofs' model does, and the example above works through bursts,
  streams of strays and a server that dies.
