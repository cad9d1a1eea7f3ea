# wakeful
A network chip driver that lets a computer sleep until a packet comes that it asked for. You
register any number of byte patterns. The chip has only a few slots of 16 bytes, so the driver
merges the patterns by masking the bits where they differ, each time choosing the merge that admits
the least of your sample traffic. It leaves slots unused if that admits less. The chip also sends
your connections' keepalives while the computer sleeps, and wakes it if a server stops answering
them. The package comes with a simulated chip.

Add it with `stet add DIR home/wakeful`, where DIR is this folder.

```stet
import home/wakeful { Driver, Keepalive, Pattern }
import home/wakeful/radio { Radio }
import home/wakeful/simulator { SimulatedRadio }

const wanted: List<Pattern> = [Pattern.exact(0, "call"), Pattern.exact(0, "chat")]

fn main() {
  var chip = SimulatedRadio.new(slot_count: 1)
  var driver = with Radio = edit chip { Driver.attach() }
  with Radio = edit chip {
    for pattern in wanted { _ = driver.register(pattern) }
    _ = driver.start_keepalives(Keepalive.new([0, 0, 0, 1], 30s, sequence_at: 0))
    go_to_sleep(edit driver)
  }

  for packet in ["advert", "call from Ann", "chat from Bob", "call from Cy"] {
    chip.advance(1m)
    chip.hear(packet)
    if chip.is_wake_line_raised() {
      with Radio = edit chip { on_wake(edit driver) }
    }
  }

  Console.print("{driver.counters.keepalives_sent()} keepalives were sent.")
}

fn on_wake(edit driver: Driver) {
  match driver.handle_wake() {
    :false_alarm(_) => return  // The chip is armed again, so go straight back to sleep.
    :stay_awake(:packets_lost) => ask_what_was_missed()  // A loss is only reported once.
    :stay_awake(_) => {}  // `go_to_sleep` deals with the other reasons.
  }

  go_to_sleep(edit driver)
}

fn go_to_sleep(edit driver: Driver) {
  loop {
    // Take just what the driver has read. In a stream of strays, `receive` may never return none.
    for _ in 0..driver.inbox.size {
      if driver.receive() is some(packet) { print_if_wanted(packet) }
    }

    _ = driver.keep_alive()
    match driver.suspend() {
      :asleep(_) => return  // It hands back only strays.
      :packets_waiting | :too_busy => {}
      :silent(id) => {
        _ = driver.stop_keepalives(id)
        Console.print("A server is silent.")  // Connect again here.
      }
      :packets_lost => ask_what_was_missed()
    }
  }
}

fn print_if_wanted(packet: [u8]) {
  if wanted.any(pattern => pattern.matches(packet)) { Console.print(packet.utf8_lossy()) }
}

// Ask your servers here.
fn ask_what_was_missed() { Console.print("Packets were lost.") }
```

That prints the three messages, and that 9 keepalives were sent. It's demo/first_example.stet, and
you can copy `on_wake` and `go_to_sleep`. For a whole night of UDP traffic, with three connections
and a server that dies, build and run the demo:
`stet build demo/main.stet -o tmp/demo && tmp/demo`.

| Call | What it does |
|-|-|
| `Pattern.exact`, `masked`, `all_of` | Describe packets by the bytes or bits at fixed offsets. |
| `Driver.attach` | Takes charge of the chip, and starts afresh. |
| `register`, `unregister` | Add and remove a pattern. |
| `set_sample` | Gives the typical traffic that merges are judged by. |
| `plan` | Returns the slots, and how many of the sample's packets would be false alarms. |
| `suspend` | Puts the chip in charge and hands back the strays, or says why to stay awake. |
| `handle_wake` | Answers the wake line. It arms the chip again, or says why to stay awake. |
| `resume` | Takes the chip back, when the computer wakes for a reason of its own. |
| `receive` | Returns the next packet. `inbox.size` is how many the driver has already read for you. |
| `start_keepalives` | Adds a connection, and returns its id. Its keepalive may have a UDP or TCP checksum. |
| `change_keepalives` | Gives a connection a new frame and interval, or returns false if there's no such connection. |
| `stop_keepalives` | Ends a connection, and returns its next number, or none if there's no such connection. |
| `Watch.new` | Describes a server's replies, and how many keepalives may go unanswered. |
| `keep_alive` | While you're awake, sends the keepalives that are due, says when to call again, and lists the silent connections. |

**`attach` drops the packets that the chip holds,** even a message that has woken it and hasn't been
read. It keeps none of an earlier driver's patterns or connections.

Whatever reason `handle_wake` gives to stay awake, any of the packets may be a message. `suspend`
won't sleep until you've received it.

`Keepalive.new` fails with `:zero_checksum` if you give a checksum's offset and both bytes there are
0, since that means "none" in UDP and is a real sum in TCP. Leave out the offset if there's no
checksum, or write a real sum of 0 as `ffff`. Its other errors come first.

If a call fails with `BusError`, nothing has been lost or repeated, so make it again. The chip then
has as much room as if nothing had failed. To drive other hardware, provide the `Radio` port in
radio.stet. To plan slots with no driver, call `Plan.new`.

## Going to sleep
`suspend` reads the packets that have come, and gives the first of these that applies. Only go to
sleep when it returns `:asleep`.

| Outcome | What it means | What to do |
|-|-|-|
| `:packets_waiting` | A packet that you haven't received matches a pattern. | `receive` it, and those before it. |
| `:silent(id)` | This is the oldest silent connection. | Stop it. |
| `:packets_lost` | The chip's queue has overflowed since you attached or were last told. | Ask your servers what you missed. |
| `:too_busy` | Strays that match a slot got in the way of four tries to arm the chip. | Try again. |
| `:asleep(strays)` | The chip is in charge. These are the packets that you hadn't received, in order. | Sleep. |

- **A refusal leaves the packets for you to `receive`,** and the chip queues every packet again.
- **Packets that match no slot don't keep you awake,** however often they come, unless they overflow
  the queue. One that comes during the call may be dropped, as in sleep.
- **You're told of a loss once.** `:packets_lost` covers all the losses so far, whether it comes
  from `suspend` or from `handle_wake`, so deal with it in both. Any other outcome, or a call that
  fails, leaves the loss to be reported later.

## Connections and silence
A chip holds a fixed number of connections. The simulated one holds 4, unless you give it a
`connection_count`. Starting one too many fails with `TooManyConnections`, after any other error,
and changes nothing. Stopping one frees its place, but its id is never given again. You can't
start, change or stop one while the driver is asleep.

Each connection has its own numbers and timing. Its first keepalive is due at once, and each later
one an interval after its own last, whichever side sent that. Late ones aren't made up for.

To be told when a server dies, start its connection with a watch:

```stet
chat = driver.start_keepalives(template, Watch.new(Pattern.exact(0, "ack"), limit: 3))

// While you're awake, do this again after `report.wait`. That's none if no keepalive will be due.
report = driver.keep_alive()
for id in report.silent { _ = driver.stop_keepalives(id) }
```

- **The chip matches replies itself,** exactly, and uses no wake-up slot for them. So `Watch.new`
  fails with `:pattern_too_wide` unless the tested bytes lie within 16 in a row. It fails with
  `:limit_too_low` for a limit below 1.
- **A packet that matches answers all the keepalives so far,** in every mode, even if it's filtered
  or finds the queue full. It may answer several connections. It's otherwise like any other packet,
  so it only wakes you if it matches a wake-up slot.
- **A connection goes silent** when either side is about to send a keepalive and as many as the
  limit are unanswered. That keepalive isn't sent, nor any later one. A handover doesn't restart the
  count, and a late reply doesn't undo silence. One with no watch never goes silent.
- **It keeps its place until you stop it,** which returns its next number. The others carry on.

Silence wakes a sleeping computer at that moment, with no waking packet. Three calls report it, and
by the oldest they mean the one that was started first:

| Call | What it says | What comes first |
|-|-|-|
| `handle_wake` | `:stay_awake(:silent(id))`, for the oldest | A message that it has read |
| `suspend` | `:silent(id)`, for the oldest, until you've stopped them all | `:packets_waiting` |
| `keep_alive` | `silent` lists them all, oldest first, while you're awake | |

## Changing a keepalive
When you move to another network, give the connection its new keepalive. Don't stop it and start it
again, since that forgets how many keepalives were unanswered, and can hide a dead server.

```stet
moved = Keepalive.new(new_frame, 50s, sequence_at: 1)
if not driver.change_keepalives(chat, moved) { Log.line("that connection has been stopped") }
report = driver.keep_alive()  // The wait from an earlier report may be too long now.
```

- **It's the same connection,** with its id, its age and its watch. Unanswered keepalives still are,
  and a silent one stays silent. It takes no further place, so this works on a full chip.
- **Later keepalives are made from the new template,** whichever side sends them. It may have
  another length and other offsets, and may gain or lose a checksum.
- **The numbers carry on,** even if none has been sent yet. The template's own is overwritten, so
  put any number there, with a checksum that's right for the frame as you give it.
- **The next is due the new interval after the last,** or at once if that time has passed or there
  was none. The call itself sends nothing. So a shorter interval also leaves the server less time to
  answer the last one, before the connection goes silent.

Like stopping, it fails with `Asleep` or `ChipReset` even if there's no such connection. A change
that fails leaves the connection as it was.

## If the chip is reset
A chip whose firmware crashes starts again with its counts at 0. A call that finds any count lower
than the driver last read it fails with `ChipReset`. That driver gives the chip no more commands,
and every call that needs the chip fails in the same way, `stop_keepalives` included. To recover:
1. Call `receive` until it fails with `ChipReset` too. It first returns the packets that had already
   been read, even if the driver was asleep.
2. Attach a new driver, and give it your patterns and your sample again. That drops the packets that
   have come since the reset.
3. Agree on a keepalive number with each server, or reconnect, and call `start_keepalives`. The
   driver can't know what the chip sent or heard just before the reset.

There are three limits:
- A reset doesn't wake the computer. Until you wake for a reason of your own and call `resume`, no
  message wakes you and no keepalive is sent.
- A reset that leaves no count lower isn't noticed. That's so if the counts were all 0 when they
  were last read, or have caught up since. Packets may then be missed, and keepalives misnumbered,
  and the connections that were already started are no longer watched.
- Nothing is promised of a call during which the chip is reset.

## What's proved
**Patterns, slots and frames**
- A pattern from `exact`, `masked` or `all_of` matches just the packets that you described. It's
  only refused for a mask of the wrong size, a byte that's out of reach, or parts that no packet
  could match together.
- Every packet that matches a pattern also matches one of the plan's slots, and the plan has no more
  slots than the chip does.
- Numbering a keepalive changes only its number and its checksum. The checksum still adds up, if the
  template's did and covers the number. With its own number, it's your template, byte for byte.
- A keepalive's template is accepted just when its interval is positive, its number and any checksum
  are inside the frame and apart, and that checksum isn't 0.
- A watch takes just the packets that match your pattern for replies. It's refused just when that
  pattern is too wide or the limit is below 1, each with its own error.

**Each call, on any `Radio`**
- Only `register` and `unregister` change the patterns, each by the one that you name.
- Only `start_keepalives` and `stop_keepalives` add or remove a connection, one at a time, and a
  call that fails does neither. `TooManyConnections` comes just when every place is taken and
  there's no other error.
- A driver never gives two patterns the same id, nor two connections.
- `change_keepalives` replaces the template of the connection that you name, and nothing else. It
  sends nothing, and leaves the watch and the unanswered keepalives alone. It returns false just
  when there's no such connection.
- A change fails just when the driver is asleep or has seen a reset, or the bus fails. Every
  connection is then as it was.
- Before `suspend` tells the chip to sleep, it loads slots that cover the patterns, and each
  connection's next number.
- `suspend` says that packets are waiting just when it holds one that matches a pattern. Otherwise
  it names the oldest silent connection, if there is one, or else reports a loss, if there's a new
  one. It only stays awake for one other reason: the chip refused four tries to arm it. A loss that
  you've been told of never makes the chip refuse.
- When `suspend` sleeps, it hands back every packet that has been read and not delivered, and none
  of them matches a pattern. Any other outcome keeps them all.
- A false alarm returns every packet that has been read and not delivered, and none of them matches
  a pattern. The chip has said that it's asleep again, and wasn't resumed or reloaded on the way.
- If `handle_wake` has read a message, it names the oldest pattern that matches the first one.
  Otherwise it names the oldest silent connection, if there is one. It only stays awake for three
  other reasons: there's a new loss, the chip refused four tries to arm it, or it or the driver was
  awake already.
- While the driver is awake, `keep_alive` sends one keepalive for each connection that's due by the
  chip's clock and isn't silent, and no others.
- `keep_alive` returns the time until the next is due, and just the silent connections, oldest
  first. That's proved of what the chip last told it. That it asks again after sending is only
  tested.
- Once a driver reads one of the chip's `counters` lower than before, it gives the chip no more
  commands. That call and every later one fail with `ChipReset`, except for `unregister`,
  `set_sample` and `plan`, and for `receive` while it has a packet left to return.
- No call fails with `ChipReset` unless one of those counters has gone down.

**A driver's whole life, on a model of the chip** (proofs/life.stet). These hold after any calls in
any order, with any packets and keepalives between commands, and whichever commands fail on the bus.
- Unless the chip is awake, its slots cover every registered pattern.
- From `receive`, `suspend` and false alarms, you get the packets that the chip has kept since
  `attach`: once each, in order and with none skipped. So the waking packet comes ahead of later
  ones. A packet that's filtered or finds the queue full isn't kept.
- The chip never sleeps on a packet that's unread. While the driver is awake, `receive` only returns
  none once you have every packet that was kept before the call. `suspend` has read all of those
  before it decides.
- The chip never sleeps on a loss that you haven't been told of. Only `:packets_lost` from a call
  that succeeds tells you, and it covers every loss so far.
- Each of a connection's keepalives is its template with the next number, whichever side sends it,
  and whatever happens to the other connections. The numbers begin at that of the template that you
  started it with, and carry on through every change.
- Once a change has succeeded, only the new template is used. After one that fails, only the old is.
- No keepalive is sent after `stop_keepalives`, which returns the number that would have come next.
- The chip is never asleep while a connection is silent, and no more of a connection's keepalives go
  unanswered in a row than your limit. A change doesn't undo silence.
- A connection is only called silent if you had it watched, and as many of its own keepalives as the
  limit went unanswered in a row.
- The driver never gives a command in the wrong mode, reads a packet or uses a place that isn't
  there, or loads more slots than there are.

**Where the proofs stop**
- The last group assumes that the chip behaves like proofs/chip.stet, which is radio.stet's contract
  as a program. That model has no clock, and is never reset.
- It's the chip that counts unanswered keepalives and goes silent. That it does so rightly is
  assumed, and what's proved is the driver's part.
- Nothing carries over to a second `attach`. A new driver's ids start again, so an old id may name
  another pattern or connection.
- The proofs are about calls that return or fail, and don't show that a call won't panic or run
  forever. Some indexes and sums are checked at run time, and so is the planner's choice of a slot
  for each pattern.

## What's only tested
- That each merge admits the least sample traffic, that slots are no looser than that, that no plan
  admits more than one for fewer slots, and that slots follow a new sample or a removed pattern. The
  planner is compared with a plain one.
- That each connection's keepalives are on time, before a change and after it, with its first due at
  once, that silence wakes the computer at that very moment, that a packet is only lost when a whole
  queueful is undelivered, that packets that match no slot never make `suspend` say `:too_busy`, and
  that the chip is awake after a refusal. Generated lifetimes check these on the simulated radio,
  along with the proved rules, with packets, time and bus failures between any two of the driver's
  commands.
- That the computer gets to sleep once you've dealt with each refusal, that a false alarm takes
  three commands, and that on a chip that wasn't reset, a call only fails if the bus does, the
  driver is asleep or the chip is full.
- That a call that fails and is made again leaves the chip as much room. A driver on a failing bus
  is compared with one on a good bus.
- The first example's loop, through bursts, streams of strays and a server that dies.
- That a driver notices a reset of the simulated radio between any two calls, unless no count is
  lower, and that a new driver then works.
- The simulated radio, and that it answers commands as the proofs' model does.

## Speed
These are from bench/main.stet, on one core. A plan is only made after the patterns or the sample
change. `suspend` sends no keepalive and reads no packet while it makes one, so if you have hundreds
of patterns, call `plan` at a time that suits you.

| Patterns | Sample packets | A plan | A false alarm |
|-:|-:|-:|-:|
| 32 | 10,000 | 4 ms | 0.2 µs |
| 256 | 100,000 | 0.2 s | |
| 1,000 | 100,000 | 3 s | 5 µs |

A plan's time and memory grow with at least the square of the number of patterns: 5,000 patterns
against 10,000 packets took 41 s and 0.9 GB. It's also slower if most of the sample nearly matches.
For 1,000 patterns of about 40 bytes and 100,000 such packets, it took 18 s when they differed in
one field, and 205 s when they differed in random places. Unless a plan has no false alarms, it
takes as long as the plan for one slot, however many the chip has.
