# Reviews

## 2027-01-09, at b73d15f
**No bug found.** The gaps below are all named in README.md or NOTES.md, or follow from the ticket.

What I tried, with callers that aren't committed:
- 1,500 plans against a separate brute-force planner, with repeated and empty patterns, short
  packets, samples of 511 to 513 packets, and offsets up to 65,535. All agreed.
- 13,249 numbered keepalives against checksums worked out afresh, with odd offsets and lengths, and
  numbers of 0 and 0xffffffff. All agreed.
- The generated lifetimes on three other chips: queues of 0 to 2, 1 to 5 places, and 1 to 3 slots.
- The ticket's story of a change every minute (the dead server is named at the next suspend),
  intervals of 1 µs and the largest, the largest limit, and patterns of 65,536 bytes.
- Plan times for 14 shapes of traffic, the demo, and README.md's first example from another project.

I didn't try a reset in the middle of a call, of which nothing is promised.

### For the owner to decide
Worst first. A is the keepalive `aa00000001`, every 30 s.

1. **A reset in the first sleep on a new chip isn't noticed, and hides a dead server.** The counts
   were all 0 when last read, as they are if you attach, start a connection and suspend. I started A
   with a watch and a limit of 3, and the chip was reset after 121 keepalives. `resume`,
   `change_keepalives` and `suspend` all succeeded. The numbers began again at 1, and 961 keepalives
   went unanswered in eight hours with no wake. Counts that catch up hide a reset too: I received
   two packets, the chip was reset, "call 1" to "call 3" came, and I only got "call 3".
2. **No reset wakes the computer.** For the hour after that reset, "call 1" didn't raise the wake
   line, and no keepalive was sent.
3. **An id from before a reset names another connection after it.** I started A, had `ChipReset`,
   attached a new driver and started `bb00000064`. Changing A's old id to `dd00000002` returned
   true, and `dd00000064` went out in place of the other server's keepalive. Only NOTES.md warned of
   this, and README.md's steps for recovery don't say to throw the old ids away.
4. **A change can get a live server called silent,** in two ways.
   - The watch can't follow a move. A was watched for "ack" at offset 42, with a limit of 3. After a
     change, every keepalive was answered at offset 62, as it would be on going from IPv4 to IPv6.
     A went silent at 120 s. The only way to get a new watch is to stop and start again.
   - A shorter interval cuts short the time for a reply. A, with a limit of 1, sent at 0 s and was
     changed at 6 s to every 5 s. `keep_alive` listed it as silent at once, and sent no new frame.
5. **Some ordinary plans take minutes.** With 8 slots, patterns of the form
   `room=123&type=chat-message&user=045` (each number random below 300), and 100,000 sample packets
   of that form, 250 patterns took 2.3 s, 500 took 25 s and 1,000 took 266 s. That's more than the
   cube. For 1,000 of the form `123&user=045`, which fits in a slot, it took 8.5 s. README.md warns
   of 205 s, but for patterns that differ in random places. Each `register` or `unregister` means
   a new plan, and an awake driver sends no keepalive while it makes one.
6. **A message that's lost while awake only shows in a counter.** 32 strays filled the queue, and
   "call 1" came. README.md's loop received the strays and went to sleep, with
   `counters.arrivals.lost` at 1. The same loss after a wake gives `:packets_lost`.
7. **A watch whose pattern has no tests takes any packet for a reply.** With `Pattern.exact(0, "")`
   and a limit of 1, adverts answered for a dead server for eight hours.
8. **A change ignores its template's number,** which is NOTES.md's open question. I started A and at
   once changed it to `dd00000064`. The first keepalive was `dd00000001`.

Already settled by the owner, and as described: `attach` drops an unread waking message, and a
message that causes the fourth refusal to arm the chip is received under `:too_busy`.

### What's called proved
README.md said more than the claims do in three places. The driver is right in the first two, and
the tests catch each slip.
- With `<=` for the first `<` in `has_unread`, `suspend` never names a silent connection, and says
  `:packets_waiting` for ever. `stet prove` still passes.
- Without its second status, `keep_alive` reports on the time before it sent, so it misses a
  connection that has just gone silent. `stet prove` still passes.
- "A count that's lower" only covers `counters`. A place's own count of keepalives isn't compared.
  I could only make that one alone go down by commanding the reset chip behind the driver's back.

## 2027-01-09, at 4eaf5a9: a second look
**No bug found.** Gaps 9 and 10 come closest, but NOTES.md's "Other rules" allow both. The code
hasn't changed since the review above, so its eight gaps stand.

What I tried, from another project that isn't committed:
- 10,000 scripts of 400 steps, with samples, long and short packets, and new drivers on a used chip.
  Each ran on a good bus, and again with 30% of commands failing and each failed call repeated. With
  room in the queue, every answer and frame was the same. With queues of 1 to 6, 196 differed, each
  first in how many packets were lost (gap 10).
- A reset before each command of `suspend`, `handle_wake`, `resume`, `receive` and the four
  keepalive calls, at 62 points in all.
- Streams of strays while trying to sleep, two drivers on one chip, and a `Radio` of my own.
- Plans with one argument changed. Shuffling and doubling the sample left the slots alone, and
  doubling the patterns left the false alarms alone, in 300 plans. More slots can be worse (gap 13).
- Plan times for 24 more inputs, such as identical patterns, consecutive ids and Wake-on-LAN
  packets. None took over 16 s, and each `false_alarms` agreed with a recount. One pattern of 65,536
  bytes against 100,000 packets of 60 bytes took 7 GB.
- `stet release`, the demo, and 50 plans in a development build and an optimized one, which agreed.

### For the owner to decide
Worst first, and numbered on from the list above.

9. **A steady stream of strays keeps an awake computer from sleeping,** though its slots would drop
   them all. I registered "call" and started A. "advert" came at every 8th command, and the others
   took 1 ms each. README.md's loop got `:packets_waiting` 31,250 times, and only slept when the
   stream ended after 262 s. It sent no keepalive in that time. Nor did the demo's loop with an
   advert at every 3rd command, since `receive` never returned none. Random arrivals are kinder: at
   one command in five, it slept within 126 commands, and at one in two, within 12,184. Each answer
   is as documented, but rule 4 says that a stray doesn't keep me awake.
10. **A bus failure can cost a message, even though the call is made again.** "call 1" woke the
    chip, 32 adverts filled the queue, and `suspend` said `:packets_waiting`. The third command of
    `receive` was lost, and a second `receive` returned "call 1". "call 2" came next, and was lost.
    Without the failure, it was received. README.md says that after a `BusError` "nothing has been
    lost", while NOTES.md allows a loss whenever a whole queueful is undelivered, as it was here.
11. **README.md's first example stops working after its first message.** It neither suspends again
    nor calls `keep_alive`. With "chat from Bob" and "call from Cy" added to its packets, it printed
    neither, and sent no keepalive after Ann's call. The demo has the whole loop, but callers are
    likelier to copy this one.
12. **An overflow during a wake isn't reported if there's another reason to wake.** A watched
    connection went silent, and then 32 adverts and "call 2" came. `handle_wake` said `:silent`, and
    the call only showed in `counters.arrivals.lost`. So it did after `:message` and after `resume`.
    This widens gap 6.
13. **A long pattern's 16 bytes are chosen with no regard to the other slots or patterns.**
    - More slots can mean more false alarms. I registered `room=N&type=chat-message&user=7` for N
      from 1 to 8. The sample had 90 packets from user 3 in each of those rooms, and 100 from user 7
      in room 9. One slot admitted 100 of them, and eight slots admitted 720.
    - With no sample, "POST /v1/notifications/call", ".../chat" and ".../mail" took three slots that
      all held "POST /v1/notific", so ".../advert" woke the computer. A sample of unrelated traffic
      gave the same slots. `false_alarms` was 0 both times.
14. **A reset in the middle of a call can leave a chip that looks alive and never wakes.** On a chip
    that had heard no packet, I reset it between `suspend`'s two loads. It said `:asleep`, 961
    keepalives went unanswered despite a limit of 3, and "call 9" didn't raise the wake line. At 22
    of the 62 points, the driver gave a command that the simulated radio panics at, such as reading
    a packet that isn't there. At 39, that call or the next gave `ChipReset`. One went unnoticed.
15. **A second `attach` doesn't stop the first driver.** Each started a connection and sent its
    first keepalive. The old driver's `keep_alive` then sent `aa00000003`, and the new one's server
    got 1 and then 3. Called while the new driver slept, it took the chip out of sleep, so "call 1"
    didn't raise the wake line. Neither driver gave an error.
16. **A `Radio` for other hardware can't wait.** One whose `status` calls `tasks.sleep` or `io.read`
    doesn't compile, since the port's operations have no `within`. README.md doesn't say so.
