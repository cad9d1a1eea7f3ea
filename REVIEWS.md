# Reviews

## 2027-01-09, at b73d15f
**No bug found.** The gaps below are all named in README.md or NOTES.md, or follow from the ticket.

What I tried, with callers that aren't committed:
- 1,500 plans against a separate brute-force planner, with repeated and empty patterns, short
  packets, samples of 511 to 513 packets, and offsets up to 65,535. All agreed.
- 13,249 numbered keepalives against checksums worked out afresh, with odd offsets and lengths, and
  numbers of 0 and 0xffffffff. All agreed.
- The generated lifetimes on three other chips: queues of 0 to 2, 1 to 5 places, and 1 to 3 slots.
- The ticket's story of a change every minute (the dead server is named at the next suspend),
  intervals of 1 µs and the largest, the largest limit, and patterns of 65,536 bytes.
- Plan times for 14 shapes of traffic, the demo, and README.md's first example from another project.

I didn't try a reset in the middle of a call, of which nothing is promised.

### For the owner to decide
Worst first. A is the keepalive `aa00000001`, every 30 s.

1. **A reset in the first sleep on a new chip isn't noticed, and hides a dead server.** The counts
   were all 0 when last read, as they are if you attach, start a connection and suspend. I started A
   with a watch and a limit of 3, and the chip was reset after 121 keepalives. `resume`,
   `change_keepalives` and `suspend` all succeeded. The numbers began again at 1, and 961 keepalives
   went unanswered in eight hours with no wake. Counts that catch up hide a reset too: I received
   two packets, the chip was reset, "call 1" to "call 3" came, and I only got "call 3".
2. **No reset wakes the computer.** For the hour after that reset, "call 1" didn't raise the wake
   line, and no keepalive was sent.
3. **An id from before a reset names another connection after it.** I started A, had `ChipReset`,
   attached a new driver and started `bb00000064`. Changing A's old id to `dd00000002` returned
   true, and `dd00000064` went out in place of the other server's keepalive. Only NOTES.md warned of
   this, and README.md's steps for recovery don't say to throw the old ids away.
4. **A change can get a live server called silent,** in two ways.
   - The watch can't follow a move. A was watched for "ack" at offset 42, with a limit of 3. After a
     change, every keepalive was answered at offset 62, as it would be on going from IPv4 to IPv6.
     A went silent at 120 s. The only way to get a new watch is to stop and start again.
   - A shorter interval cuts short the time for a reply. A, with a limit of 1, sent at 0 s and was
     changed at 6 s to every 5 s. `keep_alive` listed it as silent at once, and sent no new frame.
5. **Some ordinary plans take minutes.** With 8 slots, patterns of the form
   `room=123&type=chat-message&user=045` (each number random below 300), and 100,000 sample packets
   of that form, 250 patterns took 2.3 s, 500 took 25 s and 1,000 took 266 s. That's more than the
   cube. For 1,000 of the form `123&user=045`, which fits in a slot, it took 8.5 s. README.md warns
   of 205 s, but for patterns that differ in random places. Each `register` or `unregister` means
   a new plan, and an awake driver sends no keepalive while it makes one.
6. **A message that's lost while awake only shows in a counter.** 32 strays filled the queue, and
   "call 1" came. README.md's loop received the strays and went to sleep, with
   `counters.arrivals.lost` at 1. The same loss after a wake gives `:packets_lost`.
7. **A watch whose pattern has no tests takes any packet for a reply.** With `Pattern.exact(0, "")`
   and a limit of 1, adverts answered for a dead server for eight hours.
8. **A change ignores its template's number,** which is NOTES.md's open question. I started A and at
   once changed it to `dd00000064`. The first keepalive was `dd00000001`.

Already settled by the owner, and as described: `attach` drops an unread waking message, and a
message that causes the fourth refusal to arm the chip is received under `:too_busy`.

### What's called proved
README.md said more than the claims do in three places. The driver is right in the first two, and
the tests catch each slip.
- With `<=` for the first `<` in `has_unread`, `suspend` never names a silent connection, and says
  `:packets_waiting` for ever. `stet prove` still passes.
- Without its second status, `keep_alive` reports on the time before it sent, so it misses a
  connection that has just gone silent. `stet prove` still passes.
- "A count that's lower" only covers `counters`. A place's own count of keepalives isn't compared.
  I could only make that one alone go down by commanding the reset chip behind the driver's back.
