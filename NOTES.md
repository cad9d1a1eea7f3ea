# Notes

## Rules that must always hold
All but the last are about a chip that hasn't been reset.

1. I never sleep through a packet that I asked for. Whatever matches a registered pattern also
   matches a loaded slot, and I never go to sleep on a message that I haven't received, even one
   that's queued behind a stray.
2. Every packet that the chip keeps reaches me once and in order, whether it's received or handed
   back. So the one that woke me comes ahead of the ones after it.
3. I never go to sleep on a loss that I haven't been told of. A refusal or a wake for lost packets
   tells me of all the losses so far. Nothing else does, nor any call that fails.
4. A stray packet doesn't keep me awake. However often packets come that match no slot, they only
   stop me suspending by overflowing the queue.
5. Each merge lets in as little of my sample traffic as any other merge would have, and no plan
   lets in more of it than the plan for fewer slots.
6. Each server sees its own keepalive numbers with no gap and no repeat, whether the chip or the
   driver sends them, however often they change over, and however other connections come and go.
   Changing a keepalive carries the numbers on, and affects no other connection. Once a change has
   succeeded, neither side sends the old frame again. One that fails leaves the connection as it was.
7. I never sleep on through a connection's silence, and one whose every keepalive is answered before
   the next is never called silent. Changing its keepalive forgets neither its unanswered
   keepalives nor its silence.
8. A command that fails on the bus breaks none of these, whether or not the chip carried it out.
   Once I've made the call again, the chip has as much room as if nothing had failed.
9. Once the chip's counts show a reset, I'm told, and that driver sends nothing more. I still get
   the packets that it had read, once each and in order. A chip that wasn't reset is never said to
   have been, whatever arrives and whatever fails on the bus.

## Other rules
- A pattern tests bits in a packet's first 65,536 bytes. A packet that ends before a tested byte
  doesn't match, and a pattern with no tests matches everything.
- A merge costs the sample packets that all the slots together would admit after it, so traffic
  that another slot already lets in isn't charged twice.
- A pattern that's too long for a slot keeps the 16 bytes that admit the fewest of the sample's
  strays. When the sample can't tell two windows apart, the one that keeps more bits wins.
- When it can't tell two merges apart, a pattern that adds nothing to another is merged into that
  one first. Otherwise the merged pattern with more bits wins, counting those outside its window.
- Merging goes on after the patterns fit. Of the plans on the way, I get the one with the fewest
  false alarms, and among equals the one with the most slots.
- With no patterns, no packet wakes the computer, though keepalives still go out and silence does.
- Patterns can't be added, nor keepalives started, changed or stopped, while the driver is asleep. A
  pattern that's removed then stays in its slot until the next suspend, and causes false alarms.
- Once woken, and while awake, the chip queues every packet. Those that don't fit are lost, and are
  counted in `counters.arrivals.lost`. That only happens while a whole queueful is undelivered.
- During `suspend`, a packet that matches no slot may be dropped, even if the call then refuses.
  After one that fails, that may go on until the next call that needs the chip.
- `suspend` tries four times to arm the chip, as a wake does, and then says `too_busy`. If a message
  got in the way of the last try, it says that packets are waiting.
- A packet that's lost during `attach`, once that has read the chip's counts, is reported.
- A false alarm's packets are returned with the verdict, in order, and `receive` never returns them.
- The computer stays awake after a false alarm if the queue overflowed, since a message may have
  been lost, or if new packets got in the way of four tries to arm the chip.
- In a wake, a message that causes the fourth refusal to arm the chip is received under `too_busy`,
  or under `silent` if a connection is. So is one that comes after the call has found a silence.
- A wake for a message names the oldest pattern that matches the first wanted packet.
- Each start adds a connection that begins at its template's number, even if another has the same
  template. A number has 32 bits, is big-endian and wraps around to 0.
- A keepalive's checksum is never sent as 0, which in UDP means "no checksum", but as 0xffff.
- A connection's first keepalive is due at once, and each later one an interval after its own last,
  whichever side sent that. One that's late isn't made up for, and the numbers go on from the last.
- A changed connection keeps its id, its age, its watch and its place. Its next keepalive is due the
  new interval after its last, or at once if that has passed or it has sent none. The change itself
  sends nothing.
- A change never takes up its template's number. To begin at another, stop it and start again.
- `keep_alive` sends at most one keepalive for each connection. If another falls due while it's
  sending, it returns a wait of 0.
- The oldest silent connection is the one that was started first, whichever went silent first.
- A connection only goes silent when a keepalive is about to be sent. So a reply still counts after
  the next keepalive was due, if that hasn't been tried yet.
- A reply pattern with no tests is accepted, and any packet answers it. If a pattern is too wide and
  the limit is below 1, the error is the pattern's.
- A driver that has seen a reset isn't asleep, and its `counters` stay as they were before it.
  `keep_alive` then fails even with no keepalives, while `unregister`, `set_sample` and `plan` work.
- A `receive` that finds a reset itself still returns a packet, if it holds one. The error comes
  once they've all been returned, or from any other call.
- `attach` starts afresh. It drops the packets that the chip already holds, and doesn't know the
  next keepalive numbers. Its ids start again, so an id from an earlier driver names one of the new
  driver's patterns or connections.
