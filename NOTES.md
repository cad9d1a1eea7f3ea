# Notes

## Rules that must always hold
All but the last are about a chip that hasn't been reset.

1. I never sleep through a packet that I asked for. Whatever matches a registered pattern also
   matches a loaded slot, and I never go to sleep on a message that I haven't received, even one
   that's queued behind a stray.
2. Every packet that the chip keeps reaches me once and in order, whether it's received or handed
   back. So the one that woke me comes ahead of the ones after it.
3. I never go to sleep on a loss that I haven't been told of. A refusal or a wake for lost packets
   tells me of all the losses so far. Nothing else does, nor any call that fails.
4. A stray packet doesn't keep me awake. However often packets come that match no slot, they only
   stop me suspending by overflowing the queue.
5. Each merge lets in as little of my sample traffic as any other merge would have, and no plan
   lets in more of it than the plan for fewer slots.
6. Each server sees its own keepalive numbers with no gap and no repeat, whether the chip or the
   driver sends them, however often they change over, and however other connections come and go.
   Changing a keepalive carries the numbers on, and affects no other connection. Once a change has
   succeeded, neither side sends the old frame again. One that fails leaves the connection as it
   was.
7. I never sleep on through a connection's silence, and one whose every keepalive is answered before
   the next is never called silent. Changing its keepalive forgets neither its unanswered
   keepalives nor its silence.
8. A command that fails on the bus breaks none of these, whether or not the chip carried it out.
   Once I've made the call again, the chip has as much room as if nothing had failed.
9. Once the chip's counts show a reset, I'm told, and that driver sends nothing more. I still get
   the packets that it had read, once each and in order. A chip that wasn't reset is never said to
   have been, whatever arrives and whatever fails on the bus.

## Other rules

### Patterns and plans
- A pattern tests bits in a packet's first 65,536 bytes. A packet that ends before a tested byte
  doesn't match, and a pattern with no tests matches everything. It's only refused for a mask of the
  wrong size, a byte that's out of reach, or parts that no packet could match together.
- A merge costs the sample packets that all the slots together would admit after it, so traffic
  that another slot already lets in isn't charged twice.
- A pattern that's too long for a slot keeps the 16 bytes that admit the fewest of the sample's
  strays. When the sample can't tell two windows apart, the one that keeps more bits wins.
- When it can't tell two merges apart, a pattern that adds nothing to another is merged into that
  one first. Otherwise the merged pattern with more bits wins, counting those outside its window.
- Merging goes on after the patterns fit. Of the plans on the way, I get the one with the fewest
  false alarms, and among equals the one with the most slots. So unless a plan has no false alarms,
  it takes as long as the plan for one slot.
- With no patterns, no packet wakes the computer, though keepalives still go out and silence does.
- Patterns can't be added, nor keepalives started, changed or stopped, while the driver is asleep. A
  pattern that's removed then stays in its slot until the next suspend, and causes false alarms.

### Packets, sleeping and waking
- Once woken, and while awake, the chip queues every packet. Those that don't fit are lost, and are
  counted in `counters.arrivals.lost`.
- While the driver is awake, `receive` only returns none once I have every packet that was kept
  before the call. `suspend` reads all of those before it decides.
- During `suspend`, a packet that matches no slot may be dropped, even if the call then refuses.
  After one that fails, that may go on until the next call that needs the chip.
- `suspend` and a wake each try four times to arm the chip, and then say `too_busy`. If a message
  got in the way of the last try, `suspend` says that packets are waiting. In a wake, that message
  is received under `too_busy`, or under `silent` if a connection is. So is one that comes after the
  wake has found a silence.
- A wake for a message names the oldest pattern that matches the first wanted packet.
- A wake while the driver is awake reports a message or a silence, but leaves a loss to `suspend`.
- Losses count from when `attach` reads the chip's counts. A new driver has none of an earlier one's
  patterns or connections.

### Keepalives
- A template needs a positive interval, and its number and any checksum have to be inside the frame
  and apart. The last reason to refuse one is a checksum of 0, which means "none" in UDP and is a
  real sum in TCP. I leave out the offset if there's none, or write a real sum of 0 as 0xffff, which
  is also how it's sent.
- Each start adds a connection that begins at its template's number, even if another has the same
  template. A number has 32 bits, is big-endian and wraps around to 0.
- A chip holds a fixed number of connections, and the simulated one 4 by default. Being full is the
  last reason to refuse a start. Stopping one frees its place, and returns its next number.
- A connection's first keepalive is due at once, and each later one an interval after its own last,
  whichever side sent that. One that's late isn't made up for, and the numbers go on from the last.
- `keep_alive` sends at most one keepalive for each connection. If another falls due while it's
  sending, it returns a wait of 0.
- A change sends nothing, and works on a full chip. The connection keeps its id and its age, and
  never takes up the new template's number. Its frame may have another length, other offsets and a
  checksum or none. Its next keepalive is due the new interval after its last, or at once if that
  has passed or it has sent none, so a shorter interval leaves the server less time to answer.
- Changing or stopping a connection that isn't there returns false or none, unless the call fails.

### Silence
- A reply pattern's tested bytes have to lie within 16 in a row, and the limit has to be at least 1.
  If neither is so, the error is the pattern's. Any packet answers a pattern with no tests.
- A reply answers all the keepalives so far, in every mode, even if it's filtered or finds the queue
  full. It may answer several connections. A watch uses no slot, so a reply only wakes me if it
  matches one as well.
- A connection only goes silent when a keepalive is about to be sent. So a reply still counts after
  the next keepalive was due, if that hasn't been tried yet. One with no watch never goes silent.
- A silent connection sends nothing more, and a late reply doesn't undo that. It keeps its place
  until I stop it, and the others carry on. Silence wakes the computer with no waking packet.
- `suspend` and a wake name the oldest silent connection, and `keep_alive` lists them oldest first.
  The oldest is the one that was started first, whichever went silent first.

### Resets
- A driver that has seen a reset isn't asleep, and its `counters` stay as they were before it.
  `keep_alive` then fails even with no keepalives, while `unregister`, `set_sample` and `plan` work.
- A `receive` that finds a reset itself still returns a packet, if it holds one. The error comes
  once they've all been returned, or from any other call.
