# Notes

## Open questions
- **Is a false alarm's packet "delivered"?** The spec says that the waking packet is delivered
  once, and also that a false alarm goes quickly back to sleep. We do both: a false alarm's packets
  are returned with the verdict, in order, and never reach the receive queue.
- **What does a merge "admit"?** We count the sample packets that all the slots together would
  admit after it, so traffic that another slot already lets in isn't charged twice.

## Rules that must always hold
1. I never sleep through a packet that I asked for: whatever matches a registered pattern also
   matches a loaded slot.
2. The packet that woke me reaches me once, ahead of the ones that came after it.
3. My server sees keepalive numbers with no gap and no repeat, whether the chip or the driver sends
   them, and however often they change over.
4. A stray packet doesn't keep me awake, and a message that's queued behind one isn't missed.
5. Each merge lets in as little of my sample traffic as any other merge would have.
6. A command that fails on the bus breaks none of these, whether or not the chip carried it out.
