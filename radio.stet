// The chip, as the driver sees it. To drive other hardware, provide this port. Its operations can't
// wait.
//
//   awake --start_filtering--> filtering --suspend--> asleep
//   asleep --a packet matches a slot, or silence--> woken --rearm--> asleep
//
// `resume` returns to awake from any mode. A command that fails has either been carried out in full
// or not at all, and isn't carried out later. The driver can't tell which, so the chip counts all
// that happens, and the driver reads those counts and keeps none of its own. A count only goes
// down if the chip is reset, which is how the driver finds out, so none may wrap around.

pub module

import ./keepalive { Keepalive }
import ./plan { SlotCount }
import ./slot { Slot }
import ./watch { Watch }

pub type Mode =
  // Every packet is queued, and the driver sends the keepalives.
  | awake
  // On the way to sleep. A packet is only queued if it matches a slot, so that other traffic can't
  // keep the driver from catching up. Nobody sends keepalives.
  | filtering
  // A packet is dropped unless it matches a slot. The chip sends the keepalives.
  | asleep
  // The wake line is raised. If a packet did that, it's held in a buffer of its own. Every later
  // packet is queued. The chip still sends the keepalives.
  | woken

// In these modes, the chip stands in for the driver and sends the keepalives.
pub fn Mode.is_chip_in_charge(self) -> Bool { self is :asleep | :woken }

// What has become of the packets that the slots didn't drop. All counts start at power-on.
pub data Arrivals {
  // Woke the computer. The chip holds the latest of them.
  waking: Size = 0,
  // Went into the queue, where they're numbered from 0.
  queued: Size = 0,
  // Found the queue full.
  lost: Size = 0,
}

pub data Counters {
  arrivals: Arrivals = Arrivals {},
  // Packets that matched no slot while the chip was filtering or asleep.
  filtered: Size = 0,
  keepalives_by_chip: Size = 0,
  keepalives_by_driver: Size = 0,
}

pub fn Counters.keepalives_sent(self) -> Int { @keepalives_by_chip + @keepalives_by_driver }

// The chip has a fixed number of places, each for one connection. They're numbered from 0.
pub type ConnectionCount = Size where it > 0

pub data PlaceStatus {
  // The keepalives that either side has sent from this place since power-on.
  sent: Size,
  // The time since the last of them, if there has been one since the place was opened.
  since_keepalive: Duration?,
  // A keepalive was about to be sent, by either side, when as many as the watch's limit were
  // unanswered. The chip drops that one and all later ones, and wakes the computer if it's asleep.
  is_silent: Bool,
}

// The chip's state at one instant. It lists every place, whether or not it's in use.
pub data Status { mode: Mode, counters: Counters, places: List<PlaceStatus> }

// The chip sends `keepalive.numbered(next_sequence)` once an interval has passed since the place's
// last keepalive, or at once if there's none, and adds 1 to the number each time.
pub data Offload { keepalive: Keepalive, next_sequence: u32 }

pub data BusError {}

pub BusError is Shown {
  fn text(self) -> Text { "the radio didn't acknowledge a command" }
}

pub port Radio {
  slot_count() readonly -> SlotCount
  status() -> Status fails BusError

  // Reading a packet doesn't remove it, so a read that fails can be repeated.
  read_waking_packet() -> List<u8> fails BusError
  read_queued_packet(number: Size) -> List<u8> fails BusError

  // Makes room in the queue, by dropping the packets with lower numbers.
  release_before(number: Size) fails BusError

  // This and the next two are only for a chip that's awake. It readies a place for a new
  // connection, and forgets all about the last one, except for `sent`. The watch sees every packet
  // in every mode, even one that's then filtered or lost.
  open_place(place: Size, watch: Watch?) fails BusError

  // Sends the frame, unless the place is silent or goes silent instead. That's left to the chip,
  // since a reply may have come after the driver's last status.
  send_keepalive(place: Size, frame: [u8]) fails BusError

  // Loads the slots, and filters by them from now on. What's already queued stays.
  start_filtering(slots: [Slot]) fails BusError

  // This is only for a chip that's filtering. There's an entry for each place, and the chip sends
  // nothing from those that have none. They stay until they're replaced.
  load_keepalives(offloads: [Offload?]) fails BusError

  // These put a chip that's filtering, or woken, to sleep, and empty its queue. They do nothing and
  // return false unless its arrivals are still `seen`, so no packet is left behind unread. They
  // also refuse while a place that has a keepalive loaded is silent.
  suspend(seen: Arrivals) -> Bool fails BusError
  rearm(seen: Arrivals) -> Bool fails BusError

  resume() fails BusError
}
