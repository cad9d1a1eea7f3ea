// A chip that's easy to fool and to fill, and a driver that sleeps on it.

import wakeful { Driver, PatternId, Wake }
import wakeful/simulator { SimulatedRadio }
import ./helpers { asleep_listening_for }

pub fn small_radio() -> SimulatedRadio { SimulatedRadio.new(slot_count: 1, queue_size: 4) }

// The two patterns share the small radio's only slot, which then admits "ring0" and "ring3" too.
pub fn asleep_for_two_rings() -> Driver { asleep_listening_for(["ring1", "ring2"]) }

// The wake that "ring2" causes.
pub const second_ring: Wake = :stay_awake(:message(PatternId(1)))
