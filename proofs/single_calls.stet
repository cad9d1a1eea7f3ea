// Rules about one call of the real driver on the model of the chip.
//
// Nothing calls these functions. Each is a statement for the prover: its name gives the rule, its
// body makes the call, and its claim says what's true afterward. That's proved for any driver and
// any witness, so it holds at every point of a Life.
//
// They aren't claims of the Life's own methods because they need no protocol, and because the
// prover only finds those methods' proofs while their claims are few and short.

import ../radio { Radio }
import ../wakeful { ConnectionId, Driver, SuspendOutcome, Wake }
import ./witness { Witness }

// If this is the connection in the place that the witness follows, the chip has it as silent.
spec fn is_rightly_called_silent(driver: Driver, witness: Witness, id: ConnectionId) -> Bool {
  driver.connections.places[witness.place]?.id != id or witness.chip.places[witness.place].is_silent
}

pub fn suspend_names_only_the_silent(edit driver: Driver, edit witness: Witness) -> SuspendOutcome {
  proved require driver.connections.places.size == witness.place_count
  claim if succeeds and result is :silent(id) { is_rightly_called_silent(driver, witness, id) }

  proof unfold Driver.suspend
  with Radio = edit witness { driver.suspend() }
}

pub fn wake_names_only_the_silent(edit driver: Driver, edit witness: Witness) -> Wake {
  proved require driver.connections.places.size == witness.place_count
  claim if succeeds and result is :stay_awake(:silent(id)) {
    is_rightly_called_silent(driver, witness, id)
  }

  proof unfold Driver.handle_wake
  with Radio = edit witness { driver.handle_wake() }
}

pub fn keep_alive_lists_only_the_silent(
  edit driver: Driver,
  edit witness: Witness,
) -> List<ConnectionId> {
  proved require driver.connections.places.size == witness.place_count
  claim if succeeds {
    every id in result { is_rightly_called_silent(driver, witness, id) }
  }

  with Radio = edit witness { driver.keep_alive().silent }
}

// It does so whatever it decides. Its own claim says that a message among them is reported first.
pub fn suspend_reads_every_earlier_packet(edit driver: Driver, edit witness: Witness) {
  // This leads the prover to the loops' invariant.
  claim witness.chip.kept.size >= (old witness).chip.kept.size
  claim if succeeds {
    driver.waking_read + driver.queued_read >= (old witness).chip.kept.size
  }

  proof unfold Driver.suspend
  _ = with Radio = edit witness { driver.suspend() }
}
