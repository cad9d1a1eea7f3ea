// The driver's record of its connections, and what the chip's status means for them.

part of wakeful

pub type ConnectionId = distinct Int

// The driver doesn't count keepalives. It works out the next number from the chip's count of those
// that either side has sent from the place, so a handover or a failed command can't put the two out
// of step.
internal data Connection {
  id: ConnectionId,
  template: Keepalive,
  // The number that it began at, and the place's count then. Both outlast a change of template.
  first_sequence: u32,
  sent_before: Int,
}

fn Connection.next_sequence(self, place: PlaceStatus) -> u32 {
  @first_sequence +% u32.wrap(place.sent - @sent_before)
}

fn Connection.offload(self, place: PlaceStatus) -> Offload {
  Offload { keepalive: @template, next_sequence: @next_sequence(place) }
}

// How long it is until the next keepalive is due. It's 0 for one that's late, and none if there
// won't be another.
fn Connection.time_left(self, place: PlaceStatus) -> Duration? {
  if place.is_silent { return none }
  since = place.since_keepalive else return 0s
  if since < @template.interval { @template.interval - since } else { 0s }
}

internal type Connections {
  // The connection in each of the chip's places.
  internal readonly places: List<Connection?>,
  next_id: Int = 0,
}
  // No connection's id is given twice, and the older of two has the lower one.
  claim every place, entry in @places {
    if entry is some(connection) {
      Int(connection.id) < @next_id
        and every other in 0..place { @places[other]?.id != connection.id }
    }
  }

fn Connections.is_empty(self) -> Bool { @places.all(entry => entry is none) }

fn Connections.free_place(self) -> Size? { @places.find_where(entry => entry is none) }

fn Connections.place_of(self, id: ConnectionId) -> Size? {
  claim if result is some(place) { place < @places.size }

  @places.find_where(entry => entry?.id == id)
}

fn Connections.add(
  edit self,
  place: Size,
  take template: Keepalive,
  status: Status,
) -> ConnectionId {
  id = ConnectionId(@next_id)
  @next_id += 1
  first_sequence = template.first_sequence()
  sent_before = status.places[place].sent
  @places[place] = Connection { id, template, first_sequence, sent_before }
  id
}

// Returns false if there's no such connection.
fn Connections.change(edit self, id: ConnectionId, take template: Keepalive) -> Bool {
  place = @place_of(id) else return false
  if edit @places[place] is some(connection) { connection.template = template }
  true
}

// Returns its next number, or none if there's no such connection.
fn Connections.remove(edit self, id: ConnectionId, status: Status) -> u32? {
  place = try @place_of(id)
  @places[place].take().map(connection => connection.next_sequence(status.places[place]))
}

fn Connections.offloads(self, status: Status) -> List<Offload?> {
  claim are_offloads_for(@places, status, result)

  var offloads = List<Offload?>()
  for place, entry in @places {
    invariant are_offloads_for(@places[..place], status, offloads)

    offloads.push(entry.map(connection => connection.offload(status.places[place])))
  }

  offloads
}

spec fn are_offloads_for(connections: [Connection?], status: Status, offloads: [Offload?]) -> Bool {
  offloads.size == connections.size and every place, entry in connections {
    if entry is some(connection) {
      status.places.get(place) is some(state) and offloads[place] == connection.offload(state)
    } else {
      offloads[place] is none
    }
  }
}

// Returns whether any were due.
inline fn Connections.send_due(self, status: Status) -> Bool fails BusError {
  claim if succeeds {
    every place in 0..@places.size {
      is_due(@places, status, place) == (Radio.send_keepalive(place, _) returned _)
    }
  }

  var was_any_due = false
  for place, entry in @places {
    connection = entry else continue
    state = status.places[place]
    if connection.time_left(state) == 0s {
      Radio.send_keepalive(place, connection.template.numbered(connection.next_sequence(state)))
      was_any_due = true
    }
  }

  was_any_due
}

spec fn is_due(connections: [Connection?], status: Status, place: Int) -> Bool {
  connections.get(place) is some(some(connection))
    and status.places.get(place) is some(state)
    and not state.is_silent
    and if state.since_keepalive is some(since) { since >= connection.template.interval }
}

fn Connections.shortest_wait(self, status: Status) -> Duration? {
  claim is_shortest_wait(@places, status, result)

  var shortest: Duration? = none
  for place, entry in @places {
    connection = entry else continue
    wait = connection.time_left(status.places[place]) else continue
    shortest = min(wait, shortest else wait)
  }

  shortest
}

// It's none if the place is free or silent.
spec fn time_to_next(connections: [Connection?], status: Status, place: Int) -> Duration? {
  connection = try try connections.get(place)
  state = try status.places.get(place)
  if state.is_silent { return none }
  since = state.since_keepalive else return 0s
  if since < connection.template.interval { connection.template.interval - since } else { 0s }
}

spec fn is_shortest_wait(connections: [Connection?], status: Status, wait: Duration?) -> Bool {
  (wait is none
      or any place in 0..connections.size { time_to_next(connections, status, place) == wait })
    and every place in 0..connections.size {
      if time_to_next(connections, status, place) is some(time) {
        wait is some(least) and least <= time
      }
    }
}

// The oldest is first. Places are used again, so their order isn't that of the connections.
fn Connections.silent_ids(self, status: Status) -> List<ConnectionId> {
  claim lists_silent(@places, status, result)

  var ids = List<ConnectionId>()
  for place, entry in @places {
    // The list has just the silent connections of the places so far, each once.
    invariant every id: ConnectionId { ids.has(id) == is_silent(@places[..place], status, id) }
    invariant every j in 0..ids.size {
      every i in 0..j { ids[i] != ids[j] }
    }

    if entry is some(connection) and status.places[place].is_silent { ids.push(connection.id) }
  }

  ids.sort_by(id => Int(id))
  ids
}

fn Connections.oldest_silent(self, status: Status) -> ConnectionId? {
  claim if result is some(id) {
    is_oldest_silent(@places, status, id)
  } else {
    is_none_silent(@places, status)
  }

  @silent_ids(status).first()
}

spec fn is_silent(connections: [Connection?], status: Status, id: ConnectionId) -> Bool {
  any place, entry in connections {
    entry?.id == id and status.places.get(place)?.is_silent == true
  }
}

spec fn is_none_silent(connections: [Connection?], status: Status) -> Bool {
  every id: ConnectionId { not is_silent(connections, status, id) }
}

spec fn is_oldest_silent(connections: [Connection?], status: Status, id: ConnectionId) -> Bool {
  is_silent(connections, status, id) and every other: ConnectionId {
    if is_silent(connections, status, other) { Int(id) <= Int(other) }
  }
}

// It has just the silent connections, oldest first.
spec fn lists_silent(connections: [Connection?], status: Status, ids: [ConnectionId]) -> Bool {
  every id: ConnectionId { ids.has(id) == is_silent(connections, status, id) }
    and every j in 0..ids.size {
      every i in 0..j { Int(ids[i]) < Int(ids[j]) }
    }
}
