// The calls that start, change, stop and send a connection's keepalives.

part of wakeful

// Each of the chip's places holds a connection.
pub data TooManyConnections {}

pub TooManyConnections is Shown {
  fn text(self) -> Text {
    "the chip holds no more connections, so one has to be stopped first"
  }
}

// Adds a connection. Its first keepalive is the template's own frame, and is due at once. Without
// a watch, it never goes silent.
pub fn Driver.start_keepalives(
  edit self,
  take template: Keepalive,
  watch: Watch? = none,
) -> ConnectionId fails Asleep | BusError | ChipReset | TooManyConnections uses Radio {
  // It takes a free place and a new id, and leaves the other connections alone.
  claim if succeeds {
    Int(result) == old @next_connection_id
      and @next_connection_id > Int(result)
      and any place, entry in old @connections {
        entry is none
          and @connections == (old @connections).with_item_at(place, @connections[place])
          and @connections[place]?.id == result
      }
  } else {
    @connections == old @connections and @next_connection_id == old @next_connection_id
  }

  // Being full is the last reason to refuse.
  claim (fails TooManyConnections)
    == (every entry in old @connections { entry is not none }
      and not (old @is_asleep or @has_seen_reset or Radio.status failed _ or Radio.resume failed _))

  status = @awake_status()
  place = @connections.find_where(entry => entry is none) else fail TooManyConnections {}

  // If this fails, the place is still free, and nothing is sent from a free place.
  Radio.open_place(place, watch)
  id = ConnectionId(@next_connection_id)
  @next_connection_id += 1
  first_sequence = template.first_sequence()
  sent_before = status.places[place].sent
  @connections[place] = Connection { id, template, first_sequence, sent_before }
  id
}

// Gives a connection a new frame and interval, and returns false if there's no such connection.
// Its numbers carry on, whatever number the template holds, and so does its watch.
pub fn Driver.change_keepalives(edit self, id: ConnectionId, take template: Keepalive) -> Bool
    fails Asleep | BusError | ChipReset uses Radio {
  claim if succeeds {
    result == any entry in old @connections { entry?.id == id }
  }

  claim fails
    == (old @is_asleep or @has_seen_reset or Radio.status failed _ or Radio.resume failed _)

  // Only that connection's template changes, and only if the call succeeds.
  claim @connections.size == (old @connections).size and every place, entry in old @connections {
    if succeeds and entry is some(connection) and connection.id == id {
      @connections[place] == Connection { ..connection, template: old template }
    } else {
      @connections[place] == entry
    }
  }

  // It sends nothing, and doesn't make the chip forget a last keepalive or the unanswered ones.
  claim never uses Radio except [Radio.status, Radio.resume]

  // The chip needn't be told, since it sends nothing until `suspend` has loaded it again.
  _ = @awake_status()
  for edit entry in @connections {
    if edit entry is some(connection) and connection.id == id {
      connection.template = template
      return true
    }
  }

  false
}

// Ends a connection, and returns the number that its next keepalive would have had. It returns none
// if there's no such connection.
pub fn Driver.stop_keepalives(edit self, id: ConnectionId) -> u32?
    fails Asleep | BusError | ChipReset uses Radio {
  claim if succeeds {
    (result is not none) == any entry in old @connections { entry?.id == id }
  }

  claim @connections.size == (old @connections).size and every place, entry in old @connections {
    if succeeds and entry?.id == id {
      @connections[place] is none
    } else {
      @connections[place] == entry
    }
  }

  status = @awake_status()
  place = try @connections.find_where(entry => entry?.id == id)
  @connections[place].take().map(connection => connection.next_sequence(status.places[place]))
}

pub data KeepaliveReport {
  // How long to wait before calling `keep_alive` again. It's none if there's nothing for it to
  // send.
  wait: Duration? = none,
  // The silent connections, oldest first.
  silent: List<ConnectionId> = [],
}

// Sends the keepalives that are due, and says when to call again and which connections are silent.
// While the driver is asleep, the chip is sending them, and the report is empty.
pub fn Driver.keep_alive(edit self) -> KeepaliveReport fails BusError | ChipReset uses Radio {
  // It sends a connection's keepalive if it's due, and only then, and only once.
  claim before Radio.send_keepalive(place, _) {
    not old @is_asleep
      and last Radio.status returned status
      and is_due(old @connections, status, place)
      and Radio.send_keepalive(place, _) never called
  }

  claim if succeeds and not old @is_asleep and any entry in @connections { entry is not none } {
    any Radio.status returned status {
      every place in 0..@connections.size {
        is_due(@connections, status, place) == (Radio.send_keepalive(place, _) returned _)
      }
    }
  }

  // The report is true as of the end of the call.
  claim if succeeds {
    if not old @is_asleep and any entry in @connections { entry is not none } {
      last Radio.status returned status
        and is_shortest_wait(@connections, status, result.wait)
        and lists_silent(@connections, status, result.silent)
    } else {
      result.wait is none and result.silent.size == 0
    }
  }

  if @has_seen_reset { fail ChipReset {} }
  if @is_asleep or @connections.all(entry => entry is none) { return KeepaliveReport {} }

  var status = @take_over()

  // Sending takes time, and a connection may go silent instead.
  if @send_due_keepalives(status) { status = @read_status() }
  KeepaliveReport { wait: @shortest_wait(status), silent: @silent_ids(status) }
}

// Returns whether any were due.
fn Driver.send_due_keepalives(self, status: Status) -> Bool fails BusError {
  claim if succeeds {
    every place in 0..@connections.size {
      is_due(@connections, status, place) == (Radio.send_keepalive(place, _) returned _)
    }
  }

  var was_any_due = false
  for place, entry in @connections {
    connection = entry else continue
    state = status.places[place]
    if connection.time_left(state) == 0s {
      Radio.send_keepalive(place, connection.template.numbered(connection.next_sequence(state)))
      was_any_due = true
    }
  }

  was_any_due
}
