// The calls that start, change, stop and send a connection's keepalives.

part of wakeful

// Each of the chip's places holds a connection.
pub data TooManyConnections {}

pub TooManyConnections is Shown {
  fn text(self) -> Text {
    "the chip holds no more connections, so one has to be stopped first"
  }
}

// Adds a connection. Its first keepalive is the template's own frame, and is due at once. Without
// a watch, it never goes silent.
pub fn Driver.start_keepalives(
  edit self,
  take template: Keepalive,
  watch: Watch? = none,
) -> ConnectionId fails Asleep | BusError | ChipReset | TooManyConnections uses Radio {
  // It takes a free place and a new id, and leaves the other connections alone.
  claim if succeeds {
    Int(result) == old @connections.next_id
      and @connections.next_id > Int(result)
      and any place, entry in old @connections.places {
        entry is none
          and @connections.places
            == (old @connections.places).with_item_at(place, @connections.places[place])
          and @connections.places[place]?.id == result
      }
  } else {
    @connections == old @connections
  }

  // Being full is the last reason to refuse.
  claim (fails TooManyConnections)
    == (every entry in old @connections.places { entry is not none }
      and not (old @is_asleep or @has_seen_reset or Radio.status failed _ or Radio.resume failed _))

  status = @awake_status()
  place = @connections.free_place() else fail TooManyConnections {}

  // If this fails, the place is still free, and nothing is sent from a free place.
  Radio.open_place(place, watch)
  @connections.add(place, template, status)
}

// Gives a connection a new frame and interval, and returns false if there's no such connection.
// Its numbers carry on, whatever number the template holds, and so does its watch. So a watch
// shouldn't test anything that a move to another network alters.
pub fn Driver.change_keepalives(edit self, id: ConnectionId, take template: Keepalive) -> Bool
    fails Asleep | BusError | ChipReset uses Radio {
  claim if succeeds {
    result == any entry in old @connections.places { entry?.id == id }
  }

  claim fails
    == (old @is_asleep or @has_seen_reset or Radio.status failed _ or Radio.resume failed _)

  // Only that connection's template changes, and only if the call succeeds.
  claim @connections.places.size == (old @connections.places).size
    and every place, entry in old @connections.places {
      if succeeds and entry is some(connection) and connection.id == id {
        @connections.places[place] == Connection { ..connection, template: old template }
      } else {
        @connections.places[place] == entry
      }
    }

  // It sends nothing, and doesn't make the chip forget a last keepalive or the unanswered ones.
  claim never uses Radio except [Radio.status, Radio.resume]

  // The chip needn't be told, since it sends nothing until `suspend` has loaded it again.
  _ = @awake_status()
  @connections.change(id, template)
}

// Ends a connection, and returns the number that its next keepalive would have had. It returns none
// if there's no such connection.
pub fn Driver.stop_keepalives(edit self, id: ConnectionId) -> u32?
    fails Asleep | BusError | ChipReset uses Radio {
  claim if succeeds {
    (result is not none) == any entry in old @connections.places { entry?.id == id }
  }

  claim @connections.places.size == (old @connections.places).size
    and every place, entry in old @connections.places {
      if succeeds and entry?.id == id {
        @connections.places[place] is none
      } else {
        @connections.places[place] == entry
      }
    }

  status = @awake_status()
  @connections.remove(id, status)
}

pub data KeepaliveReport {
  // How long to wait before calling `keep_alive` again. It's none if there's nothing for it to
  // send.
  wait: Duration? = none,
  // The silent connections, oldest first.
  silent: List<ConnectionId> = [],
}

// Sends the keepalives that are due, and says when to call again and which connections are silent.
// While the driver is asleep, the chip is sending them, and the report is empty.
pub fn Driver.keep_alive(edit self) -> KeepaliveReport fails BusError | ChipReset uses Radio {
  // It sends a connection's keepalive if it's due, and only then, and only once.
  claim before Radio.send_keepalive(place, _) {
    not old @is_asleep
      and last Radio.status returned status
      and is_due(old @connections.places, status, place)
      and Radio.send_keepalive(place, _) never called
  }

  claim if succeeds
      and not old @is_asleep
      and any entry in @connections.places { entry is not none } {
    any Radio.status returned status {
      every place in 0..@connections.places.size {
        is_due(@connections.places, status, place) == (Radio.send_keepalive(place, _) returned _)
      }
    }
  }

  // The report is true as of the end of the call.
  claim if succeeds {
    if not old @is_asleep and any entry in @connections.places { entry is not none } {
      last Radio.status returned status
        and is_shortest_wait(@connections.places, status, result.wait)
        and lists_silent(@connections.places, status, result.silent)
    } else {
      result.wait is none and result.silent.size == 0
    }
  }

  if @has_seen_reset { fail ChipReset {} }
  if @is_asleep or @connections.is_empty() { return KeepaliveReport {} }

  var status = @take_over()

  // Sending takes time, and a connection may go silent instead.
  if @connections.send_due(status) { status = @read_status() }
  KeepaliveReport {
    wait: @connections.shortest_wait(status),
    silent: @connections.silent_ids(status),
  }
}
