// What can happen in a lifetime, and the chip that it happens on.

import wakeful/simulator { SimulatedRadio }
import ./server { Session }

pub const queue_size = 3
pub const connection_count = 3

pub fn lifetime_radio() -> SimulatedRadio {
  SimulatedRadio.new(slot_count: 2, queue_size, connection_count)
}

// A packet's first byte. A serial number follows it.
pub type Tag = u8 where it < 8

// Pattern n asks for tag n. Pattern 4 also asks for 5, and pattern 5 for 7, so that a packet can
// match two.
pub type PatternNumber = u8 where it < 8

pub table mask_of(pattern: PatternNumber) -> u8 {
  4    => 0xfe
  5    => 0xfd
  else => 0xff
}

pub fn asks_for(pattern: PatternNumber, tag: u8) -> Bool {
  ((pattern ^ tag) & mask_of(pattern)) == 0
}

// Picks a connection by how many were started after it. It may have been stopped.
pub type Age = u8 where it < 8

pub type Call =
  | register(PatternNumber)
  | unregister(PatternNumber)
  | suspend
  | handle_wake
  | resume
  | receive
  | start_keepalives(Session)
  | change_keepalives(Age, Session)
  | stop_keepalives(Age)
  | keep_alive

pub type Event = nothing | packet(Tag) | seconds(u8) | command_lost | reply_lost

pub type Step =
  | hear(Tag)
  | wait(u8)
  // Each event comes with one of the call's commands.
  | call(Call, List<Event>)
  // Makes whatever calls that takes, since calls in a random order seldom end in sleep.
  | get_to_sleep
