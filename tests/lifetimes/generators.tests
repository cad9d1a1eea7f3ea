// Draws the steps of a lifetime.

import random
import ./server { Replies, Session }
import ./steps { Age, Call, Event, PatternNumber, Step, Tag, connection_count }

pub fn random_tag(edit rng: random.Rng) -> Tag { u8(rng.below(8)) }
fn random_pattern(edit rng: random.Rng) -> PatternNumber { u8(rng.below(8)) }
fn random_age(edit rng: random.Rng) -> Age { u8(rng.below(8)) }

pub fn random_event(edit rng: random.Rng) -> Event {
  match rng.below(16) {
    0..=1 => :packet(random_tag(edit rng))
    2..=3 => :seconds(u8(rng.below(15)))
    4 => :command_lost
    5 => :reply_lost
    else => :nothing
  }
}

// A packet comes before every other command, on average, and nothing fails.
pub fn random_flood(edit rng: random.Rng, tag: Tag) -> List<Event> {
  List.filled_by(30, _ => if rng.chance(0.5) { :packet(tag) } else { :nothing })
}

// Half of them soon wrap around.
pub fn random_session(edit rng: random.Rng) -> Session {
  first = if rng.chance(0.5) { rng.below(1 << 32) } else { 0xffff_ffff - rng.below(4) }
  watched = Replies { are_odd: rng.chance(0.5), limit: rng.between(1, 3) }
  replies = if rng.chance(0.7) { watched } else { none }
  Session { first: u32(first), seconds: rng.between(5, 20), has_checksum: rng.chance(0.5), replies }
}

// It's for one of the newest connections, since most of the others have been stopped.
pub fn random_change(edit rng: random.Rng) -> Call {
  :change_keepalives(u8(rng.below(connection_count)), random_session(edit rng))
}

pub fn random_step(edit rng: random.Rng) -> Step {
  events = List.filled_by(12, _ => random_event(edit rng))
  match rng.below(41) {
    0..=3 | 26..=28 => :hear(random_tag(edit rng))
    4 => :wait(u8(rng.below(30)))
    5 => :call(:register(random_pattern(edit rng)), events)
    6 => :call(:unregister(random_pattern(edit rng)), events)
    7..=9 => :call(:suspend, events)
    10..=12 | 23..=25 => :call(:handle_wake, events)
    13 => :call(:resume, events)
    14..=15 => :call(:keep_alive, events)
    16..=17 => :call(:start_keepalives(random_session(edit rng)), events)
    18 | 29..=30 => :call(:stop_keepalives(random_age(edit rng)), events)
    19 => :call(:handle_wake, random_flood(edit rng, random_tag(edit rng)))
    20..=22 => :get_to_sleep
    31..=33 => :call(random_change(edit rng), events)
    else => :call(:receive, events)
  }
}
