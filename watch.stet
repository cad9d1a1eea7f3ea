// How the chip tells that a connection's server has stopped answering its keepalives.

pub module

import ./pattern { Pattern }
import ./slot { Slot, slot_width }

pub type Watch {
  // A packet that matches answers all the keepalives so far. It isn't one of the wake-up slots.
  pub readonly replies: Slot,
  // How many keepalives may be unanswered. The connection goes silent instead of sending another.
  pub readonly limit: Int,
}
  claim @limit >= 1

pub type WatchError = pattern_too_wide | limit_too_low

pub WatchError is Shown {
  fn text(self) -> Text {
    match self {
      :pattern_too_wide => "a reply pattern's tested bytes have to lie within {slot_width} in a row"
      :limit_too_low => "the limit on unanswered keepalives has to be at least 1"
    }
  }
}

// A pattern that's too wide isn't cut short, as a wake-up pattern would be, since a stray packet
// could then answer for a dead server.
pub fn Watch.new(replies: Pattern, limit: Int) -> Watch fails WatchError {
  // The chip takes just the packets that match the pattern for replies.
  claim if succeeds {
    result.limit == limit
      and every packet: List<u8> { result.replies.matches(packet) == replies.matches(packet) }
  }

  spec is_too_wide = any low in replies.tests {
    any high in replies.tests { high.at - low.at >= 16 }
  }

  claim (fails :pattern_too_wide) == is_too_wide
  claim (fails :limit_too_low) == (not is_too_wide and limit < 1)

  offset = replies.tests.first()?.at else 0
  if replies.tests.last() is some(last) and last.at - offset >= slot_width {
    fail :pattern_too_wide
  }

  if limit < 1 { fail :limit_too_low }
  Watch { replies: Slot.cut_from(replies, offset), limit }
}
