// The short match slots that the chip compares packets with while the computer sleeps.

pub module

import ./pattern { Pattern }

pub const slot_width = 16

// Compares a packet's bytes from `offset` on with `value`, in the bits that are set in `mask`.
pub data Slot { offset: u16, mask: [u8; slot_width], value: [u8; slot_width] }

// Keeps the tests of a pattern that fit in a slot at this offset, and drops the rest.
pub fn Slot.cut_from(pattern: Pattern, offset: u16) -> Slot {
  claim every packet: List<u8> {
    if pattern.matches(packet) { result.matches(packet) }
  }

  // It drops nothing that fits.
  claim every packet: List<u8> {
    if result.matches(packet) {
      every test in pattern.tests {
        if offset <= test.at < offset + slot_width { test.passes(packet) }
      }
    }
  }

  var mask = [u8(0); slot_width], value = [u8(0); slot_width]
  for done, test in pattern.tests {
    invariant every earlier in pattern.tests[..done] {
      i = earlier.at - offset
      if 0 <= i < slot_width { mask[i] == earlier.mask and value[i] == earlier.value }
    }

    i = Int(test.at) - offset
    if 0 <= i < slot_width {
      mask[i] = test.mask
      value[i] = test.value
    }
  }

  Slot { offset, mask, value }
}

// As with a pattern, a packet has to be long enough to hold the bytes that are compared.
pub fn Slot.matches(self, packet: [u8]) -> Bool {
  claim result == every i, mask in @mask {
    mask == 0 or (packet.get(@offset + i) is some(byte) and (byte & mask) == @value[i])
  }

  for i, mask in @mask {
    at = @offset + i
    if mask != 0 and (at >= packet.size or (packet[at] & mask) != @value[i]) { return false }
  }

  true
}

// Shows a slot as in "@36 14 66/fd .. 52", where ".." is a byte that isn't compared.
pub Slot is Shown {
  fn text(self) -> Text {
    last = @mask.find_last_where(mask => mask != 0) else return "any packet"
    var text = "@{@offset}"
    for i, mask in @mask[..last + 1] {
      text.add(match mask {
        0 => " .."
        0xff => " {@value[i].hex(2)}"
        else => " {@value[i].hex(2)}/{mask.hex(2)}"
      })
    }

    text
  }
}
