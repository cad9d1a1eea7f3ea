// Gives the same commands to the proofs' chip and to the simulated radio, so that what's proved of
// one holds of the other.

import random
import ../keepalive { Keepalive }
import ../pattern { Pattern }
import ../simulator { Mishap, SimulatedRadio }

type Command =
  | status
  | read_waking_packet
  | read_queued_packet(Size)
  | release_before(Size)
  | start_filtering(List<Slot>)
  | load_keepalives(List<Offload?>)
  | open_place(Size, Watch?)
  | send_keepalive(Size, List<u8>)
  | suspend(Arrivals)
  | rearm(Arrivals)
  | resume

type Answer = done | failed | status(Status) | packet(List<u8>) | accepted(Bool)

fn give(command: Command) -> Answer {
  {
    match command {
      :status => return :status(Radio.status())
      :read_waking_packet => return :packet(Radio.read_waking_packet())
      :read_queued_packet(number) => return :packet(Radio.read_queued_packet(number))
      :release_before(number) => Radio.release_before(number)
      :start_filtering(slots) => Radio.start_filtering(slots)
      :load_keepalives(offloads) => Radio.load_keepalives(offloads)
      :open_place(place, watch) => Radio.open_place(place, watch)
      :send_keepalive(place, frame) => Radio.send_keepalive(place, frame)
      :suspend(seen) => return :accepted(Radio.suspend(seen))
      :rearm(seen) => return :accepted(Radio.rearm(seen))
      :resume => Radio.resume()
    }
  } catch BusError(_) {
    return :failed
  }

  :done
}

// A frame begins with the number of its place.
fn random_offload(edit rng: random.Rng, place: Size) -> Offload? {
  keepalive = Keepalive.new([u8(place), 0, 0, 0, 0], 1s * rng.between(8, 12), 1)
  if rng.chance(0.8) { Offload { keepalive, next_sequence: 0xffff_fffe } } else { none }
}

// Some of these break the chip's rules.
fn random_command(edit rng: random.Rng, chip: Chip) -> Command {
  number = max(chip.queued.size + 1 - rng.below(5), 0)
  slot = Slot.cut_from(Pattern.masked(0, rng.bytes(1), [1]), 0)
  watch = Watch.new(Pattern.masked(1, rng.bytes(1), [3]), rng.between(1, 2))
  place = rng.below(3)
  match rng.below(11) {
    0 => :status
    1 => :read_waking_packet
    2 => :read_queued_packet(number)
    3 => :release_before(number)
    4 => :start_filtering(List.filled(rng.below(3), slot))
    5 => :load_keepalives(List.filled_by(rng.between(1, 2), i => random_offload(edit rng, i)))
    6 => :send_keepalive(place, [u8(place)] + rng.bytes(4))
    7 => :suspend(chip.counters.arrivals)
    8 => :rearm(chip.counters.arrivals)
    9 => :open_place(place, if rng.chance(0.8) { watch } else { none })
    else => :resume
  }
}

fn random_mishap(edit rng: random.Rng) -> Mishap {
  match rng.below(8) {
    0..=2 => :packet_arrives(rng.bytes(3))
    3 => :time_passes(1s * rng.below(30))
    4 => :command_lost
    5 => :reply_lost
    else => :nothing
  }
}

test "the proofs' chip answers every command as the simulated radio does" (seed: Int) {
  var rng = random.new(seed), chip = Chip.new(1, 2, 2), radio = SimulatedRadio.new(1, 2, 2)
  for _ in 0..200 {
    command = random_command(edit rng, chip)
    mishap = random_mishap(edit rng)
    var script = Script {}
    match mishap {
      :nothing | :time_passes(_) => {}
      :packet_arrives(packet) => script.events.push(:packet(packet))
      :command_lost => script.next_fate = :command_lost
      :reply_lost => script.next_fate = :reply_lost
    }

    // The simulated radio would panic at a command that the chip calls a misuse.
    var trial = copy chip
    _ = with World = script, Radio = edit trial { give(command) }
    if trial.is_misused { continue }

    sent_before = radio.sent.size
    radio.arrange([mishap])
    expected = with Radio = edit radio { give(command) }
    for sent in radio.sent[sent_before..] {
      if sent.is_from_chip { script.events.push(:keepalive_due(sent.frame[0])) }
    }

    places = (with Radio = edit radio { Radio.status() }).places
    for index, place in places {
      if place.since_keepalive is some(since) { script.since[index] = since }

      // The model has to go silent at the keepalive that the simulated radio didn't send.
      if place.is_silent { script.events.push(:keepalive_due(index)) }
    }

    answer = with World = script, Radio = edit chip { give(command) }
    expect answer == expected and not chip.is_misused
    expect (chip.mode, chip.counters, chip.slots) == (radio.mode, radio.counters, radio.slots)
    for index, place in chip.places {
      expect place.sent == radio.sent.map(sent => sent.frame).filter(frame => frame[0] == index)
      expect place.is_silent == places[index].is_silent
    }
  }
}
