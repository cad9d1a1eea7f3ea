import ./keepalive { Keepalive }
import ./pattern { Pattern }

with Radio = SimulatedRadio.new(slot_count: 1, queue_size: 2, connection_count: 2)

fn filter_for_ring() {
  Radio.start_filtering([Slot.cut_from(Pattern.exact(0, "ring"), 0)])
}

fn sleep_until_ring(offloads: [Offload?] = [none, none]) {
  filter_for_ring()
  Radio.load_keepalives(offloads)
  expect Radio.suspend(Arrivals {})
}

test "asleep the chip filters, and once woken it queues everything that fits" {
  sleep_until_ring()
  Radio.hear("noise")
  expect not Radio.is_wake_line_raised()

  for packet in ["ring", "a", "b", "c"] { Radio.hear(packet) }
  expect Radio.is_wake_line_raised()
  expect Radio.read_waking_packet() == "ring".bytes and Radio.read_queued_packet(1) == "b".bytes
  expect Radio.status().counters
    == Counters { arrivals: Arrivals { waking: 1, queued: 2, lost: 1 }, filtered: 1 }
}

test "a filtering chip keeps its queue, only adds what matches a slot, and sends no keepalive" {
  Radio.hear("early")
  filter_for_ring()
  Radio.load_keepalives([offload(1, 10s), none])
  for packet in ["noise", "ring"] { Radio.hear(packet) }
  Radio.advance(1m)
  expect not Radio.is_wake_line_raised()
  expect Radio.counters == Counters { arrivals: Arrivals { queued: 2 }, filtered: 1 }
  expect Radio.read_queued_packet(0) == "early".bytes
    and Radio.read_queued_packet(1) == "ring".bytes
}

test "the chip won't sleep past a packet that the driver hasn't seen" {
  filter_for_ring()
  Radio.arrange([:packet_arrives(copy "ring".bytes)])
  expect not Radio.suspend(Arrivals {}) and Radio.mode == :filtering
  expect Radio.suspend(Arrivals { queued: 1 }) and Radio.mode == :asleep
}

test "a failed command may or may not have been carried out" {
  sleep_until_ring()
  Radio.arrange([:command_lost, :reply_lost])
  expect Radio.resume() fails BusError {}
  expect Radio.mode == :asleep
  expect Radio.resume() fails BusError {}
  expect Radio.mode == :awake
}

test "the chip sends keepalives on time, and only while the computer sleeps" {
  keepalive = Keepalive.new([0, 0, 0, 0], 10s, 0)
  filter_for_ring()
  Radio.load_keepalives([Offload { keepalive, next_sequence: 7 }, none])
  Radio.advance(5s)
  expect Radio.suspend(Arrivals {})
  Radio.advance(20s)
  Radio.resume()
  Radio.advance(60s)
  expect Radio.sent.map(sent => (sent.at, sent.frame[3])) == [(5s, 7), (15s, 8), (25s, 9)]
  expect Radio.status().places[0].since_keepalive == 60s
}

fn offload(first: u32, interval: Duration) -> Offload {
  Offload { keepalive: Keepalive.new([0, 0, 0, 0], interval, 0), next_sequence: first }
}

test "each place has its own numbers and its own pace" {
  Radio.send_keepalive(1, [0, 0, 0, 100])
  Radio.advance(1s)
  sleep_until_ring([offload(1, 10s), offload(101, 15s)])
  Radio.advance(30s)
  expect Radio.sent.map(sent => (sent.at, sent.frame[3]))
    == [(0s, 100), (1s, 1), (11s, 2), (15s, 101), (21s, 3), (30s, 102), (31s, 4)]
  expect Radio.status().places.map(place => (place.sent, place.since_keepalive))
    == [(4, 0s), (3, 1s)]
}

test "opening a place keeps its count, and forgets its last keepalive" {
  for place in 0..2 { Radio.send_keepalive(place, [0, 0, 0, 1]) }
  Radio.open_place(1, none)
  expect Radio.status().places.map(place => (place.sent, place.since_keepalive))
    == [(1, 0s), (1, none)]
}

fn watch_for_ack(limit: Int) -> Watch { Watch.new(Pattern.exact(0, "ack"), limit) }

fn silent_places() -> List<Bool> { Radio.status().places.map(place => place.is_silent) }

test "silence wakes the chip with no packet, and it won't sleep while that keepalive is loaded" {
  Radio.open_place(0, watch_for_ack(2))
  sleep_until_ring([offload(1, 10s), offload(100, 25s)])
  Radio.advance(19s)
  expect not Radio.is_wake_line_raised()
  Radio.advance(1s)
  expect Radio.is_wake_line_raised() and Radio.counters.arrivals == Arrivals {}
  expect not Radio.rearm(Arrivals {})

  Radio.hear("ack")
  Radio.advance(10s)
  expect silent_places() == [true, false]
  expect Radio.sent.map(sent => sent.frame[3]) == [1, 100, 2, 101]

  Radio.resume()
  filter_for_ring()
  expect not Radio.suspend(Arrivals { queued: 1 })
  Radio.load_keepalives([none, offload(102, 25s)])
  expect Radio.suspend(Arrivals { queued: 1 })
}

test "the driver's keepalives count as unanswered, and opening the place starts afresh" {
  Radio.open_place(1, watch_for_ack(1))
  Radio.send_keepalive(1, [1])
  Radio.hear("ack")
  for number in [u8(2), 3] { Radio.send_keepalive(1, [number]) }
  expect silent_places() == [false, true] and Radio.mode == :awake

  Radio.hear("ack")
  Radio.send_keepalive(1, [4])
  Radio.open_place(1, watch_for_ack(1))
  Radio.send_keepalive(1, [5])
  expect silent_places() == [false, false] and Radio.sent.map(sent => sent.frame[0]) == [1, 2, 5]
}
