import ./keepalive { Keepalive }
import ./pattern { Pattern }

with Radio = SimulatedRadio.new(slot_count: 1, queue_size: 2)

fn sleep_until_ring() {
  Radio.load_slots([Slot.cut_from(Pattern.exact(0, "ring"), 0)])
  expect Radio.suspend(Arrivals {})
}

test "asleep it filters, and once woken it queues everything that fits" {
  sleep_until_ring()
  Radio.hear("noise")
  expect not Radio.is_wake_line_raised()

  for packet in ["ring", "a", "b", "c"] { Radio.hear(packet) }
  expect Radio.is_wake_line_raised()
  expect Radio.read_waking_packet() == "ring".bytes and Radio.read_queued_packet(1) == "b".bytes
  expect Radio.status().counters
    == Counters { arrivals: Arrivals { waking: 1, queued: 2, lost: 1 }, filtered: 1 }
}

test "it won't sleep past a packet that the driver hasn't seen" {
  Radio.arrange([:packet_arrives(copy "late".bytes)])
  expect not Radio.suspend(Arrivals {}) and Radio.mode == :awake
  expect Radio.suspend(Arrivals { queued: 1 }) and Radio.mode == :asleep
}

test "a failed command may or may not have been carried out" {
  sleep_until_ring()
  Radio.arrange([:command_lost, :reply_lost])
  expect Radio.resume() fails BusError {}
  expect Radio.mode == :asleep
  expect Radio.resume() fails BusError {}
  expect Radio.mode == :awake
}

test "it sends keepalives on time, and only while the computer sleeps" {
  keepalive = Keepalive.new([0, 0, 0, 0], 10s, 0)
  Radio.load_keepalive(Offload { keepalive, next_sequence: 7 })
  Radio.advance(5s)
  sleep_until_ring()
  Radio.advance(20s)
  Radio.resume()
  Radio.advance(60s)
  expect Radio.sent.map(sent => (sent.at, sent.frame[3])) == [(5s, 7), (15s, 8), (25s, 9)]
  expect Radio.status().since_keepalive == 60s
}
