// Runs drivers through generated lifetimes in which the chip may be reset between any two calls.
// What each call has to do is worked out from the answers that crossed the bus.

import random
import wakeful { ChipReset, ConnectionId, Driver, Keepalive, Pattern, Watch }
import wakeful/radio { Counters, Radio }
import wakeful/simulator { Mishap, SimulatedRadio }

type Call =
  | register
  | suspend
  | handle_wake
  | resume
  | receive
  | start_keepalives
  | change_keepalives
  | stop_keepalives
  | keep_alive

// What one driver has been told, and what it has passed on.
type Caller {
  driver: Driver,
  last_read: Counters,
  has_seen_reset: Bool = false,
  // The packets that have crossed the bus and haven't been delivered, oldest first.
  owed: List<List<u8>> = [],
  connections: List<ConnectionId> = [],
}

// A packet's first byte is its tag. Tags 1 and 2 share the slot, so 0 and 3 are false alarms, and
// 4 and 5 are filtered.
fn Caller.new() -> Caller {
  var driver = Driver.attach()
  for tag in [u8(1), 2] { _ = driver.register(Pattern.exact(0, [tag])) }
  Caller { driver, last_read: Radio.status().counters }
}

fn counts_in(counters: Counters) -> List<Int> {
  Counters { arrivals, filtered, keepalives_by_chip, keepalives_by_driver } = counters
  [
    arrivals.waking,
    arrivals.queued,
    arrivals.lost,
    filtered,
    keepalives_by_chip,
    keepalives_by_driver,
  ]
}

// Returns the packets that the call delivered.
fn Caller.make(edit self, call: Call) -> List<List<u8>> {
  // Every other connection is watched, and tag 4 answers it.
  watch = if @connections.size % 2 == 0 { Watch.new(Pattern.exact(0, [4]), 2) } else { none }
  match call {
    :register => _ = @driver.register(Pattern.exact(0, [1]))
    :suspend => if @driver.suspend() is :asleep(strays) { return strays }
    :handle_wake => if @driver.handle_wake() is :false_alarm(strays) { return strays }
    :resume => @driver.resume()
    :receive => if @driver.receive() is some(packet) { return [packet] }
    :start_keepalives =>
      @connections.push(@driver.start_keepalives(Keepalive.new([0, 0, 0, 1], 10s, 0), watch))
    :change_keepalives => {
      id = @connections.first() else ConnectionId(-1)
      _ = @driver.change_keepalives(id, Keepalive.new([9, 0, 0, 0, 1], 5s, 1))
    }
    :stop_keepalives => {
      _ = @driver.stop_keepalives(@connections.first() else ConnectionId(-1))
      if not @connections.is_empty() { @connections.remove(0) }
    }
    :keep_alive => _ = @driver.keep_alive()
  }

  []
}

// Returns the number of commands that the call may give, if there's a limit.
fn Caller.check(edit self, call: Call) -> Int? {
  statuses = Radio.status.calls.size
  waking_reads = Radio.read_waking_packet.calls.size
  queued_reads = Radio.read_queued_packet.calls.size
  had_seen_reset = @has_seen_reset
  var was_told = false
  delivered = @make(call) catch e {
    was_told = e is ChipReset(_)
    []
  }

  for status in Radio.status.calls[statuses..].filter_map(each => each.result) {
    was = counts_in(@last_read)
    for i, count in counts_in(status.counters) {
      if count < was[i] { @has_seen_reset = true }
    }

    @last_read = status.counters
  }

  @owed += Radio.read_waking_packet.calls[waking_reads..].filter_map(each => each.result)
  @owed += Radio.read_queued_packet.calls[queued_reads..].filter_map(each => each.result)
  if @has_seen_reset and call == :receive and not @owed.is_empty() {
    expect not was_told and delivered.size == 1
  } else {
    expect was_told == @has_seen_reset
  }

  expect delivered == @owed.first_items(delivered.size)
  @owed.remove_range(0, delivered.size)

  // The chip isn't reset during a call, so the status that shows it is the call's first command.
  if had_seen_reset { 0 } else if @has_seen_reset { 1 } else { none }
}

fn random_packet(edit rng: random.Rng) -> List<u8> { [u8(rng.below(6))] + rng.bytes(3) }

fn random_mishap(edit rng: random.Rng) -> Mishap {
  match rng.below(24) {
    0..=1 => :packet_arrives(random_packet(edit rng))
    2 => :time_passes(1s * rng.below(15))
    3 => :command_lost
    4 => :reply_lost
    else => :nothing
  }
}

// A driver only sleeps once its messages have been received.
const calls: List<Call> = Call.all + List.filled(5, Call.receive) + List.filled(2, Call.suspend)

fn fresh_radio() -> SimulatedRadio { SimulatedRadio.new(slot_count: 1, queue_size: 2) }

test "a reset is reported just when the counts show one, and no command follows" (seed: Int) {
  set_time_limit(120s)
  var rng = random.new(seed), chip = fresh_radio()
  var caller = with Radio = edit chip { Caller.new() }
  for _ in 0..600 {
    match rng.below(40) {
      0 => chip = fresh_radio()
      1..=3 => if caller.has_seen_reset {
        caller = with Radio = edit chip { Caller.new() }
      }
      4..=9 => chip.hear(random_packet(edit rng))
      10..=12 => chip.advance(1s * rng.below(30))
      else => {
        chip.arrange(List.filled_by(8, _ => random_mishap(edit rng)))
        before = chip.command_count
        allowed = with Radio = edit chip { caller.check(calls[rng.below(calls.size)]) }
        if allowed is some(count) { expect chip.command_count == before + count }
        chip.arrange([])
      }
    }
  }
}
