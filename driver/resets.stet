// Noticing that the chip was reset. The claims on that are with the Driver, in wakeful.stet.

part of wakeful

// One of the chip's counts went down. Making the call again won't help.
pub data ChipReset {}

pub ChipReset is Shown {
  fn text(self) -> Text { "the chip was reset, so a new driver has to be attached" }
}

// Each call's first command is given here, so none gets past a reset.
inline fn Driver.read_status(edit self) -> Status fails BusError | ChipReset {
  if @has_seen_reset { fail ChipReset {} }
  status = Radio.status()
  if is_any_lower(status.counters, @counters) {
    @has_seen_reset = true
    @is_asleep = false
    fail ChipReset {}
  }

  @counters = status.counters
  status
}

fn is_any_lower(now: Counters, before: Counters) -> Bool {
  claim result == has_gone_down(before, now)

  now.arrivals.waking < before.arrivals.waking
    or now.arrivals.queued < before.arrivals.queued
    or now.arrivals.lost < before.arrivals.lost
    or now.filtered < before.filtered
    or now.keepalives_by_chip < before.keepalives_by_chip
    or now.keepalives_by_driver < before.keepalives_by_driver
}

spec fn has_gone_down(was: Counters, now: Counters) -> Bool {
  not (was.arrivals.waking <= now.arrivals.waking
    and was.arrivals.queued <= now.arrivals.queued
    and was.arrivals.lost <= now.arrivals.lost
    and was.filtered <= now.filtered
    and was.keepalives_by_chip <= now.keepalives_by_chip
    and was.keepalives_by_driver <= now.keepalives_by_driver)
}

// Only the Driver's claims use these two. If they were private, `stet check` would call them
// unused, since those claims aren't in the same file as any method that they cover.
internal spec fn reads_count_below(was: Counters) -> Bool {
  any Radio.status returned status { has_gone_down(was, status.counters) }
}

internal spec fn gives_no_command() -> Bool {
  Radio.status never called
    and Radio.read_waking_packet never called
    and Radio.read_queued_packet never called
    and Radio.release_before never called
    and Radio.start_filtering never called
    and Radio.load_keepalives never called
    and Radio.open_place never called
    and Radio.send_keepalive never called
    and Radio.suspend never called
    and Radio.rearm never called
    and Radio.resume never called
}
