// The commands that each call gives the chip, so that a test can aim a mishap at one by its name.
// The tests at the end keep these lists true.

import wakeful { Driver }
import wakeful/radio { Radio }
import wakeful/simulator { Mishap, SimulatedRadio }
import ./helpers { adverts, asleep_listening_for, hear_all }
import ./three_servers { keepalive_a }

with Radio = SimulatedRadio.new(slot_count: 1)

pub type Command =
  | status
  | read
  | release
  | open_place
  | send
  | start_filtering
  | load_keepalives
  | suspend
  | rearm
  | resume

// Gives the mishap to the last such command, and lets the others go well.
pub fn mishap_at(target: Command, commands: [Command], mishap: Mishap) -> List<Mishap> {
  index = commands.find_last_where(command => command == target) else panic("it isn't given")
  mishap_after(index, mishap) + List.filled(commands.size - index - 1, Mishap.nothing)
}

// Runs the test once for each of the commands, and gives that one the mishap.
pub fn mishap_at_each(commands: [Command], mishap: Mishap) -> List<Mishap> {
  mishap_after(each(0..commands.size), mishap)
}

pub fn mishap_after(good_commands: Size, mishap: Mishap) -> List<Mishap> {
  List.filled(good_commands, Mishap.nothing) + [mishap]
}

// Runs the test once for each way in which a command can fail.
pub fn each_failure() -> Mishap { each(Mishap.command_lost, :reply_lost) }

// Any call that needs the chip awake begins with these, if it isn't.
pub const to_take_over: List<Command> = [:status, :resume, :status]

pub const to_start_keepalives: List<Command> = [:status, :open_place]

pub fn to_keep_alive(due: Size) -> List<Command> {
  [Command.status] + List.filled(due, Command.send) + [:status]
}

// In these, `unread` is how many packets the chip holds for the driver.
fn to_read(unread: Size) -> List<Command> { [Command.status] + List.filled(unread, Command.read) }

pub fn to_receive(unread: Size) -> List<Command> { to_read(unread) + [:release] }

pub fn to_suspend(unread: Size) -> List<Command> {
  [Command.status, :start_filtering, :load_keepalives] + to_read(unread) + [:suspend]
}

pub fn to_rearm(unread: Size) -> List<Command> { to_read(unread) + [:rearm] }

pub fn to_stay_awake(unread: Size) -> List<Command> { to_read(unread) + [:release] + to_take_over }

// In a wake, these block one try after another. Each try has one new packet to read.
pub fn blocking_rearms(mishaps: [Mishap]) -> List<Mishap> {
  mishaps.flat_map(mishap => mishap_at(:rearm, to_rearm(unread: 1) + [:release], mishap))
}

// In a suspend that has nothing to read at first, these block one try after another.
pub fn blocking_suspends(mishaps: [Mishap]) -> List<Mishap> {
  retry = [Command.release] + to_read(unread: 1) + [:suspend]
  mishap_at(:suspend, to_suspend(unread: 0), mishaps[0])
    + mishaps[1..].flat_map(mishap => mishap_at(:suspend, retry, mishap))
}

fn commands_given_by(call: fn()) -> List<Command> {
  before = Radio.command_count
  call()
  given = Radio.status.calls.map(one => (one.start_index, Command.status))
    + Radio.read_waking_packet.calls.map(one => (one.start_index, Command.read))
    + Radio.read_queued_packet.calls.map(one => (one.start_index, Command.read))
    + Radio.release_before.calls.map(one => (one.start_index, Command.release))
    + Radio.open_place.calls.map(one => (one.start_index, Command.open_place))
    + Radio.send_keepalive.calls.map(one => (one.start_index, Command.send))
    + Radio.start_filtering.calls.map(one => (one.start_index, Command.start_filtering))
    + Radio.load_keepalives.calls.map(one => (one.start_index, Command.load_keepalives))
    + Radio.suspend.calls.map(one => (one.start_index, Command.suspend))
    + Radio.rearm.calls.map(one => (one.start_index, Command.rearm))
    + Radio.resume.calls.map(one => (one.start_index, Command.resume))
  given.sorted_by(one => one.0)[before..].map(one => one.1)
}

test "an awake driver gives the commands that are listed for receiving and suspending" {
  var driver = Driver.attach()
  unread = each(0..3)
  hear_all(adverts(unread))
  expect commands_given_by(() => { _ = driver.receive() }) == to_receive(unread)
  hear_all(adverts(unread))
  expect commands_given_by(() => { _ = driver.suspend() }) == to_suspend(unread)
}

test "a wake gives the commands that are listed for a false alarm and for staying awake" {
  var driver = asleep_listening_for(["call", "chat"])
  hear_all(["calt", "advert"])
  expect commands_given_by(() => { _ = driver.handle_wake() }) == to_rearm(unread: 2)
  hear_all(["call", "advert"])
  expect commands_given_by(() => { _ = driver.handle_wake() }) == to_stay_awake(unread: 2)
}

test "starting and sending keepalives give the commands that are listed" {
  var driver = Driver.attach()
  for _ in 0..2 {
    expect commands_given_by(() => { _ = driver.start_keepalives(keepalive_a()) })
      == to_start_keepalives
  }

  expect commands_given_by(() => { _ = driver.keep_alive() }) == to_keep_alive(due: 2)
}
