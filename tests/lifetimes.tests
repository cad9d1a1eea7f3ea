// Runs the driver through generated lifetimes, with packets, time and bus failures between any two
// of its commands. The caller here needn't repeat a call that failed, or make calls in a sensible
// order. These tests choose the steps, and lifetimes/caller.tests checks the rules.

import random
import wakeful/radio { Radio }
import ./lifetimes/caller { live_through }
import ./lifetimes/generators {
  random_change, random_event, random_flood, random_session, random_step, random_tag,
}
import ./lifetimes/steps { Event, Step, Tag, lifetime_radio, queue_size }

with Radio = lifetime_radio()

test "the rules hold through any steps" (steps: List<Step>) { live_through(steps) }

// Generated lists are short, and seldom get as far as a second sleep.
test "the rules hold through a long life" (seed: Int) {
  set_time_limit(120s)
  var rng = random.new(seed)
  live_through(List.filled_by(400, _ => random_step(edit rng)))
}

// The chip has two slots. Whichever two of these patterns share one, it admits the stray below.
fn three_patterns() -> List<Step> {
  [u8(0), 3, 6].map(pattern => Step.call(:register(pattern), []))
}

const admitted_stray: Tag = 2

// Even a long life seldom overflows the queue with strays alone, or runs out of tries to rearm.
test "the rules hold through floods of strays" (seed: Int) {
  set_time_limit(120s)
  var rng = random.new(seed), steps = three_patterns()
  for _ in 0..30 {
    steps.push(:get_to_sleep)
    steps.grow_by(rng.between(1, queue_size + 2), :hear(admitted_stray))
    steps.push(:call(:handle_wake, random_flood(edit rng, admitted_stray)))
  }

  live_through(steps)
}

// A long life's packets seldom come often enough to get in the way of every try to suspend.
test "the rules hold through streams of packets at bedtime" (seed: Int) {
  set_time_limit(120s)
  var rng = random.new(seed), steps = three_patterns()
  for _ in 0..20 {
    steps += [:get_to_sleep, :call(:resume, [])]
    for _ in 0..rng.below(queue_size) { steps.push(:hear(random_tag(edit rng))) }

    tag = random_tag(edit rng)
    period = rng.between(1, 8)
    for _ in 0..3 {
      first = rng.below(period)
      stream =
        List.filled_by(40, i => if i % period == first { Event.packet(tag) } else { :nothing })
      steps.push(:call(:suspend, stream))
    }
  }

  live_through(steps)
}

// A long life's servers mostly answer by luck, and seldom go silent in the middle of a wake.
test "the rules hold through nights in which servers keep going silent" (seed: Int) {
  set_time_limit(120s)
  var rng = random.new(seed), steps = three_patterns()
  for _ in 0..40 {
    steps += [:call(:start_keepalives(random_session(edit rng)), []), :get_to_sleep]
    for _ in 0..3 {
      steps += [:wait(u8(rng.below(12))), :hear(if rng.chance(0.7) { admitted_stray } else { 5 })]
      steps.push(:call(:handle_wake, List.filled_by(12, _ => random_event(edit rng))))
    }
  }

  live_through(steps)
}

// A long life seldom changes a connection between an unanswered keepalive and the next sleep.
test "the rules hold through nights in which the keepalives keep changing" (seed: Int) {
  set_time_limit(120s)
  var rng = random.new(seed), steps = List<Step>()
  for _ in 0..20 {
    steps.push(:call(:start_keepalives(random_session(edit rng)), []))
    for _ in 0..4 {
      // This may fail, and leave the chip in charge of the old frames.
      steps.push(:call(:suspend, List.filled_by(5, _ => random_event(edit rng))))
      steps.push(:wait(u8(rng.below(20))))
      if rng.chance(0.7) { steps.push(:call(:resume, [])) }
      steps.push(:call(random_change(edit rng), List.filled_by(3, _ => random_event(edit rng))))
      if rng.chance(0.5) { steps.push(:call(:keep_alive, [])) }
    }

    steps += [:hear(random_tag(edit rng)), :get_to_sleep, :call(:resume, [])]
  }

  live_through(steps)
}
