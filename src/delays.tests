import random
import ./draws
import ./model
import ./samples { crew_at, leg_times, non_stop_at, sample_line, train_at }

fn late(booking: Booking, event: Event, now: Minute = 0) -> Draft {
  apply(sample_line(), booking, event, 10, now)
}

fn times(draft: Draft) -> List<(Int, Int)> { leg_times(draft.booking) }

test "a late arrival keeps the section before it for longer" {
  expect times(late(non_stop_at(:loaded, 0), :arrival(1)))
    == [(0, 40), (40, 70), (70, 100), (100, 130)]
  expect times(late(non_stop_at(:empty, 0), :arrival(1))) == [(0, 20), (20, 40), (40, 70), (70, 90)]
}

test "a late departure costs a loaded train the penalty once for each stop" {
  stopped = late(non_stop_at(:loaded, 0), :departure(2))
  expect times(stopped) == [(0, 30), (30, 60), (70, 108), (108, 138)]
  expect times(late(stopped.booking, :departure(2))) == [(0, 30), (30, 60), (80, 118), (118, 148)]
  expect times(late(non_stop_at(:loaded, 0), :departure(0)))
    == [(10, 40), (40, 70), (70, 100), (100, 130)]
}

test "a late train cuts a planned stop short, and leaves it out once it would still be late" {
  waiting = train_at(:loaded, 2_000, [(0, 30), (30, 60), (70, 108), (108, 138)])
  for (minutes, next_leg) in [(9, (70, 108)), (10, (71, 109)), (17, (78, 116)), (18, (78, 108))] {
    expect times(apply(sample_line(), waiting, :arrival(1), minutes, now: 0))[2] == next_leg
  }
}

test "a train can't be left waiting on a forbidden slope or in a short siding" {
  expect late(non_stop_at(:loaded, 0), :departure(each(1, 3))) fails :cannot_wait_there
}

test "a crew that starts late keeps its length, and one that finishes late grows" {
  expect late(crew_at(0, 1, 20, 50), :start).booking == crew_at(0, 1, 30, 60)
  expect late(crew_at(0, 1, 20, 50), :finish).booking == crew_at(0, 1, 20, 60)
}

test "the event has to be one of the booking's" {
  expect late(
    non_stop_at(:loaded, 0),
    each(Event.departure(4), :arrival(0), :start),
  ) fails :no_such_event
  expect late(
    non_stop_at(:empty, 0),
    each(Event.departure(0), :arrival(4), :finish),
  ) fails :no_such_event
  expect late(crew_at(0, 1, 20, 50), :arrival(1)) fails :no_such_event
}

test "a report can come up to a day after its event" {
  train = non_stop_at(:loaded, 0)
  expect late(train, :arrival(1), now: each(35, 1_470)) succeeds
  expect late(train, :departure(0), now: 100) succeeds
  expect late(train, :arrival(1), now: 1_471) fails :too_old
}

test "a delay does what the model says, and is refused only when the model refuses it" (seed: u64) {
  var rng = random.new(seed)
  railway = model.random_line(edit rng)
  var plan = draws.random_plan(edit rng, railway)
  for _ in 0..100 {
    at = rng.below(plan.size)
    event = draws.any_event(edit rng, railway)
    (minutes, now) = (1 + rng.below(10), rng.below(200) + [0, 24 * 60][rng.below(2)])
    expected = model.after_delay(railway, plan[at], event, minutes, now) catch refusal {
      expect refusal_of(railway, plan[at], event, minutes, now) == refusal
      continue
    }

    expect apply(railway, plan[at], event, minutes, now) == expected
    plan[at] = expected.booking
  }
}

fn refusal_of(
  railway: Line,
  booking: Booking,
  event: Event,
  minutes: DelayMinutes,
  now: Minute,
) -> DelayError? {
  _ = apply(railway, booking, event, minutes, now) catch refusal { return refusal }
  none
}
