import random
import ./delays { DelayMinutes, Event }
import ./draws
import ./held_model
import ./model
import ./samples { crew_at, crossing, non_stop_at, sample_line, train_at, with_first_late }

// The times of each booking's events in the held plan, when the first booking is late.
fn held_times(
  planned: [Booking],
  event: Event,
  minutes: DelayMinutes,
  now: Minute,
) -> List<List<Int>>? {
  drafts = with_first_late(planned, event, minutes, now)
  find(sample_line(), planned, drafts, now)?.map(booking => model.events_of(booking).values())
}

test "a train is held at its stop, and doesn't start later than it has to" {
  expect held_times(crossing(), :arrival(1), 60, now: 0)
    == [[0, 90, 90, 120, 120, 150, 150, 180], [15, 35, 35, 55, 125, 145, 145, 165]]
}

test "a train is held at its terminal until the minute that it starts" {
  planned = [non_stop_at(:loaded, 0), non_stop_at(:loaded, 35)]
  expect held_times(planned, :arrival(4), 10, now: 35)
    == [[0, 30, 30, 60, 60, 90, 90, 130], [45, 75, 75, 105, 105, 135, 135, 165]]
  expect held_times(planned, :arrival(4), 10, now: 36) is none
}

test "a late train keeps a stop that it could leave out, unless it has run past it" {
  loaded = train_at(:loaded, 2_000, [(0, 30), (30, 60), (70, 108), (108, 138)])
  planned = [loaded, crew_at(3, 3, 143, 150)]
  expect held_times(planned, :arrival(1), 30, now: 90)
    == [[0, 60, 60, 90, 91, 129, 129, 159], [164, 171]]
  expect held_times(planned, :arrival(1), 30, now: 91)
    == [[0, 60, 60, 90, 90, 120, 120, 150], [155, 162]]
}

test "there's no held plan if a train stops where it was to pass another" {
  expect held_times(crossing(), :departure(2), 1, now: 0) is none
}

test "a reported stop comes before that of a train which was to reach the siding later" {
  second = train_at(:empty, 2_000, [(25, 45), (45, 65), (70, 90), (90, 110)])
  expect held_times([non_stop_at(:empty, 0), second], :departure(2), 60, now: 0)
    == [[0, 20, 20, 40, 100, 120, 120, 140], [65, 85, 85, 105, 125, 145, 145, 165]]
}

test "the held plan, or that there's none, is as the model says" {
  set_time_limit(120s)
  var found = 0, missing = 0
  for seed in 0..500 {
    var rng = random.new(u64(seed)), now = 0
    railway = model.random_line(edit rng)
    var plan = draws.random_plan(edit rng, railway)
    leaders = draws.random_leaders(edit rng, plan)
    for _ in 0..8 {
      now += rng.below(30)
      var drafts = draws.random_drafts(edit rng, railway, plan, now)
      if seed % 2 == 0 {
        for at, leader in leaders { drafts[at].leader = leader }
      }

      held = find(railway, plan, drafts, now)
      expect held == held_model.held_plan(railway, plan, drafts, now)
      if held is none { missing += 1 } else { found += 1 }
      plan = held else plan
    }
  }

  expect found >= 2_000 and missing >= 500
}

test "the check refuses a clash, a short turnaround and a shorter period" {
  planned = [non_stop_at(:loaded, 0), non_stop_at(:empty, 150), crew_at(0, 0, 300, 400)]
  var drafts = planned.map(delays.on_time), held = copy planned
  drafts[1].leader = delays.Leader { position: 0, turnaround_minutes: 30 }
  expect keeps_every_rule(sample_line(), drafts, held)

  match each(0..3) {
    0 => held[1] = non_stop_at(:empty, 216)
    1 => held[0] = non_stop_at(:loaded, 1)
    else => held[2] = crew_at(0, 0, 301, 400)
  }

  expect not keeps_every_rule(sample_line(), drafts, held)
}
