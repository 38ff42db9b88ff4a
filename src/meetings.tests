import random
import ./draws
import ./model
import ./samples { crew_at, non_stop_at, sample_line, train_at }

test "a train that waits for two others has two meetings, until each has happened" {
  bookings = [
    non_stop_at(:empty, 125),
    train_at(:empty, 2_000, [(15, 35), (35, 55), (190, 210), (215, 235)]),
    non_stop_at(:loaded, 0),
    non_stop_at(:loaded, 500),
    crew_at(0, 3, 300, 400),
  ]
  wait = Span { from: 55, to: 190 }
  crossing = Meeting { kind: :crossing, siding: 1, at: 60, passing: 2, waiting: 1, wait }
  overtaking = Meeting { kind: :overtaking, siding: 1, at: 165, passing: 0, waiting: 1, wait }
  expect upcoming(sample_line(), bookings, 60) == [crossing, overtaking]
  expect upcoming(sample_line(), bookings, 61) == [overtaking]
}

test "the list has each place where two trains change order, and nothing else" (seed: u64) {
  _ = compare_with_model(seed)
}

test "the drawn plans have both kinds of meeting" {
  var kinds = Set<MeetingKind>()
  for seed in 0..20 {
    kinds.extend(compare_with_model(u64(seed)).map(meeting => meeting.kind))
  }

  expect kinds.size == 2
}

fn compare_with_model(seed: u64) -> List<Meeting> {
  var rng = random.new(seed)
  railway = model.random_line(edit rng)
  plan = draws.random_plan(edit rng, railway)
  expected = model.meetings_of(railway, plan)
  expect upcoming(railway, plan, 0) == expected
  for meeting in expected {
    for now in [meeting.at, meeting.at + 1] {
      expect upcoming(railway, plan, now) == expected.filter(each => each.at >= now)
    }
  }

  expected
}
