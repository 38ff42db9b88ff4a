import random
import ./booking { Booking, Crew }
import ./crew_search
import ./delays
import ./model
import ./safety
import ./samples { crew_at, leg_times, non_stop_at, sample_line }

// When a new train enters and leaves each section of the sample line.
fn times(booked: [Booking], load: Load, length_m: Metres, from: Minute) -> List<(Int, Int)> {
  sample = sample_line()
  wish = non_stop(sample, load, length_m, from)
  found =
    best_path(sample, Occupancy.of(sample, booked), wish, from, minutes.end_of_time) else return []
  leg_times(:train(found))
}

test "on an empty line, a train runs through" {
  expect times([], :loaded, 2_000, 10) == [(10, 40), (40, 70), (70, 100), (100, 130)]
}

test "an empty train waits for a loaded one, and no longer than it has to" {
  expect times([non_stop_at(:loaded, 0)], :empty, 2_000, 0)
    == [(15, 35), (35, 55), (65, 85), (85, 105)]
}

test "a train that's too long for the only siding in reach stays at the port" {
  booked = [non_stop_at(:loaded, 0)]
  expect times(booked, :empty, 1_500, 60) == [(65, 85), (95, 115), (115, 135), (135, 155)]
  expect times(booked, :empty, 1_501, 60) == [(125, 145), (145, 165), (165, 185), (185, 205)]
}

test "a loaded train that stops takes longer over the next section" {
  expect times([non_stop_at(:empty, 25)], :loaded, 2_000, 0)
    == [(0, 30), (30, 60), (70, 108), (108, 138)]
}

test "a loaded train stays at the mine rather than stop on the slope" {
  expect times([non_stop_at(:empty, 0)], :loaded, 2_000, 0)[0] == (85, 115)
}

test "a path is found beyond a long closure" {
  expect times([crew_at(3, 3, 0, 40_000)], :empty, 2_000, 0)[0] == (40_005, 40_025)
}

test "each train gets a safe path, and the model finds none better" (seed: u64) {
  compare_with_model(seed)
}

// Each seed fails if `possible_timings` drops redundant timings before it knows which are clear.
test "a timing isn't dropped for a slower one that turns out to be blocked" {
  compare_with_model(each(1566, 2557))
}

test "an input that once failed still passes, though it now draws another situation" {
  compare_with_model(583)
}

fn compare_with_model(seed: u64) {
  var rng = random.new(seed), booked = List<Booking>()
  railway = model.random_line(edit rng)
  for _ in 0..14 {
    occupancy = Occupancy.of(railway, booked)
    from = rng.below(100)
    deadline = from + rng.below(130)
    if rng.below(6) == 0 {
      section = rng.below(railway.sections.size)
      crew = Crew {
        first_section: rng.below(section + 1),
        last_section: section,
        period: Span { from, to: from + 1 + rng.below(20) },
      }

      if crew_search.earliest_period(occupancy, crew, deadline) is some(found) {
        booked.push(:crew(found))
      }

      continue
    }

    (load, length_m) = (Load.all[rng.below(2)], 1 + rng.below(2))
    wish = non_stop(railway, load, length_m, from)
    found = best_path(railway, occupancy, wish, from, deadline)
    expect found.map(model.journey_of)
      == model.best_journey(railway, model.barred(railway, booked), wish, from, deadline)

    train = found else continue
    expect train.departure() >= from and safety.suits_line(railway, :train(train))
    booked.push(:train(train))
  }

  model.expect_safe(railway, booked)
}

test "a train that's late before it starts gets the model's best new path" (seed: u64) {
  var rng = random.new(seed), booked = List<Booking>()
  railway = model.random_line(edit rng)
  for _ in 0..14 {
    var late =
      Booking.train(non_stop(railway, Load.all[rng.below(2)], 1 + rng.below(2), rng.below(100)))
    for _ in 0..1 + rng.below(2) {
      event = rng.choice(model.events_of(late).keys()) else panic("it has events")
      late = delays.apply(railway, late, event, 1 + rng.below(10), now: 0).booking catch _ {
        continue
      }
    }

    :train(train) = late else panic("it's a crew")
    deadline = train.arrival() + rng.below(100)
    found = best_path(railway, Occupancy.of(railway, booked), train, 0, deadline)
    expect found.map(model.journey_of)
      == model.best_journey(railway, model.barred(railway, booked), train, 0, deadline)
    booked.push(:train(found else continue))
  }

  model.expect_safe(railway, booked)
}
