// A slow, plain model of the railway, which goes minute by minute. It's written from SPEC.md and
// NOTES.md, and shares only its records with the real code.
import random
import ./booking { Booking, Load, Train }
import ./delays { DelayError, Draft, Event }
import ./line { Line, Section, Siding }
import ./meetings { Meeting }
import ./minutes { Span }

// A short line with small times, so that a few bookings are enough to crowd it.
pub fn random_line(edit rng: random.Rng) -> Line {
  count = rng.below(6)
  Line {
    sections: List.filled_by(count + 1, _ => Section {
      loaded_minutes: 1 + rng.below(12),
      empty_minutes: 1 + rng.below(9),
    }),
    sidings: List.filled_by(count, i => Siding {
      name: "S{i}",
      length_m: 1 + rng.below(4),
      is_on_forbidden_slope: rng.below(3) == 0,
    }),
    margin_minutes: 1 + rng.below(3),
    stop_penalty_minutes: rng.below(6),
  }
}

pub type Place = section(Int) | siding(Int)

// Each place that a booking is in, with each minute that it's there.
pub fn whereabouts(booking: Booking) -> List<(Place, Int)> {
  var found = List<(Place, Int)>()
  match booking {
    :crew(crew) => for minute in crew.period.from..=crew.period.to {
      for section in crew.first_section..=crew.last_section {
        found.push((:section(section), minute))
      }

      for siding in crew.first_section..crew.last_section { found.push((:siding(siding), minute)) }
    }
    :train(train) => {
      route = sections_in_order(train.load, train.legs.size)
      for i, leg in train.legs {
        for minute in leg.enters..=leg.leaves { found.push((:section(route[i]), minute)) }
        if i == 0 or train.legs[i - 1].leaves == leg.enters { continue }
        for minute in train.legs[i - 1].leaves..=leg.enters {
          found.push((:siding(min(route[i - 1], route[i])), minute))
        }
      }
    }
  }

  found
}

pub fn sections_in_order(load: Load, count: Int) -> List<Int> {
  from_mine = List.filled_by(count, i => i)
  if load is :loaded { from_mine } else { from_mine.reversed() }
}

// Each of a booking's events, with when it's planned for.
pub fn events_of(booking: Booking) -> Map<Event, Int> {
  var found = Map<Event, Int>()
  match booking {
    :crew(crew) => {
      found[:start] = crew.period.from
      found[:finish] = crew.period.to
    }
    :train(train) => for i, section in sections_in_order(train.load, train.legs.size) {
      (from, to) = if train.load is :loaded {
        (section, section + 1)
      } else {
        (section + 1, section)
      }

      found[:departure(from)] = train.legs[i].enters
      found[:arrival(to)] = train.legs[i].leaves
    }
  }

  found
}

pub fn period_of(booking: Booking) -> Span {
  times = events_of(booking).values()
  Span { from: times[0], to: times[times.size - 1] }
}

pub fn can_stand_in(siding: Siding, train: Train) -> Bool {
  train.length_m <= siding.length_m and (train.load is :empty or not siding.is_on_forbidden_slope)
}

pub fn on_time(booking: Booking) -> Draft {
  Draft { booking, is_late: false, planned: period_of(booking) }
}

// What a report does to its own booking.
pub fn after_delay(line: Line, booking: Booking, event: Event, minutes: Int, now: Int) -> Draft {
  events = events_of(booking)
  reported = events.keys().find(event) else fail DelayError.no_such_event
  var late = copy booking, times = events.values()
  for edit time in times[reported..] { time += minutes }

  match edit late {
    :crew(crew) => crew.period = Span { from: times[0], to: times[1] }
    :train(train) => {
      for i, planned in events.values() {
        edit leg = train.legs[i / 2]
        edit earliest = if i % 2 == 0 { leg.ready } else { leg.earliest_exit }
        earliest = max(earliest, min(planned, now))
      }

      if event is :departure(place) {
        train.legs[reported / 2].ready = times[reported]
        if reported > 0 and not can_stand_in(line.sidings[place - 1], train) {
          fail DelayError.cannot_wait_there
        }

        was_to_run_through = events.get(:arrival(place)) == events[event]
        if was_to_run_through and train.load is :loaded {
          for edit time in times[reported + 1..] { time += line.stop_penalty_minutes }
        }
      } else {
        train.legs[reported / 2].earliest_exit = times[reported]
        train.legs[reported / 2].lost_minutes += minutes
      }

      penalty = if train.load is :loaded { line.stop_penalty_minutes } else { 0 }
      make_up_time(edit times, events.values(), reported, penalty)
      for i in 0..train.legs.size {
        train.legs[i].enters = times[2 * i]
        train.legs[i].leaves = times[2 * i + 1]
      }
    }
  }

  if now - events[event] > 24 * 60 { fail DelayError.too_old }
  Draft { booking: late, is_late: true, planned: period_of(booking) }
}

// A late train leaves out a planned stop if it would still be late. Otherwise it cuts the stop
// short, to a minute at least. The times are a departure and an arrival for each section.
fn make_up_time(edit times: List<Int>, planned: [Int], reported: Int, penalty: Int) {
  for departure in 2..times.size by 2 {
    wait = planned[departure] - planned[departure - 1]
    if departure <= reported or wait == 0 { continue }

    lateness = times[departure] - planned[departure]
    runs_through = lateness >= wait + penalty
    saved = if runs_through { wait } else { min(lateness, wait - 1) }
    times[departure] -= saved
    for edit time in times[departure + 1..] {
      time -= saved + if runs_through { penalty } else { 0 }
    }
  }
}

// Where a booking has been before `cutoff`, and where it's bound to be. A train has to run on to
// the end of its section, and a crew has to finish, but a wait can end at any time.
pub fn commitments(booking: Booking, cutoff: Int) -> List<(Place, Int)> {
  used = whereabouts(booking)
  entered = Set.of(used.filter(((_, minute)) => minute < cutoff).map(((place, _)) => place))
  used.filter(((place, minute)) => {
    entered.has(place) and (minute <= cutoff or place is :section(_) or booking is :crew(_))
  })
}

// The places and minutes that a further booking may not use.
pub type Barred = Set<(Place, Int)>

pub fn bar(edit found: Barred, line: Line, used: [(Place, Int)]) {
  for (place, minute) in used {
    for offset in 1 - line.margin_minutes..line.margin_minutes {
      found.add((place, minute + offset))
    }
  }
}

pub fn barred(line: Line, bookings: [Booking]) -> Barred {
  var found: Barred = Set()
  for booking in bookings {
    used = whereabouts(booking)
    expect not used.any(spot => found.has(spot))
    bar(edit found, line, used)
  }

  found
}

pub fn are_apart(line: Line, bookings: [Booking]) -> Bool {
  every at, booking in bookings {
    taken = barred(line, [booking])
    bookings[..at].all(other => is_clear(taken, other))
  }
}

pub fn is_clear(taken: Barred, booking: Booking) -> Bool {
  not whereabouts(booking).any(spot => taken.has(spot))
}

// The positions of each leader and follower that these bookings leave too little time between.
pub fn short_turnarounds(drafts: [Draft], bookings: [Booking]) -> List<(Int, Int)> {
  var found = List<(Int, Int)>()
  for at, draft in drafts {
    leader = draft.leader else continue
    gap = period_of(bookings[at]).from - period_of(bookings[leader.position]).to
    if gap < leader.turnaround_minutes { found.push((leader.position, at)) }
  }

  found
}

// Fails the test if the bookings break a rule of SPEC.md.
pub fn expect_safe(line: Line, bookings: [Booking]) {
  _ = barred(line, bookings)
  for booking in bookings {
    :train(train) = booking else continue
    for (place, _) in whereabouts(booking) {
      :siding(siding) = place else continue
      expect line.sidings[siding].length_m >= train.length_m
      expect train.load is :empty or not line.sidings[siding].is_on_forbidden_slope
    }
  }
}

pub data Journey { arrival: Int, stops: Int, departure: Int }

pub fn Journey.is_better_than(self, other: Journey) -> Bool {
  (@arrival, @stops) < (other.arrival, other.stops)
}

// The best that a train can do: the earliest arrival, then the fewest stops, and then the last
// departure. It leaves no earlier than it was to, and keeps to what's been reported and to what it
// did before `cutoff`.
pub fn best_journey(
  line: Line,
  taken: Barred,
  train: Train,
  cutoff: Int,
  deadline: Int,
) -> Journey? {
  Train { load, length_m, legs } = train
  route = sections_in_order(load, line.sections.size)
  var reached = Map<(Int, Int), Int>()  // the last departure, by a minute and the stops so far
  for minute in legs[0].enters..=deadline { reached[(minute, 0)] = minute }

  for i, section in route {
    var starts = Map<(Int, Int, Int), Int>()  // the same, and by the minutes that starting costs
    for (arrived, stops), departure in reached {
      keep_last(edit starts, (arrived, stops, 0), departure)
      if i == 0 { continue }
      siding = min(route[i - 1], section)
      if line.sidings[siding].length_m < length_m { continue }
      if load is :loaded and line.sidings[siding].is_on_forbidden_slope { continue }
      penalty = if load is :loaded { line.stop_penalty_minutes } else { 0 }
      for minute in arrived..=deadline {
        if taken.has((:siding(siding), minute)) { break }
        if minute > arrived {
          keep_last(edit starts, (minute, stops + 1, penalty), departure)
        }
      }
    }

    times = line.sections[section]
    reached = Map()
    for (enters, stops, extra), departure in starts {
      leaves = enters
        + extra
        + legs[i].lost_minutes
        + if load is :loaded { times.loaded_minutes } else { times.empty_minutes }
      if enters < legs[i].ready or leaves < legs[i].earliest_exit { continue }
      if min(enters, cutoff) != min(legs[i].enters, cutoff) { continue }
      is_free = every minute in enters..=leaves { not taken.has((:section(section), minute)) }
      if is_free and leaves <= deadline { keep_last(edit reached, (leaves, stops), departure) }
    }
  }

  (arrival, stops) = try reached.keys().min()
  Journey { arrival, stops, departure: reached[(arrival, stops)] }
}

fn keep_last<K: Key + Plain>(edit departures: Map<K, Int>, key: K, departure: Int) {
  edit last = departures.get_or_insert(key, departure)
  last = max(last, departure)
}

pub fn journey_of(train: Train) -> Journey {
  legs = train.legs
  Journey {
    arrival: legs[legs.size - 1].leaves,
    stops: List
      .filled_by(legs.size - 1, i => legs[i + 1].enters - legs[i].leaves)
      .count(wait => wait > 0),
    departure: legs[0].enters,
  }
}

// Two trains have met at a siding if each is the first to use one of the sections beside it.
pub fn meetings_of(line: Line, bookings: [Booking]) -> List<Meeting> {
  var found = List<Meeting>()
  for siding in 0..line.sidings.size {
    for waiting, first in bookings {
      for passing, second in bookings {
        (:train(a), :train(b)) = (first, second) else continue
        if is_ahead(a, b, siding) == is_ahead(a, b, siding + 1) { continue }

        (place, events) = (siding + 1, events_of(first))
        wait = Span { from: events[:arrival(place)], to: events[:departure(place)] }
        if wait.from == wait.to { continue }
        found.push(Meeting {
          kind: if a.load == b.load { :overtaking } else { :crossing },
          siding,
          at: events_of(second)[:arrival(place)],
          passing,
          waiting,
          wait,
        })
      }
    }
  }

  found.sorted_by(meeting => (meeting.at, meeting.siding))
}

fn is_ahead(a: Train, b: Train, section: Int) -> Bool {
  entry_to(a, section) < entry_to(b, section)
}

fn entry_to(train: Train, section: Int) -> Int {
  train.legs[if train.load is :loaded { section } else { train.legs.size - 1 - section }].enters
}
