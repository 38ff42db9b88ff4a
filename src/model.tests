// A slow, plain model of the railway, which goes minute by minute. It's written from SPEC.md, and
// shares only its records with the real code.
import random
import ./booking { Booking, Load }
import ./delays { Event }
import ./line { Line, Section, Siding }

// A short line with small times, so that a few bookings are enough to crowd it.
pub fn random_line(edit rng: random.Rng) -> Line {
  count = rng.below(6)
  Line {
    sections: List.filled_by(count + 1, _ => Section {
      loaded_minutes: 1 + rng.below(12),
      empty_minutes: 1 + rng.below(9),
    }),
    sidings: List.filled_by(count, i => Siding {
      name: "S{i}",
      length_m: 1 + rng.below(4),
      is_on_forbidden_slope: rng.below(3) == 0,
    }),
    margin_minutes: 1 + rng.below(3),
    stop_penalty_minutes: rng.below(6),
  }
}

pub type Place = section(Int) | siding(Int)

// Each place that a booking is in, with each minute that it's there.
pub fn whereabouts(booking: Booking) -> List<(Place, Int)> {
  var found = List<(Place, Int)>()
  match booking {
    :crew(crew) => for minute in crew.period.from..=crew.period.to {
      for section in crew.first_section..=crew.last_section {
        found.push((:section(section), minute))
      }

      for siding in crew.first_section..crew.last_section { found.push((:siding(siding), minute)) }
    }
    :train(train) => {
      route = sections_in_order(train.load, train.legs.size)
      for i, leg in train.legs {
        for minute in leg.enters..=leg.leaves { found.push((:section(route[i]), minute)) }
        if i == 0 or train.legs[i - 1].leaves == leg.enters { continue }
        for minute in train.legs[i - 1].leaves..=leg.enters {
          found.push((:siding(min(route[i - 1], route[i])), minute))
        }
      }
    }
  }

  found
}

fn sections_in_order(load: Load, count: Int) -> List<Int> {
  from_mine = List.filled_by(count, i => i)
  if load is :loaded { from_mine } else { from_mine.reversed() }
}

// Each of a booking's events, with when it's planned for.
pub fn events_of(booking: Booking) -> Map<Event, Int> {
  var found = Map<Event, Int>()
  match booking {
    :crew(crew) => {
      found[:start] = crew.period.from
      found[:finish] = crew.period.to
    }
    :train(train) => for i, section in sections_in_order(train.load, train.legs.size) {
      (from, to) = if train.load is :loaded {
        (section, section + 1)
      } else {
        (section + 1, section)
      }

      found[:departure(from)] = train.legs[i].enters
      found[:arrival(to)] = train.legs[i].leaves
    }
  }

  found
}

// The places and minutes that a further booking may not use.
fn barred(line: Line, bookings: [Booking]) -> Set<(Place, Int)> {
  var found = Set<(Place, Int)>()
  for booking in bookings {
    used = whereabouts(booking)
    expect not used.any(spot => found.has(spot))
    for (place, minute) in used {
      for offset in 1 - line.margin_minutes..line.margin_minutes {
        found.add((place, minute + offset))
      }
    }
  }

  found
}

// Fails the test if the bookings break a rule of SPEC.md.
pub fn expect_safe(line: Line, bookings: [Booking]) {
  _ = barred(line, bookings)
  for booking in bookings {
    :train(train) = booking else continue
    for (place, _) in whereabouts(booking) {
      :siding(siding) = place else continue
      expect line.sidings[siding].length_m >= train.length_m
      expect train.load is :empty or not line.sidings[siding].is_on_forbidden_slope
    }
  }
}

// The earliest that a new train can arrive, and the fewest stops with which it can do that.
pub fn best_arrival(
  line: Line,
  bookings: [Booking],
  load: Load,
  length_m: Int,
  from: Int,
  deadline: Int,
) -> (Int, Int)? {
  taken = barred(line, bookings)
  route = sections_in_order(load, line.sections.size)
  var reached = Set<(Int, Int)>()  // a minute, and the stops so far
  for minute in from..=deadline { reached.add((minute, 0)) }

  for i, section in route {
    var starts = Set<(Int, Int, Int)>()  // the same, and the minutes that starting costs
    for (arrived, stops) in reached {
      starts.add((arrived, stops, 0))
      if i == 0 { continue }
      siding = min(route[i - 1], section)
      if line.sidings[siding].length_m < length_m { continue }
      if load is :loaded and line.sidings[siding].is_on_forbidden_slope { continue }
      for minute in arrived..=deadline {
        if taken.has((:siding(siding), minute)) { break }
        if minute > arrived {
          starts.add(
            (minute, stops + 1, if load is :loaded { line.stop_penalty_minutes } else { 0 })
          )
        }
      }
    }

    times = line.sections[section]
    reached = Set()
    for (enters, stops, extra) in starts {
      leaves = enters
        + extra
        + if load is :loaded { times.loaded_minutes } else { times.empty_minutes }
      is_free = every minute in enters..=leaves { not taken.has((:section(section), minute)) }
      if is_free and leaves <= deadline { reached.add((leaves, stops)) }
    }
  }

  reached.keys().min()
}
