// The safety rules, as tests of finished bookings. They know nothing of how a path is found.
import ./booking { Booking, Train }
import ./line { Line, Track }

// Whenever one booking is on a track, the other isn't there within the margin before or after.
pub spec fn never_close(line: Line, a: Booking, b: Booking) -> Bool {
  every track in 0..2 * line.sections.size - 1 {
    every first: Int, second: Int {
      if a.occupies(track, first) and b.occupies(track, second) {
        first + line.margin_minutes <= second or second + line.margin_minutes <= first
      }
    }
  }
}

// Whether the booking at this position keeps every rule, by itself and with each of the others.
pub fn is_safe_among(line: Line, bookings: [Booking], position: Int) -> Bool {
  booking = bookings[position]
  if not suits_line(line, booking) { return false }

  period = booking.period()
  for at, other in bookings {
    if at == position or period.is_apart_from(other.period(), line.margin_minutes) { continue }
    if not keep_apart(line, booking, other) { return false }
  }

  true
}

// Whether two bookings are at least the safety margin apart on every section and siding.
pub fn keep_apart(line: Line, a: Booking, b: Booking) -> Bool {
  every track in 0..line.track_count() { keep_apart_on(line, a, b, track) }
}

pub fn keep_apart_on(line: Line, a: Booking, b: Booking, track: Track) -> Bool {
  first = a.time_on(track) else return true
  second = b.time_on(track) else return true
  first.is_apart_from(second, line.margin_minutes)
}

// Whether a booking could be worked if it had the line to itself.
pub fn suits_line(line: Line, booking: Booking) -> Bool {
  match booking {
    :train(train) => train.legs.size == line.sections.size
      and every leg in 0..train.legs.size { is_workable(line, train, leg) }
    :crew(crew) => crew.last_section < line.sections.size and crew.period.from < crew.period.to
  }
}

// Tests one leg, and the stop before it if there is one.
pub fn is_workable(line: Line, train: Train, index: Int) -> Bool {
  leg = train.legs[index]
  if leg.enters < leg.ready { return false }
  if index > 0 and leg.enters < train.legs[index - 1].leaves { return false }

  var penalty = 0
  if train.stops_before(index) {
    siding = line.sidings[train.siding_before(index)]
    if siding.length_m < train.length_m { return false }
    if train.load is :loaded {
      if siding.is_on_forbidden_slope { return false }
      penalty = line.stop_penalty_minutes
    }
  }

  section = line.sections[train.section_of(index)]
  running = if train.load is :loaded { section.loaded_minutes } else { section.empty_minutes }
  leg.leaves == leg.enters + running + penalty + leg.lost_minutes
}
