// The safety rules, as tests of finished bookings. They know nothing of how a path is found.
import ./booking { Booking, Train }
import ./line { Line, Siding, Track }

// The rules of SPEC.md, for a whole plan.
pub spec fn is_safe(line: Line, bookings: [Booking]) -> Bool {
  (every booking in bookings { fits_line(line, booking) }) and every i, a in bookings {
    every j, b in bookings { i == j or never_close(line, a, b) }
  }
}

// The rules for one booking by itself, which `suits_line` tests.
pub spec fn fits_line(line: Line, booking: Booking) -> Bool {
  match booking {
    :crew(crew) => crew.last_section < line.sections.size and crew.period.from < crew.period.to
    :train(train) => train.legs.size == line.sections.size and every index, leg in train.legs {
      stops = train.stops_before(index)
      leg.ready <= leg.enters
        and leg.earliest_exit <= leg.leaves
        and (index == 0 or train.legs[index - 1].leaves <= leg.enters)
        and leg.leaves == leg.enters + minutes_needed(line, train, index, stops)
        and (not stops or can_stand_in(line.sidings[train.siding_before(index)], train))
    }
  }
}

pub spec fn minutes_needed(line: Line, train: Train, index: Int, after_stop: Bool) -> Int {
  section = line.sections[train.section_of(index)]
  penalty = if after_stop { line.stop_penalty_minutes } else { 0 }
  train.legs[index].lost_minutes
    + if train.load is :loaded { section.loaded_minutes + penalty } else { section.empty_minutes }
}

pub spec fn can_stand_in(siding: Siding, train: Train) -> Bool {
  train.length_m <= siding.length_m and not (train.load is :loaded and siding.is_on_forbidden_slope)
}

// Whenever one booking is on a track, the other isn't there within the margin before or after.
pub spec fn never_close(line: Line, a: Booking, b: Booking) -> Bool {
  every track in 0..2 * line.sections.size - 1 {
    every first: Int, second: Int {
      if a.occupies(track, first) and b.occupies(track, second) {
        first + line.margin_minutes <= second or second + line.margin_minutes <= first
      }
    }
  }
}

// This holds of every stored booking, since each suited the line when it was saved.
pub spec fn keeps_to_period(booking: Booking) -> Bool {
  every track: Int, minute: Int {
    if booking.occupies(track, minute) { booking.period().from <= minute <= booking.period().to }
  }
}

// Whether the two are in the same places at every minute before `cutoff`.
pub spec fn agree_before(cutoff: Int, a: Booking, b: Booking) -> Bool {
  every track: Int, minute: Int {
    if minute < cutoff { a.occupies(track, minute) == b.occupies(track, minute) }
  }
}

// What a revision may make of a booking whose past ends at `cutoff`.
pub spec fn may_become(line: Line, before: Booking, cutoff: Int, after: Booking) -> Bool {
  fits_line(line, after)
    and agree_before(cutoff, before, after)
    and before.period().from <= after.period().from
    and every track: Int, minute: Int {
      if before.is_committed_to(track, minute, cutoff) { after.occupies(track, minute) }
    }
}

// Whether the booking at this position keeps every rule, by itself and with each of the others.
pub fn is_safe_among(line: Line, bookings: [Booking], position: Int) -> Bool {
  claim if result { fits_line(line, bookings[position]) }
  claim every at, other in bookings {
    if result and at != position and keeps_to_period(other) {
      never_close(line, bookings[position], other)
    }
  }

  claim if is_safe(line, bookings) { result }

  booking = bookings[position]
  if not suits_line(line, booking) { return false }

  period = booking.period()
  for at, other in bookings {
    if at == position or period.is_apart_from(other.period(), line.margin_minutes) { continue }
    if not keep_apart(line, booking, other) { return false }
  }

  true
}

// Whether two bookings are at least the safety margin apart on every section and siding.
pub fn keep_apart(line: Line, a: Booking, b: Booking) -> Bool {
  claim if result { never_close(line, a, b) }
  claim if fits_line(line, a) and fits_line(line, b) and never_close(line, a, b) { result }

  every track in 0..line.track_count() { keep_apart_on(line, a, b, track) }
}

fn keep_apart_on(line: Line, a: Booking, b: Booking, track: Track) -> Bool {
  first = a.time_on(track) else return true
  second = b.time_on(track) else return true

  // These are the minutes at which the two come nearest.
  spec one = min(max(first.from, second.from), first.to)
  spec other = min(max(first.from, second.from), second.to)
  prove if fits_line(line, a) and fits_line(line, b) and track < line.track_count() {
    a.occupies(track, one) and b.occupies(track, other)
  }

  first.is_apart_from(second, line.margin_minutes)
}

// Whether a booking could be worked if it had the line to itself.
pub fn suits_line(line: Line, booking: Booking) -> Bool {
  claim result == fits_line(line, booking)

  match booking {
    :train(train) => train.legs.size == line.sections.size
      and every leg in 0..train.legs.size { is_workable(line, train, leg) }
    :crew(crew) => crew.last_section < line.sections.size and crew.period.from < crew.period.to
  }
}

// Tests one leg, and the stop before it if there is one.
fn is_workable(line: Line, train: Train, index: Int) -> Bool {
  leg = train.legs[index]
  if leg.enters < leg.ready or leg.leaves < leg.earliest_exit { return false }
  if index > 0 and leg.enters < train.legs[index - 1].leaves { return false }

  var penalty = 0
  if train.stops_before(index) {
    siding = line.sidings[train.siding_before(index)]
    if siding.length_m < train.length_m { return false }
    if train.load is :loaded {
      if siding.is_on_forbidden_slope { return false }
      penalty = line.stop_penalty_minutes
    }
  }

  section = line.sections[train.section_of(index)]
  running = if train.load is :loaded { section.loaded_minutes } else { section.empty_minutes }
  leg.leaves == leg.enters + running + penalty + leg.lost_minutes
}

// Whether a booking that's been moved is still the same train or the same work, and keeps to all
// that reports had said of it. A crew's period stands for those, since it only ever moves later.
pub fn keeps_its_terms(before: Booking, after: Booking) -> Bool {
  match (before, after) {
    (:train(was), :train(train)) => train.load == was.load
      and train.length_m == was.length_m
      and train.legs.size == was.legs.size
      and every index, leg in train.legs {
        leg.ready >= was.legs[index].ready
          and leg.earliest_exit >= was.legs[index].earliest_exit
          and leg.lost_minutes >= was.legs[index].lost_minutes
      }
    (:crew(was), :crew(crew)) => crew.first_section == was.first_section
      and crew.last_section == was.last_section
      and crew.period.from >= was.period.from
      and crew.period.length() >= was.period.length()
    (:train(_), :crew(_)) | (:crew(_), :train(_)) => false
  }
}

// ## What follows from the rules

pub proof fn a_suitable_booking_does_no_harm(line: Line, booking: Booking) {
  require fits_line(line, booking)
  claim if booking is :train(train) {
    train.legs.size == line.sections.size and runs_in_order(train)
  }

  claim keeps_to_period(booking) and booking.period().from <= booking.period().to

  // No train stands in a siding that's too short for it, and no loaded one on a forbidden slope.
  claim if booking is :train(train) {
    every position, siding in line.sidings {
      every minute: Int {
        if booking.occupies(2 * position + 1, minute) {
          train.length_m <= siding.length_m
            and not (train.load is :loaded and siding.is_on_forbidden_slope)
        }
      }
    }
  }
}

// Trains never meet head on: if a loaded one and an empty one are out at the same time, there's a
// siding where one of them stands while the other runs through.
pub proof fn opposing_trains_cross_at_a_siding(line: Line, loaded: Train, empty: Train) {
  require are_opposed(line, loaded, empty)
  require loaded.departure() <= empty.arrival() and empty.departure() <= loaded.arrival()
  claim any siding in 0..line.sidings.size { cross_at(loaded, empty, siding) }

  section_is_shared_in_turn(line, loaded, empty, 0)
  cross_beyond(line, loaded, empty, 0)
}

// Two trains that run the whole line in opposite directions, and keep the margin.
pub spec fn are_opposed(line: Line, loaded: Train, empty: Train) -> Bool {
  loaded.load is :loaded
    and empty.load is :empty
    and loaded.legs.size == line.sections.size
    and empty.legs.size == line.sections.size
    and runs_in_order(loaded)
    and runs_in_order(empty)
    and never_close(line, :train(loaded), :train(empty))
}

pub spec fn runs_in_order(train: Train) -> Bool {
  every index, leg in train.legs {
    leg.enters < leg.leaves and (index == 0 or train.legs[index - 1].leaves <= leg.enters)
  }
}

pub spec fn cross_at(loaded: Train, empty: Train, siding: Int) -> Bool {
  if not (0 <= siding < min(loaded.legs.size, empty.legs.size) - 1) { return false }
  (a, b) = (loaded.visit_to(siding), empty.visit_to(siding))
  (a.from < b.from and b.from == b.to and b.to < a.to)
    or (b.from < a.from and a.from == a.to and a.to < b.to)
}

// If the loaded train has this section first, the two cross nearer the port.
proof fn cross_beyond(line: Line, loaded: Train, empty: Train, section: Int) {
  require are_opposed(line, loaded, empty) and empty.departure() <= loaded.arrival()
  require 0 <= section < line.sections.size
  require loaded.legs[section].leaves < empty.legs[empty.section_of(section)].enters
  claim any siding in 0..line.sidings.size { cross_at(loaded, empty, siding) }
  decreases line.sections.size - section

  next = section + 1
  section_is_shared_in_turn(line, loaded, empty, next)
  if loaded.legs[next].leaves < empty.legs[empty.section_of(next)].enters {
    cross_beyond(line, loaded, empty, next)
  } else {
    minute = max(loaded.visit_to(section).from, empty.visit_to(section).from)
    prove not (Booking.train(loaded).occupies(2 * section + 1, minute)
      and Booking.train(empty).occupies(2 * section + 1, minute))
  }
}

proof fn section_is_shared_in_turn(line: Line, loaded: Train, empty: Train, section: Int) {
  require are_opposed(line, loaded, empty) and 0 <= section < line.sections.size
  claim loaded.legs[section].leaves < empty.legs[empty.section_of(section)].enters
    or empty.legs[empty.section_of(section)].leaves < loaded.legs[section].enters

  minute = max(loaded.legs[section].enters, empty.legs[empty.section_of(section)].enters)
  prove not (Booking.train(loaded).occupies(2 * section, minute)
    and Booking.train(empty).occupies(2 * section, minute))
}
