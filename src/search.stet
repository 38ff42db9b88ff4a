// Finds room for a booking of either kind.
import ./booking { Booking }
import ./crew_search
import ./line { Line }
import ./minutes { Minute }
import ./occupancy { Occupancy }
import ./safety
import ./train_search

// Fits a new booking among these, without moving any of them.
pub fn fit_among(
  line: Line,
  bookings: [Booking],
  wish: Booking,
  now: Minute,
  deadline: Minute,
) -> Booking? {
  require safety.suits_line(line, wish)
  claim if result is some(found) {
    safety.fits_line(line, found) and safety.keeps_its_terms(wish, found)
  }

  claim if result is some(found) {
    every other in bookings { safety.never_close(line, found, other) }
  }

  claim if result is some(found) {
    wish.period().from <= found.period().from and found.period().to <= deadline
  }

  earliest(line, Occupancy.of(line, bookings), wish, now, deadline)
}

// The booking as it can be worked soonest, with no change to what it began before `cutoff`. Returns
// none if it can't be over by the deadline.
pub fn earliest(
  line: Line,
  occupancy: Occupancy,
  booking: Booking,
  cutoff: Minute,
  deadline: Minute,
) -> Booking? {
  claim if result is some(found) {
    safety.keeps_its_terms(booking, found) and found.period().to <= deadline
  }

  claim if result is some(found) and safety.fits_line(line, booking) {
    safety.may_become(line, booking, cutoff, found) and occupancy.is_clear_of(found, none)
  }

  match booking {
    :train(train) => {
      found = try train_search.best_path(line, occupancy, train, cutoff, deadline)
      proof {
        if safety.fits_line(line, booking) {
          train_search.a_path_is_a_safe_move(line, occupancy, train, cutoff, found)
        }
      }

      :train(found)
    }
    :crew(crew) => {
      last_end = if crew.period.from < cutoff { min(crew.period.to, deadline) } else { deadline }
      :crew(try crew_search.earliest_period(occupancy, crew, last_end))
    }
  }
}
