// Finds room for a booking of either kind.
import ./booking { Booking }
import ./crew_search
import ./line { Line }
import ./minutes { Minute }
import ./occupancy { Occupancy }
import ./train_search

// The booking as it can be worked soonest, with no change to what it began before `cutoff`. Returns
// none if it can't be over by the deadline.
pub fn earliest(
  line: Line,
  occupancy: Occupancy,
  booking: Booking,
  cutoff: Minute,
  deadline: Minute,
) -> Booking? {
  match booking {
    :train(train) => :train(try train_search.best_path(line, occupancy, train, cutoff, deadline))
    :crew(crew) => {
      last_end = if crew.period.from < cutoff { min(crew.period.to, deadline) } else { deadline }
      :crew(try crew_search.earliest_period(occupancy, crew, last_end))
    }
  }
}
