// Random plans and reports, for the tests that compare the real code with the model.
import random
import ./booking { Booking, Load }
import ./delays { Event }
import ./line { Line }
import ./minutes { end_of_time, Minute }
import ./occupancy { Occupancy }
import ./samples { crew_at }
import ./search
import ./train_search

pub fn random_plan(edit rng: random.Rng, railway: Line) -> List<Booking> {
  var booked = List<Booking>()
  for _ in 0..12 {
    (from, section) = (rng.below(120), rng.below(railway.sections.size))
    wish = if rng.below(6) == 0 {
      crew_at(rng.below(section + 1), section, from, from + 1 + rng.below(20))
    } else {
      Booking.train(train_search.non_stop(railway, Load.all[rng.below(2)], 1 + rng.below(2), from))
    }

    booked.push(
      search.earliest(railway, Occupancy.of(railway, booked), wish, 0, end_of_time)
        else panic("there's no deadline")
    )
  }

  booked
}

// The booking may have no such event.
pub fn any_event(edit rng: random.Rng, railway: Line) -> Event {
  place = rng.below(railway.sections.size + 1)
  [Event.departure(place), :arrival(place), :start, :finish][rng.below(4)]
}
