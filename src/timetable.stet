// What can be done to the stored plan, and why it may be refused.
import error
import ./booking { Booking }
import ./crew_search
import ./line { Line, max_margin_minutes, Name }
import ./minutes { Minute, minutes_per_day }
import ./occupancy { Occupancy }
import ./state { Row, State }
import ./train_search

// A delay may move every open booking in one change, which other writers wait for.
const max_open_bookings = 2_000

// A booking stays open for a time after it should have ended, since it may be running late.
const open_minutes = minutes_per_day + max_margin_minutes

pub fn line_of(state: State) -> Line {
  state.line else fail error.conflict("An admin has to describe the line first.", code: "no_line")
}

// Books the earliest path or period that's no earlier than `wish`, and moves no other booking.
pub fn book(
  edit state: State,
  id: Str,
  name: Name,
  wish: Booking,
  deadline: Minute,
  now: Minute,
) -> Booking {
  if state.bookings.all_by(it => it.end).from(now - open_minutes).count() >= max_open_bookings {
    fail error.conflict(
      "The plan already has {max_open_bookings} open bookings.",
      code: "plan_full",
    )
  }

  line = line_of(state)
  occupancy =
    Occupancy.of(line, state.ending_from(wish.period().from - line.margin_minutes).bookings)
  found = match wish {
    :train(train) =>
      train_search.best_path(line, occupancy, train, now, deadline).map(path => Booking.train(path))
    :crew(crew) =>
      crew_search.earliest_period(occupancy, crew, deadline).map(moved => Booking.crew(moved))
  }

  booking =
    found else fail error.conflict("There's no room for it before finish_by.", code: "no_path")
  state.bookings.insert(id, Row { name, booking })
  booking
}

// A booking that's under way can't be canceled, or its track would be offered while it's still
// there.
pub fn cancel(edit state: State, id: Str, now: Minute) {
  period = error.found(state.bookings.get(id)).booking.period()
  if period.from < now < period.to + line_of(state).margin_minutes {
    fail error.conflict("That booking is on the line now.", code: "under_way")
  }

  state.bookings.remove(id)
}
