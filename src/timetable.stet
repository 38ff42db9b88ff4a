// What can be done to the stored plan, and why it may be refused.
import error
import ./booking { Booking }
import ./line { Line, max_margin_minutes, Name }
import ./minutes { Minute, minutes_per_day }
import ./occupancy { Occupancy }
import ./search
import ./state { Label, Row, State }

// A delay may move every open booking in one change, which other writers wait for.
const max_open_bookings = 2_000

pub fn line_of(state: State) -> Line {
  state.line else fail error.conflict("An admin has to describe the line first.", code: "no_line")
}

// A refusal that names the booking at fault.
pub data Obstructed { by: Label }

pub fn set_line(edit state: State, line: Line, now: Minute) {
  // Bookings refer to places by position, and that includes the finished ones.
  if state.bookings.size() > 0 and line.place_names() != line_of(state).place_names() {
    fail error.conflict(
      "Sidings can't be added, removed or renamed while there are bookings.",
      code: "line_in_use",
    )
  }

  if state.first_unsafe(line, state.open_ids(now)) is some(by) { fail Obstructed { by } }
  state.line = line
}

// Books the earliest path or period that's no earlier than `wish`, and moves no other booking.
pub fn book(
  edit state: State,
  id: Str,
  name: Name,
  wish: Booking,
  deadline: Minute,
  now: Minute,
) -> Booking {
  if state.open_ids(now).size >= max_open_bookings {
    fail error.conflict(
      "The plan already has {max_open_bookings} open bookings.",
      code: "plan_full",
    )
  }

  line = line_of(state)
  occupancy =
    Occupancy.of(line, state.ending_from(wish.period().from - line.margin_minutes).bookings)
  booking = search.earliest(line, occupancy, wish, now, deadline)
    else fail error.conflict("There's no room for it before finish_by.", code: "no_path")
  state.bookings.insert(id, Row { name, booking })
  booking
}

// A booking that's under way can't be canceled, or its track would be offered while it's still
// there.
pub fn cancel(edit state: State, id: Str, now: Minute) {
  period = error.found(state.bookings.get(id)).booking.period()
  if period.from < now < period.to + line_of(state).margin_minutes {
    fail error.conflict("That booking is on the line now.", code: "under_way")
  }

  state.bookings.remove(id)
}
