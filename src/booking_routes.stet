// Planners' requests, and reading the bookings.
import error
import json { Json }
import server/http { Request, Response, SignedIn }
import server/verbs { Verbs }
import ./access { Planner }
import ./booking { Booking, Crew, Load }
import ./line { Line, Metres, Name }
import ./minutes { Minute, minutes_per_day, Span }
import ./state { database, Label }
import ./timetable
import ./train_search
import ./views { BookingView }

pub fn add_routes(edit router: http.Router<Text>) {
  router.write("POST /trains", book_train)
  router.read("GET /bookings/:id", show)
}

const max_days_ahead = 366

data NewTrain is Json {
  name: Name,
  load: Load,
  length_m: Metres,
  not_before: Moment,
  finish_by: Moment?,
}

fn book_train(planner: Planner, request: Request, new: NewTrain) -> Response {
  book(planner, request, new.name, new.not_before, new.finish_by, (line, start) => {
    :train(train_search.non_stop(line, new.load, new.length_m, start))
  })
}

// `wish` gives the booking as it would be on an empty line, from its earliest start.
fn book(
  planner: Planner,
  request: Request,
  name: Name,
  not_before: Moment,
  finish_by: Moment?,
  wish: pure fn(Line, Minute) -> Booking fails error.Error,
) -> Response {
  database.write(request, planner.caller, (state, tx) => {
    now = minutes.at_or_after(tx.now)
    start = max(minutes.at_or_after(not_before), now)
    error.check(
      start - now <= max_days_ahead * minutes_per_day,
      "not_before may be at most {max_days_ahead} days ahead.",
    )

    deadline = finish_by.map(minutes.at_or_before) else minutes.end_of_time
    line = timetable.line_of(state)
    id = tx.new_id()
    booking = timetable.book(edit state, id, name, wish(line, start), deadline, now)
    http.json_of(201, views.of_booking(line, Label { id, name }, booking))
  })
}

fn show(_: SignedIn<Text>, id: Str) -> BookingView {
  state = database.state()
  row = error.found(state.bookings.get(id))
  views.of_booking(timetable.line_of(state), Label { id, name: row.name }, row.booking)
}
