// Planners' requests, and reading the bookings.
import error
import json { Json }
import server/http { Request, Response, SignedIn }
import server/verbs { Verbs }
import ./access { Planner }
import ./booking { Booking, Crew, Load, TurnaroundMinutes }
import ./line { Line, Metres, Name, NewName }
import ./minutes { Minute, minutes_per_day, Span }
import ./state { database, Link }
import ./timetable { AlreadyFollowed, StillFollowed }
import ./train_search
import ./turns
import ./views { BookingView }

pub fn add_routes(edit router: http.Router<Text>) {
  router.write("POST /trains", book_train)
  router.write("POST /maintenance", book_maintenance)
  router.read("GET /bookings", list)
  router.read("GET /bookings/:id", show)
  router.write("PATCH /bookings/:id", change_length)
  router.write("DELETE /bookings/:id", cancel)
}

const max_days_ahead = 366

data NewTrain is Json {
  name: NewName,
  load: Load,
  length_m: Metres,
  // This is none if it's left out, and some(none) if it's null. A follower may do either, but any
  // other train is told which mistake it made, as it would be for a required field.
  not_before: Moment??,
  finish_by: Moment?,
  follows: Text?,
  turnaround_minutes: TurnaroundMinutes?,
}

fn NewTrain.link(self) -> Link? {
  if @follows is none and @turnaround_minutes is none { return none }
  Link {
    leader: error.check_field("follows", @follows, "is needed with turnaround_minutes"),
    turnaround_minutes: error.check_field(
      "turnaround_minutes",
      @turnaround_minutes,
      "is needed with follows",
    ),
  }
}

// Only a follower may do without `not_before`.
fn NewTrain.earliest(self) -> Moment? {
  if @follows is not none { return @not_before else none }
  sent = error.check_field("not_before", @not_before, "is needed")
  error.check_field("not_before", sent, "is null")
}

fn book_train(planner: Planner, request: Request, new: NewTrain) -> Response {
  link = new.link()
  book(planner, request, new.name, new.earliest(), new.finish_by, link, (line, start) => {
    :train(train_search.non_stop(line, new.load, new.length_m, start))
  })
}

type WorkMinutes = Int where 1 <= it <= 30 * minutes_per_day

data NewMaintenance is Json {
  name: NewName,
  from: Name,
  to: Name,
  minutes: WorkMinutes,
  not_before: Moment,
  finish_by: Moment?,
}

fn book_maintenance(planner: Planner, request: Request, new: NewMaintenance) -> Response {
  book(planner, request, new.name, new.not_before, new.finish_by, none, (line, start) => {
    from = views.place(line, "from", new.from)
    to = views.place(line, "to", new.to)
    error.check(from != to, "from and to must be different places.")
    :crew(Crew {
      first_section: min(from, to),
      last_section: max(from, to) - 1,
      period: Span { from: start, to: start + new.minutes },
    })
  })
}

// `wish` gives the booking as it would be on an empty line, from its earliest start.
fn book(
  planner: Planner,
  request: Request,
  name: NewName,
  not_before: Moment?,
  finish_by: Moment?,
  follows: Link?,
  wish: pure fn(Line, Minute) -> Booking fails error.Error,
) -> Response {
  turns.write(request, planner.caller, (state, tx) => {
    now = minutes.at_or_after(tx.now)
    var start = now
    if not_before is some(moment) { start = max(start, minutes.at_or_after(moment)) }
    if follows is some(link) { start = max(start, timetable.turnaround_end(state, link)) }
    error.check(
      start - now <= max_days_ahead * minutes_per_day,
      "not_before may be at most {max_days_ahead} days ahead.",
    )

    deadline = finish_by.map(minutes.at_or_before)
    line = timetable.line_of(state)
    id = tx.new_id()
    row = timetable.book(
      edit state,
      id,
      name,
      wish(line, start),
      deadline,
      now,
      follows,
    ) catch AlreadyFollowed(refusal) {
      return views.conflict("already_followed", "This train already follows it.", [refusal.by])
    }

    http.json_of(201, views.of_booking(state, line, id, row))
  })
}

fn show(_: SignedIn<Text>, id: Str) -> BookingView {
  state = database.state()
  row = error.found(state.bookings.get(id))
  views.of_booking(state, timetable.line_of(state), id, row)
}

type PageSize = Int where 1 <= it <= 200
data Wanted is http.Query { since: Moment?, cursor: Text = "", limit: PageSize = 50 }

data BookingPage { bookings: List<BookingView>, next: Text? }
BookingPage is Json { writes_null = true }

// Lists the bookings that hadn't ended by `since`, or else by now, in the order that they end.
fn list(_: SignedIn<Text>, request: Request, wanted: Wanted) -> BookingPage {
  since = minutes.at_or_after(wanted.since else Clock.now())
  database.read(request, state => {
    line = timetable.line_of(state)
    rows = state.bookings.all_by(it => it.end).from(since)
    page =
      rows.page(wanted.cursor, wanted.limit, (id, row) => views.of_booking(state, line, id, row))
    BookingPage { bookings: page.items, next: page.next }
  })
}

data NewLength is Json { length_m: Metres }

fn change_length(planner: Planner, request: Request, id: Str, new: NewLength) -> Response {
  turns.write(request, planner.caller, (state, tx) => {
    row = timetable.change_length(edit state, id, new.length_m, minutes.at_or_after(tx.now))
    http.json_of(200, views.of_booking(state, timetable.line_of(state), id, row))
  })
}

data Canceling is http.Query { with_followers: Bool = false }

fn cancel(planner: Planner, request: Request, id: Str, canceling: Canceling) -> Response {
  turns.write(request, planner.caller, (state, tx) => {
    now = minutes.at_or_after(tx.now)
    chain: List<Text> = if canceling.with_followers { state.chain_from(id) } else { [id] }

    // The last goes first, so that it holds up no other. If any is refused, nothing is saved.
    for each_id in chain.reversed() {
      timetable.cancel(edit state, each_id, now) catch StillFollowed(refusal) {
        return views.conflict("followed", "This train follows it, and hasn't started.", [
          refusal.by,
        ])
      }
    }

    http.empty(204)
  })
}
