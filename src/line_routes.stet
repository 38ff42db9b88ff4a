// Reading and setting the description of the line.
import error
import server/http { Request, Response, SignedIn, Staff }
import server/verbs { Verbs }
import ./line { Line }
import ./minutes
import ./state { database }
import ./timetable { WouldBreak }
import ./turns
import ./views

pub fn add_routes(edit router: http.Router<Text>) {
  router.read("GET /line", show)

  // allow(mass-assignment): an admin describes the whole line.
  router.write("PUT /line", set)
}

fn show(_: SignedIn<Text>) -> Line { error.found(database.state().line) }

fn set(caller: Staff<Text>, request: Request, line: Line) -> Response {
  turns.write(request, caller, (state, tx) => {
    timetable.set_line(edit state, line, minutes.at_or_after(tx.now)) catch WouldBreak(refusal) {
      return views.conflict("booking_would_break", "This booking wouldn't fit the new line.", [
        refusal.booking,
      ])
    }

    http.json_of(200, line)
  })
}
