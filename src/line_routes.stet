// Reading and setting the description of the line.
import error
import server/http { Request, Response, SignedIn, Staff }
import server/verbs { Verbs }
import ./line { Line }
import ./state { database }

pub fn add_routes(edit router: http.Router<Text>) {
  router.read("GET /line", show)

  // allow(mass-assignment): an admin describes the whole line.
  router.write("PUT /line", set)
}

fn show(_: SignedIn<Text>) -> Line { error.found(database.state().line) }

fn set(caller: Staff<Text>, request: Request, line: Line) -> Response {
  database.write(request, caller, (state, _) => {
    state.line = line
    http.json_of(200, line)
  })
}
