// Changes to the plan take turns, so that a report can be worked out before its change without
// going stale. The store itself drops a change that keeps other writers waiting for 10 s.
import error
import semaphore
import tasks
import server/http { Request, Response }
import server/saved_state { Author, Edit }
import ./state { database, State }

pub locked port Turns = semaphore.Semaphore

// No other request changes the plan while this is held.
pub check Turn {}

// For a change that has something to work out first. A repeat of a saved request skips `work`.
pub fn in_turn(
  request: Request,
  by: any Author,
  work: fn(Turn) -> Response fails error.Error,
) -> Response {
  take_turn(turn => answer_if_repeated(request, by) else work(turn))
}

// The store looks at an idempotency key only in a write. One that's rolled back and rejected leaves
// the key unused, and lets the request write again.
fn answer_if_repeated(request: Request, by: any Author) -> Response? {
  answer = database.write(request, by, (_, tx) => {
    tx.rollback()
    http.empty(412)
  })

  if answer.status == 412 { none } else { answer }
}

fn take_turn(work: fn(Turn) -> Response fails error.Error) -> Response {
  semaphore.with_permit(Turns, () => work(Turn {})) catch tasks.CancelReason(_) {
    fail error.unavailable("a change waited too long for its turn")
  }
}

pub fn Turn.write(
  self,
  request: Request,
  by: any Author,
  change: Edit<State, Response>,
) -> Response {
  database.write(request, by, change)
}

// For a change that has nothing to work out first.
pub fn write(request: Request, by: any Author, change: Edit<State, Response>) -> Response {
  take_turn(turn => turn.write(request, by, change))
}
