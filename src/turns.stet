// Changes to the plan take turns, so that a report can be worked out before its change without
// going stale. The store itself drops a change that keeps other writers waiting for 10 s.
import error
import semaphore
import tasks
import server/http { Request, Response }
import server/saved_state { Author, Edit }
import ./state { database, State }

pub locked port Turns = semaphore.Semaphore

// No other request changes the plan while this is held.
pub check Turn {}

pub fn in_turn(work: fn(Turn) -> Response fails error.Error) -> Response {
  semaphore.with_permit(Turns, () => work(Turn {})) catch tasks.CancelReason(_) {
    fail error.unavailable("a change waited too long for its turn")
  }
}

pub fn Turn.write(
  self,
  request: Request,
  by: any Author,
  change: Edit<State, Response>,
) -> Response {
  database.write(request, by, change)
}

// For a change that has nothing to work out first.
pub fn write(request: Request, by: any Author, change: Edit<State, Response>) -> Response {
  in_turn(turn => turn.write(request, by, change))
}
