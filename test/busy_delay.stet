// Reports a week's delay to the first train of a very busy plan, where revising by priority would
// take over half a minute.
import exec
import json
import ./support/built { log_in, start }
import ./support/busy { Revision, Traffic }

fn main() {
  server = start()
  api = log_in()
  Traffic {}.set_line(api)
  trains = Traffic {}.book(api, 2_000, busy.next_midnight())

  reply = busy.report(api, trains[0], "S2", 10_080, limit: 10s)
  if reply.status != 200 { panic("the report was refused") }

  arrivals = Map.of(json.decode<Revision>(reply.body).changed, train => (train.id, train.arrives))
  if not trains.all(train => arrivals.get(train.id) == train.arrives + 1m * 10_080) {
    panic("a train isn't exactly a week later")
  }

  // An hour more is quick to revise by priority, which loses less than holding every train again.
  again = json.decode<Revision>(busy.report(api, trains[0], "S2", 60, limit: 10s).body)
  lost = again.changed.sum(train => (train.arrives - arrivals[train.id]).seconds() / 60)
  if lost >= 60 * 2_000 { panic("the two plans weren't compared") }

  if exec.stop(server, :term, 10s) is not :exited(0) { panic("the server didn't stop cleanly") }
}
