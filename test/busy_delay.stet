// Reports a week's delay to the first train of a very busy plan, where revising by priority would
// take over half a minute.
import ./support/built { log_in, start, stop }
import ./support/busy { Traffic }
import ./support/railway { Delay, revise, Revision }

fn main() {
  server = start()
  api = log_in()
  Traffic {}.set_line(api)
  trains = Traffic {}.book(api, 2_000, busy.next_midnight())

  late = Delay { booking: trains[0].id, place: "S2", minutes: 10_080 }
  revision = revise<Revision>(api, [late], limit: 10s)
  arrivals = Map.of(revision.changed, train => (train.id, train.arrives))
  if not trains.all(train => arrivals.get(train.id) == train.arrives + 1m * 10_080) {
    panic("a train isn't exactly a week later")
  }

  // An hour more is quick to revise by priority, which loses less than holding every train again.
  again = revise<Revision>(api, [Delay { ..late, minutes: 60 }], limit: 10s)
  lost = again.changed.sum(train => (train.arrives - arrivals[train.id]).seconds() / 60)
  if lost >= 60 * 2_000 { panic("the two plans weren't compared") }

  stop(server)
}
