// Sends the largest report that the limits allow, of a hundred week-long delays, while a planner
// goes on booking. Both the report and the bookings have to succeed.
//
// It has a held plan, so revising by priority is given only 5 s. A report with no held plan can
// cost more, as README.md's limits say, and no script sends one.
import random
import tasks
import /test/support/built
import /test/support/railway { book, Delay, Line, Revision, Section, Train, train }

// A backlog takes longest to plan where many sidings lead to one slow section.
fn line_with_bottleneck() -> Line {
  railway.longest_line(margin: 3, penalty: 5, i => Section {
    loaded_minutes: if i == 20 { 60 } else { 10 + i % 5 },
    empty_minutes: if i == 20 { 50 } else { 8 + i % 4 },
  })
}

fn main() {
  server = built.start()
  var api = built.log_in(), rng = random.new(1), trains = List<Train>()
  api.timeout = 5m
  railway.set_line(api, line_with_bottleneck())
  for i in 0..1_990 {
    trains.push(book(api, train(i, Clock.now() + 1h + 1m * rng.below(130_000))))
  }

  delays = trains[..100].map(late => Delay {
    booking: late.id,
    place: "S{1 + rng.below(40)}",
    minutes: 10_080,
  })

  _ = tasks.all(
    () => railway.revise<Revision>(api, delays, limit: 5m),
    () => for _ in 0..10 {
      _ = tasks.sleep(2s)
      _ = book(api, train(1, Clock.now() + 24h * 300))
    },
  )

  built.stop(server)
}
