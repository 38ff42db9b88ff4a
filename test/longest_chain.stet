// Fills the plan with one chain on the longest line, makes its first train as long as can be, puts
// all of it back by a week with one report, and then cancels it with one request.
import web
import ./support/built { log_in, start, stop }
import ./support/railway { book, Delay, NewTrain, Page, Revision, Section, train }

fn main() {
  server = start()
  api = log_in()

  // The sections are short, so that the chain fits in the year that can be booked.
  section = Section { loaded_minutes: 5, empty_minutes: 4 }
  railway.set_line(api, railway.longest_line(margin: 5, penalty: 8, _ => section))

  first = book(api, train(0, Clock.now() + 1h))
  var last = first.id
  for i in 1..2_000 {
    last = book(api, NewTrain { ..train(i, none), follows: last, turnaround_minutes: 30 }).id
  }

  longest = web.Request { method: "PATCH", body: :json(`{"length_m":20000}`) }
  _ = api.request("/bookings/{first.id}", longest)

  delay = Delay { booking: first.id, event: "departure", place: "mine", minutes: 10_080 }
  runs = railway.revise<Revision>(api, [delay], limit: 10s).changed
  if runs.size != 2_000 { panic("the delay didn't reach the end of the chain") }
  if runs[0].length_m != 20_000 { panic("the new length is lost") }
  for i in 1..runs.size {
    if runs[i].length_m != 2_000 { panic("a follower's length has changed") }
    if runs[i].departs != runs[i - 1].arrives + 30m { panic("a turnaround isn't as booked") }
  }

  _ = api.request("/bookings/{first.id}?with_followers=true", web.Request { method: "DELETE" })
  if not api.get_json<Page>("/bookings").bookings.is_empty() { panic("part of the chain is left") }
  stop(server)
}
