// Fills the plan with one chain on the longest line, makes its first train as long as can be, puts
// all of it back by a week with one report, and then cancels it with one request.
import exec
import json { Json }
import web
import ./support/built { Booked, Line, log_in, Section, Siding, start }

data Run { length_m: Int, departs: Moment, arrives: Moment }
data Revision is Json { changed: List<Run> }
data Page is Json { bookings: List<Booked> }

// Its sections are short, so that the chain fits in the year that can be booked.
fn longest_line() -> Text {
  json.encode(Line {
    sections: List.filled(41, Section { loaded_minutes: 5, empty_minutes: 4 }),
    sidings: List.filled_by(40, i => Siding {
      name: "S{i}",
      length_m: 3_000,
      is_on_forbidden_slope: false,
    }),
    margin_minutes: 5,
    stop_penalty_minutes: 8,
  })
}

fn train(number: Int) -> json.Writer {
  load = if number % 2 == 0 { "loaded" } else { "empty" }
  json.object().put("name", "T{number}").put("load", load).put("length_m", 2_000)
}

fn main() {
  server = start()
  api = log_in()
  _ = api.request("/line", web.Request { method: "PUT", body: :json(longest_line()) })

  first =
    api.post_json<Booked>("/trains", train(0).put("not_before", "{Clock.now() + 1h}").finish())
  var last = first.id
  for i in 1..2_000 {
    follower = train(i).put("follows", last).put("turnaround_minutes", 30)
    last = api.post_json<Booked>("/trains", follower.finish()).id
  }

  longest = web.Request { method: "PATCH", body: :json(`{"length_m":20000}`) }
  _ = api.request("/bookings/{first.id}", longest)

  delay = json.object()
    .put("booking", first.id)
    .put("event", "departure")
    .put("place", "mine")
    .put("minutes", 10_080)
  reply = api.request("/delays", web.Request {
    method: "POST",
    body: :bytes("application/json", `{"delays":[` + delay.finish() + "]}"),
    max_body: 32 << 20,
  })

  runs = json.decode<Revision>(reply.body).changed
  if runs.size != 2_000 { panic("the delay didn't reach the end of the chain") }
  if runs[0].length_m != 20_000 { panic("the new length is lost") }
  for i in 1..runs.size {
    if runs[i].length_m != 2_000 { panic("a follower's length has changed") }
    if runs[i].departs != runs[i - 1].arrives + 30m { panic("a turnaround isn't as booked") }
  }

  _ = api.request("/bookings/{first.id}?with_followers=true", web.Request { method: "DELETE" })
  if not api.get_json<Page>("/bookings").bookings.is_empty() { panic("part of the chain is left") }
  if exec.stop(server, :term, 10s) is not :exited(0) { panic("the server didn't stop cleanly") }
}
