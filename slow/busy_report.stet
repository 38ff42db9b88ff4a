// Sends the costliest report that the limits allow, while a planner goes on booking. Both the
// report and the bookings have to succeed.
import exec
import json { Json }
import random
import tasks
import web
import /test/support/built { Booked, Line, Section, Siding }

data Delay { booking: Text, event: Text = "arrival", place: Text, minutes: Int = 10_080 }
data Report is Json { delays: List<Delay> }

// A backlog takes longest to plan where many sidings lead to one slow section.
fn line_with_bottleneck() -> Text {
  json.encode(Line {
    sections: List.filled_by(41, i => Section {
      loaded_minutes: if i == 20 { 60 } else { 10 + i % 5 },
      empty_minutes: if i == 20 { 50 } else { 8 + i % 4 },
    }),
    sidings: List.filled_by(40, i => Siding {
      name: "S{i}",
      length_m: 3_000,
      is_on_forbidden_slope: false,
    }),
    margin_minutes: 3,
    stop_penalty_minutes: 5,
  })
}

fn book(api: web.Client, load: Str, from_now: Duration) -> Booked {
  train = json.object()
    .put("name", "Ore")
    .put("load", load)
    .put("length_m", 2_000)
    .put("not_before", "{Clock.now() + from_now}")
  api.post_json<Booked>("/trains", train.finish())
}

fn main() {
  server = built.start()
  var api = built.log_in(), rng = random.new(1), trains = List<Booked>()
  api.timeout = 5m
  _ = api.request("/line", web.Request { method: "PUT", body: :json(line_with_bottleneck()) })
  for i in 0..1_990 {
    trains.push(book(api, ["loaded", "empty"][i % 2], 1h + 1m * rng.below(130_000)))
  }

  delays = trains[..100].map(train => Delay { booking: train.id, place: "S{rng.below(40)}" })
  report = json.encode(Report { delays })
  _ = tasks.all(
    () => api.request("/delays", web.Request {
      method: "POST",
      body: :bytes("application/json", report),
      max_body: 32 << 20,
    }),
    () => for _ in 0..10 {
      _ = tasks.sleep(2s)
      _ = book(api, "empty", 24h * 300)
    },
  )

  if exec.stop(server, :term, 10s) is not :exited(0) { panic("the server didn't stop cleanly") }
}
