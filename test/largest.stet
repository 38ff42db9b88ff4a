// Runs the built server at its limits: the longest line, a full plan and the longest delay. Then it
// kills the server, and checks that the revised plan was on the disk.
import exec
import json { Json }
import web
import ./support/built { Booked, Line, log_in, Section, Siding, start }

data Meeting is Json { siding: Text, at: Text, passing: Booked, waiting: Booked }
data Meetings is Json { meetings: List<Meeting>, changed: List<Booked> = [] }
data Page is Json { bookings: List<Booked> }

fn longest_line(margin_minutes: Int) -> Text {
  json.encode(Line {
    sections: List.filled_by(41, i => Section {
      loaded_minutes: 12 + i * 7 % 19,
      empty_minutes: 10 + i * 5 % 13,
    }),
    sidings: List.filled_by(40, i => Siding {
      name: "S{i}",
      length_m: if i % 3 == 0 { 1_500 } else { 3_000 },
      is_on_forbidden_slope: i % 4 == 0,
    }),
    margin_minutes,
    stop_penalty_minutes: 8,
  })
}

fn main() {
  var server = start()
  api = log_in()
  _ = api.request("/line", web.Request { method: "PUT", body: :json(longest_line(5)) })

  soon = "{Clock.now() + 1h}"
  work = json.object()
    .put("name", "Relaying")
    .put("from", "mine")
    .put("to", "port")
    .put("minutes", 60)
    .put("not_before", soon)
  crew = api.post_json<Booked>("/maintenance", work.finish())
  for i in 1..=2_000 {
    train = json.object()
      .put("name", "T{i}")
      .put("load", if i % 2 == 0 { "loaded" } else { "empty" })
      .put("length_m", if i % 3 == 0 { 1_000 } else { 2_000 })
      .put("not_before", soon)
    is_booked = {
      _ = api.post_json<Booked>("/trains", train.finish())
      true
    } catch _ {
      false
    }

    if is_booked != (i < 2_000) { panic("the plan doesn't hold exactly 2,000 bookings") }
  }

  if api.get_json<Page>("/bookings?limit=200").bookings.size != 200 { panic("the page isn't full") }
  _ = api.request("/line", web.Request { method: "PUT", body: :json(longest_line(4)) })

  overrun = json.object().put("booking", crew.id).put("event", "finish").put("minutes", 10_080)
  report = `{"delays":[` + overrun.finish() + "]}"
  reply = api.request("/delays", web.Request {
    method: "POST",
    body: :bytes("application/json", report),
    max_body: 32 << 20,
  })

  revision = json.decode<Meetings>(reply.body)
  if revision.changed.size < 100 { panic("a week's closure moved few trains") }

  _ = exec.stop(server, :kill, 0s)
  server = start()
  if api.get_json<Meetings>("/meetings").meetings != revision.meetings {
    panic("the revised plan is lost")
  }

  if exec.stop(server, :term, 10s) is not :exited(0) { panic("the server didn't stop cleanly") }
}
