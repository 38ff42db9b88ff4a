// Runs the built server at its limits: the longest line, a full plan and the longest delay. Then it
// kills the server, and checks that the revised plan was on the disk.
import exec
import json { Json }
import settings
import web

data Login is Json { name: Text, password: Text }
data Session is Json { token: Text }
data Booked is Json { id: Text }
data Meeting is Json { siding: Text, at: Text, passing: Booked, waiting: Booked }
data Meetings is Json { meetings: List<Meeting>, changed: List<Booked> = [] }
data Page is Json { bookings: List<Booked> }

data Section { loaded_minutes: Int, empty_minutes: Int }
data Siding { name: Text, length_m: Int, is_on_forbidden_slope: Bool }

data Line is Json {
  sections: List<Section>,
  sidings: List<Siding>,
  margin_minutes: Int,
  stop_penalty_minutes: Int,
}

const password = "only for this test"

fn longest_line(margin_minutes: Int) -> Text {
  json.encode(Line {
    sections: List.filled_by(41, i => Section {
      loaded_minutes: 12 + i * 7 % 19,
      empty_minutes: 10 + i * 5 % 13,
    }),
    sidings: List.filled_by(40, i => Siding {
      name: "S{i}",
      length_m: if i % 3 == 0 { 1_500 } else { 3_000 },
      is_on_forbidden_slope: i % 4 == 0,
    }),
    margin_minutes,
    stop_penalty_minutes: 8,
  })
}

// Starts the server, and waits until it says that it's ready.
fn start() -> exec.Child {
  program = settings.program("PROGRAM") else panic("PROGRAM isn't set")
  options = exec.Start {
    env: [
      exec.Variable { name: "ADMIN_NAME", value: "root" },
      exec.Variable { name: "ADMIN_PASSWORD", value: password },
    ],
    output: :pipe,
    overrides: exec.any_environment(),
  }

  :started(server) = exec.start(program, options) else panic("the server didn't start")
  if Exec.stream(server, :output)?.next() is none { panic("the server didn't start") }
  server
}

fn main() {
  url = settings.url("URL") else panic("URL isn't set")
  var api = web.Client { site: web.site(url) }, server = start()
  token = api.post_json<Session>("/login", json.encode(Login { name: "root", password })).token
  api.auth = web.bearer_from_secret(copy token, url)
  _ = api.request("/line", web.Request { method: "PUT", body: :json(longest_line(5)) })

  soon = "{Clock.now() + 1h}"
  work = json.object()
    .put("name", "Relaying")
    .put("from", "mine")
    .put("to", "port")
    .put("minutes", 60)
    .put("not_before", soon)
  crew = api.post_json<Booked>("/maintenance", work.finish())
  for i in 1..=2_000 {
    train = json.object()
      .put("name", "T{i}")
      .put("load", if i % 2 == 0 { "loaded" } else { "empty" })
      .put("length_m", if i % 3 == 0 { 1_000 } else { 2_000 })
      .put("not_before", soon)
    is_booked = {
      _ = api.post_json<Booked>("/trains", train.finish())
      true
    } catch _ {
      false
    }

    if is_booked != (i < 2_000) { panic("the plan doesn't hold exactly 2,000 bookings") }
  }

  if api.get_json<Page>("/bookings?limit=200").bookings.size != 200 { panic("the page isn't full") }
  _ = api.request("/line", web.Request { method: "PUT", body: :json(longest_line(4)) })

  overrun = json.object().put("booking", crew.id).put("event", "finish").put("minutes", 10_080)
  report = `{"delays":[` + overrun.finish() + "]}"
  reply = api.request("/delays", web.Request {
    method: "POST",
    body: :bytes("application/json", report),
    max_body: 32 << 20,
  })

  revision = json.decode<Meetings>(reply.body)
  if revision.changed.size < 100 { panic("a week's closure moved few trains") }

  _ = exec.stop(server, :kill, 0s)
  server = start()
  if api.get_json<Meetings>("/meetings").meetings != revision.meetings {
    panic("the revised plan is lost")
  }

  if exec.stop(server, :term, 10s) is not :exited(0) { panic("the server didn't stop cleanly") }
}
