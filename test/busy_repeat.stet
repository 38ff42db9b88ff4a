// Repeats a saved report in a very busy plan, where the same delay again would be slow to work out.
import json
import tasks
import web
import ./support/built { log_in, start, stop }
import ./support/busy { Traffic }
import ./support/railway { Delay, report, Revision, Train }

fn main() {
  server = start()
  api = log_in()
  midnight = busy.next_midnight()
  Traffic {}.set_line(api)
  late = Traffic {}.book(api, 1, midnight)[0]
  _ = Traffic {}.book(api, 1_999, midnight + 1m * 10_140)

  delays = [Delay { booking: late.id, place: "S2", minutes: 10_080 }]
  key: List<(Str, Str)> = [("idempotency-key", "k1")]
  first = json.decode<Revision>(report(api, delays, limit: 10s, key).body)
  if first.changed.map(train => train.id) != [late.id] { panic("another train was changed") }

  repeat = report(api, delays, limit: 1s, key)
  if repeat.status != 409 or not repeat.body.contains("already_done") {
    panic("the repeat wasn't told that the report is saved")
  }

  if api.get_json<Train>("/bookings/{late.id}") != first.changed[0] { panic("it counted twice") }

  // Nor do several repeats hold up a change that's sent with them.
  change = web.Request { method: "PATCH", body: :json(`{"length_m":1000}`), timeout: 1s }
  tasks.each_index(5, i => {
    if i == 4 {
      _ = api.request("/bookings/{late.id}", change)
    } else if report(api, delays, limit: 1s, key).status != 409 {
      panic("a repeat wasn't told that the report is saved")
    }
  })

  stop(server)
}
