// Runs the built server at its limits: the longest line, a full plan and the longest delay. Then it
// kills the server, and checks that the revised plan was on the disk.
import exec
import json { Json }
import ./support/built { log_in, start, stop }
import ./support/railway { Booked, Delay, Line, NewTrain, Page, Section, set_line }

data Meeting is Json { siding: Text, at: Text, passing: Booked, waiting: Booked }
data Meetings is Json { meetings: List<Meeting>, changed: List<Booked> = [] }

fn uneven_line(margin: Int) -> Line {
  var line = railway.longest_line(margin, penalty: 8, i => Section {
    loaded_minutes: 12 + i * 7 % 19,
    empty_minutes: 10 + i * 5 % 13,
  })

  for i in 0..line.sidings.size {
    if i % 3 == 0 { line.sidings[i].length_m = 1_500 }
    line.sidings[i].is_on_forbidden_slope = i % 4 == 0
  }

  line
}

fn main() {
  var server = start()
  api = log_in()
  set_line(api, uneven_line(margin: 5))

  soon = Clock.now() + 1h
  work = json.object()
    .put("name", "Relaying")
    .put("from", "mine")
    .put("to", "port")
    .put("minutes", 60)
    .put("not_before", "{soon}")
  crew = api.post_json<Booked>("/maintenance", work.finish())
  for i in 1..=2_000 {
    train = NewTrain { ..railway.train(i, soon), length_m: if i % 3 == 0 { 1_000 } else { 2_000 } }
    is_booked = {
      _ = railway.book(api, train)
      true
    } catch _ {
      false
    }

    if is_booked != (i < 2_000) { panic("the plan doesn't hold exactly 2,000 bookings") }
  }

  if api.get_json<Page>("/bookings?limit=200").bookings.size != 200 { panic("the page isn't full") }
  set_line(api, uneven_line(margin: 4))

  overrun = Delay { booking: crew.id, event: "finish", place: none, minutes: 10_080 }
  revision = railway.revise<Meetings>(api, [overrun], limit: 10s)
  if revision.changed.size < 100 { panic("a week's closure moved few trains") }

  _ = exec.stop(server, :kill, 0s)
  server = start()
  if api.get_json<Meetings>("/meetings").meetings != revision.meetings {
    panic("the revised plan is lost")
  }

  stop(server)
}
