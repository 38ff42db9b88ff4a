// These run the real server on a simulated network, disk and clock, which starts just after 09:00
// on 2027-03-01.
import json
import random
import tasks
import server/access_test { Customer }
import server/request_search
import server/rules
import server/scenarios { anonymous, kill, Reply, start, stored_rows, TestClient }
import server/store
import ./line { Line }
import ./minutes
import ./samples { line_with, non_stop_at, readme_line, sample_line }
import ./state { Row }
import ./scenes/helpers {
  add_account, book_crew, book_follower, book_train, booked_chain, cancel, conflict_in, deadline_in,
  delay, fetch, id_of, is_unchanged, items_of, late_chain, log_in, meetings_in, moment, names_in,
  path_of, report, runs, set_clock, set_length, Team, times_of, today, with_chain, with_crossing,
  with_loaded_train_waiting, with_railway,
}

const admin_settings = ["ADMIN_NAME=root", "ADMIN_PASSWORD=root has a secret"]

pub fn with_server(scenario: fn()) { scenarios.run(main, settings: admin_settings, scenario) }

test "the line is saved, and survives a crash" with scenarios {
  with_server(() => {
    admin = log_in("root")
    expect admin.get("/line").status() == 404
    expect admin.put("/line", json.encode(sample_line())).status() == 200

    kill()
    start([])
    expect admin.get("/line").body == json.encode(sample_line())
    expect anonymous().get("/line").status() == 401
  })
}

test "a line that makes no sense is refused" with scenarios {
  with_server(() => {
    admin = log_in("root")
    mistakes = [
      (`"Birch"`, `"Ash"`),
      (`"Birch"`, `"port"`),
      (`"margin_minutes":5`, `"margin_minutes":0`),
      (`,"is_on_forbidden_slope":true`, ""),
      (`"sections":[`, `"sections":[{"loaded_minutes":1,"empty_minutes":1},`),
    ]
    for (right, wrong) in mistakes {
      expect admin.put("/line", json.encode(sample_line()).replace(right, wrong)).status() == 400
    }
  })
}

test "only an admin sets the line or manages accounts" with scenarios {
  with_railway(sample_line(), team => {
    for person in [team.planner, team.controller] {
      expect person.get("/line").status() == 200
      expect person.put("/line", json.encode(sample_line())).status() == 403
      expect person.get("/accounts").status() == 403
      expect person.post("/accounts", `{"name":"x","password":"x has a secret","role":"admin"}`)
          .status()
        == 403
    }

    expect add_account(team.admin, "ada", "admin").get("/accounts").int_at("accounts.size") == 4
  })
}

test "a removed account is shut out" with scenarios {
  with_railway(sample_line(), team => {
    listed = team.admin.get("/accounts")
    expect listed.text_at("accounts.1.role") == "planner"
    expect team.admin.delete("/accounts/{listed.text_at("accounts.1.id")}").status() == 204
    expect team.planner.get("/line").status() == 401
  })
}

test "when two admins remove each other, one remains" with scenarios {
  with_server(() => {
    root = log_in("root")
    admins = [root, add_account(root, "ada", "admin")]
    listed = root.get("/accounts")
    paths = [0, 1].map(i => "/accounts/{listed.text_at("accounts.{i}.id")}")
    expect root.delete(paths[0]).text_at("error") == "own_account"

    simulate(only: [], () => { _ = tasks.map_index(2, i => admins[i].delete(paths[1 - i])) })
    expect admins.count(admin => admin.get("/accounts").status() == 200) == 1
  })
}

test "a new password replaces the old one" with scenarios {
  with_railway(sample_line(), team => {
    change = `{"old_password":"pat has a secret","new_password":"known to nobody else"}`
    expect team.planner.post("/password", change).status() == 200
    expect anonymous().post("/login", `{"name":"pat","password":"pat has a secret"}`).status()
      == 401
    expect anonymous().post("/login", `{"name":"pat","password":"known to nobody else"}`).status()
      == 200
  })
}

test "an empty return is booked to wait for a loaded train" with scenarios {
  with_railway(sample_line(), team => {
    loaded = book_train(team.planner, "L1", "10:00")
    expect loaded.status() == 201 and loaded.text_at("arrives") == today("12:00")

    empty = book_train(team.planner, "E1", "10:00")
    expect empty.text_at("departs") == today("10:15")
    expect empty.json_at("sidings.1")
      == `{"name":"Birch","arrives":"2027-03-01T10:55:00Z","departs":"2027-03-01T11:05:00Z","waits_minutes":10}`
    expect empty.text_at("sidings.0.name") == "Cedar" and loaded.text_at("sidings.0.name") == "Ash"
    expect team.controller.get(path_of(loaded)).body == loaded.body
    expect book_train(team.controller, "L2", "10:00").status() == 403
  })
}

test "a train stays inside the times that were asked for, and never starts in the past"
    with scenarios {
  with_railway(sample_line(), team => {
    expect book_train(team.planner, "L1", "03:00").text_at("departs") == today("09:01")

    (from, too_soon) = ("2027-03-01T22:00:01+08:00", "2027-03-01T16:00:59Z")
    expect book_train(team.planner, "L2", from, too_soon, length_m: 1).text_at("error") == "no_path"
    expect book_train(team.planner, "L2", from, "16:01", length_m: 1).text_at("departs")
      == today("14:01")

    (far_from, far_to) = (from.replace("2027", "2029"), too_soon.replace("2027", "2029"))
    expect book_train(team.planner, "L2", far_from, far_to, length_m: 1).status() == 400
  })
}

test "planners who ask for the same time at once get separate paths" with scenarios {
  with_railway(sample_line(), team => {
    replies =
      simulate(only: [], () => tasks.map_index(3, i => book_train(team.planner, "L{i}", "10:00")))
    expect replies.map(reply => reply.text_at("departs")).sorted()
      == ["10:00", "10:35", "11:10"].map(today)
  })
}

fn book_with_key(client: TestClient, i: Int) -> Reply {
  book_train(client.with_header("idempotency-key", "key-{i}"), "L{i}", "20:00")
}

test "whatever fails, a confirmed booking is kept and a retry doesn't book twice" with scenarios {
  with_railway(sample_line(), team => {
    replies = simulate(() => tasks.map_index(2, i => book_with_key(team.planner, i)))
    for reply in replies {
      if reply.end is :status(201) { expect fetch(team, reply).body == reply.body }
    }

    for i in 0..2 { expect book_with_key(team.planner, i).status() == 201 }
    expect stored_rows("bookings").size == 2
  })
}

test "a crew follows the train that was booked before it, and holds up a later one" with scenarios {
  with_railway(sample_line(), team => {
    _ = book_train(team.planner, "L1", "10:00")
    crew = book_crew(team.planner, "Birch", "mine", "10:00")
    expect (crew.text_at("from"), crew.text_at("to")) == ("mine", "Birch")
    expect (crew.text_at("starts"), crew.text_at("ends")) == (today("11:05"), today("13:05"))
    expect book_train(team.planner, "L2", "11:00").text_at("departs") == today("13:10")

    expect book_crew(team.planner, "Birch", "Birch", "10:00").status() == 400
    expect book_crew(team.planner, "Birch", "Elm", "10:00").text_at("field") == "to"
  })
}

test "canceling frees the path, but not while the train is on it" with scenarios {
  with_railway(sample_line(), team => {
    first = path_of(book_train(team.planner, "L1", "10:00"))
    expect team.controller.delete(first).status() == 403
    expect team.planner.delete(first).status() == 204
    expect team.planner.delete(first).status() == 404

    second = book_train(team.planner, "L2", "10:00")
    expect second.text_at("departs") == today("10:00")
    for (time, status) in [("10:01", 409), ("12:04", 409), ("12:05", 204)] {
      set_clock(time)
      expect team.planner.delete(path_of(second)).status() == status
    }
  })
}

test "bookings are listed in pages, and finished ones only on request" with scenarios {
  with_railway(sample_line(), team => {
    for time in ["16:00", "10:00", "14:00"] { _ = book_train(team.planner, time, time) }
    set_clock("13:01")
    page = team.controller.get("/bookings?limit=1")
    expect page.text_at("bookings.0.name") == "14:00"
    expect team.controller.get("/bookings?cursor={page.text_at("next")}").text_at("bookings.0.name")
      == "16:00"
    expect team.controller.get("/bookings?since={today("00:00")}").int_at("bookings.size") == 3
  })
}

test "the line can't be changed so that a booking breaks a rule" with scenarios {
  with_railway(sample_line(), team => {
    _ = book_train(team.planner, "E1", "10:25", length_m: 2_000)
    loaded = book_train(team.planner, "L1", "10:00", length_m: 2_000)
    expect loaded.int_at("sidings.1.waits_minutes") == 10

    birch = `"Birch","length_m":3000,"is_on_forbidden_slope":false`
    described = json.encode(sample_line())
    for (right, wrong) in [("3000", "1999"), ("false", "true")] {
      refusal = team.admin.put("/line", described.replace(birch, birch.replace(right, wrong)))
      expect conflict_in(refusal) == ["booking_would_break", "L1"]
    }

    wider_margin = json.encode(Line { ..sample_line(), margin_minutes: 6 })
    expect team.admin.put("/line", wider_margin).text_at("error") == "booking_would_break"
    expect team.admin.put("/line", described.replace("Ash", "Elm")).text_at("error")
      == "line_in_use"
    expect team.admin.put("/line", described.replace("3000", "2000")).status() == 200
  })
}

test "the meeting places are listed" with scenarios {
  with_railway(sample_line(), team => {
    _ = book_train(team.planner, "L1", "10:00")
    _ = book_train(team.planner, "E1", "10:00")
    expect meetings_in(team.controller.get("/meetings")) == ["E1 waits at Birch for L1 at 11:00"]
  })
}

test "a meeting is given in full, while its trains are out and until it has happened"
    with scenarios {
  with_crossing((team, loaded, empty) => {
    expected = json.object()
      .put("siding", "Birch")
      .put("at", today("11:00"))
      .put("kind", "crossing")
      .object("passing", json.object().put("id", id_of(loaded)).put("name", "L1"))
      .object("waiting", json.object().put("id", id_of(empty)).put("name", "E1"))
      .put("waits_from", today("10:55"))
      .put("waits_until", today("11:05"))
      .finish()

    set_clock("11:00")
    expect team.controller.get("/meetings").json_at("meetings") == "[{expected}]"
    revision = report(team.controller, [delay(loaded, "arrival", "port", 5)])
    expect revision.json_at("meetings") == "[{expected}]"

    set_clock("11:01")
    expect team.controller.get("/meetings").json_at("meetings") == "[]"
  })
}

test "a delay gets a revised list of meeting places, which is saved" with scenarios {
  with_railway(sample_line(), team => {
    loaded = book_train(team.planner, "L1", "10:00")
    _ = book_train(team.planner, "E1", "10:00")
    _ = book_train(team.planner, "L2", "20:00")
    set_clock("10:21")
    expect report(team.planner, [delay(loaded, "arrival", "Ash", 60)]).status() == 403

    revision = report(team.controller, [delay(loaded, "arrival", "Ash", 60)])
    expect meetings_in(revision) == ["E1 waits at Ash for L1 at 11:30"]
    expect revision.int_at("changed.size") == 2

    kill()
    start([])
    expect meetings_in(team.planner.get("/meetings")) == meetings_in(revision)
  })
}

test "a delay that strands a train is refused, until that train is reported too" with scenarios {
  with_railway(sample_line(), team => {
    first = book_train(team.planner, "L1", "10:00")
    second = book_train(team.planner, "L2", "10:00")
    set_clock("10:41")
    before = team.planner.get("/bookings").body

    breakdown = delay(first, "arrival", "Birch", 60)
    expect conflict_in(report(team.controller, [breakdown])) == ["no_safe_plan", "L2", "L1"]
    expect team.planner.get("/bookings").body == before

    on_the_slope = report(team.controller, [breakdown, delay(second, "departure", "Ash", 60)])
    expect on_the_slope.text_at("error") == "cannot_wait_there"
    expect report(team.controller, [breakdown, delay(second, "arrival", "Ash", 60)]).status() == 200
  })
}

// README.md warns of this.
test "the train to hold may be one that a refusal doesn't name" with scenarios {
  railway = line_with([(4, 4), (3, 1), (6, 4), (4, 2)], slope: none, penalty: 2, margin: 1)
  with_railway(railway, team => {
    l1 = book_train(team.planner, "L1", "10:06")
    e1 = book_train(team.planner, "E1", "10:05")
    _ = book_train(team.planner, "L2", "10:00")
    set_clock("10:09")

    late = delay(e1, "arrival", "Birch", 6)
    expect conflict_in(report(team.controller, [late])) == ["no_safe_plan", "L2", "E1"]
    expect report(team.controller, [late, delay(l1, "departure", "Ash", 10)]).status() == 200
  })
}

test "a report that makes no sense is refused" with scenarios {
  with_railway(sample_line(), team => {
    train = book_train(team.planner, "L1", "10:00")
    late = delay(train, "arrival", "port", 5)
    expect report(team.controller, []).status() == 400
    expect report(team.controller, [late, late]).status() == 400
    expect report(team.controller, [delay(train, "arrival", "port", 0)]).status() == 400
    expect report(team.controller, [delay(train, "arrival", "Elm", 5)]).status() == 400
    expect report(team.controller, [delay(train, "finish", none, 5)]).text_at("error")
      == "no_such_event"
    expect report(team.controller, [late.replace(id_of(train), "0")]).status() == 404

    set_clock("2027-03-03T09:01:00Z")
    expect report(team.controller, [late]).text_at("error") == "too_old"
  })
}

test "delays and a booking that arrive together all take effect" with scenarios {
  with_railway(sample_line(), team => {
    crew = book_crew(team.planner, "mine", "Ash", "10:00")
    replies = simulate(only: [], () => tasks.map_index(3, i => match i {
      0 => book_train(team.planner, "L1", "10:00")
      1 => report(team.controller, [delay(crew, "start", none, 10)])
      else => report(team.admin, [delay(crew, "finish", none, 20)])
    }))

    expect fetch(team, crew).text_at("ends") == today("12:30")
    expect fetch(team, replies[0]).text_at("departs") == today("12:35")
  })
}

test "whatever fails, copies of a report under one key count once, and get one answer"
    with scenarios {
  with_railway(readme_line(), team => {
    late = [delay(book_train(team.planner, "L1", "10:00"), "arrival", "port", 10)]
    keyed = team.controller.with_header("idempotency-key", "key")
    replies = simulate(() => tasks.map_index(2, _ => report(keyed, late)))

    last = report(keyed, late)
    expect last.text_at("changed.0.arrives") == today("11:40") and runs(team) == ["L1 10:00-11:40"]
    for reply in replies {
      if reply.end is :status(200) { expect reply.body == last.body }
    }
  })
}

test "a refused report leaves its key free, and a saved one is never refused later" with scenarios {
  with_chain((team, l1, _, _) => {
    keyed = team.controller.with_header("idempotency-key", "key")
    expect report(keyed, [delay(l1, "finish", none, 20)]).text_at("error") == "no_such_event"
    late = [delay(l1, "arrival", "Birch", 20)]
    first = report(keyed, late)
    expect first.status() == 200

    set_clock("13:01")  // E1 has started, so the same delay again would be refused.
    expect report(keyed, late).body == first.body
    expect report(keyed, [delay(l1, "arrival", "Birch", 5)]).text_at("error") == "key_reused"
    expect runs(team) == late_chain
  })
}

test "a reported arrival is kept, even after a restart and another revision" with scenarios {
  railway = line_with([(20, 30), (40, 30), (20, 20)], slope: "Birch", penalty: 10)
  with_railway(railway, team => {
    empty = book_train(team.planner, "E1", "11:30")
    loaded = book_train(team.planner, "L1", "10:50")
    expect times_of(team, loaded) == "11:55, Ash 12:15-12:25, Birch 13:15, 13:35"

    expect report(team.controller, [delay(loaded, "arrival", "Birch", 10)]).status() == 200
    expect times_of(team, loaded) == "11:55, Ash 12:15-12:25, Birch 13:25, 13:45"

    kill()
    start([])
    expect team.planner.delete(path_of(empty)).status() == 204
    expect report(team.controller, [delay(loaded, "departure", "mine", 1)]).status() == 200
    expect times_of(team, loaded) == "12:15, Ash 12:35, Birch 13:25, 13:45"
  })
}

test "dropping a wait doesn't undo a reported arrival" with scenarios {
  with_crossing((team, loaded, empty) => {
    expect team.planner.delete(path_of(loaded)).status() == 204
    expect report(team.controller, [delay(empty, "arrival", "mine", 5)]).status() == 200
    expect times_of(team, empty) == "10:45, Birch 11:05, Ash 11:25, 11:50"
  })
}

test "a needless wait is dropped if that breaks no report" with scenarios {
  with_crossing((team, loaded, empty) => {
    expect report(team.controller, [delay(loaded, "departure", "mine", 180)]).status() == 200
    expect times_of(team, empty) == "10:35, Birch 10:55, Ash 11:15, 11:35"
  })
}

test "a train that comes in a minute late keeps its wait, and the crew keeps its start"
    with scenarios {
  with_railway(readme_line(), team => {
    _ = book_crew(team.planner, "mine", "Ash", "10:35")
    _ = book_crew(team.planner, "Birch", "port", "11:20")
    loaded = book_train(team.planner, "L1", "10:00")
    expect times_of(team, loaded) == "10:00, Ash 10:30, Birch 11:00-13:25, 14:03"

    set_clock("11:15")
    expect names_in(report(team.controller, [delay(loaded, "arrival", "Birch", 1)]), "changed")
      == ["L1"]
    expect times_of(team, loaded) == "10:00, Ash 10:30, Birch 11:01-13:25, 14:03"
  })
}

test "a delay that fits the plan doesn't give its train priority" with scenarios {
  with_loaded_train_waiting((team, loaded, _) => {
    expect names_in(report(team.controller, [delay(loaded, "arrival", "port", 1)]), "changed")
      == ["L1"]
    expect times_of(team, loaded) == "10:05, Ash 10:35-10:45, Birch 11:23, 11:54"
  })
}

test "a delay that misses fitting by a minute holds each train for a minute" with scenarios {
  with_loaded_train_waiting((team, loaded, empty) => {
    expect report(team.controller, [delay(loaded, "departure", "mine", 1)]).status() == 200
    expect times_of(team, empty) == "10:01, Birch 10:21, Ash 10:41, 11:01"
    expect times_of(team, loaded) == "10:06, Ash 10:36-10:46, Birch 11:24, 11:54"
  })
}

test "a minute's delay costs a queue of trains a minute each, even once it's moving"
    with scenarios {
  with_railway(readme_line(), team => {
    booked =
      List.filled_by(40, i => book_train(team.planner, "{["L", "E"][i % 2]}{i / 2 + 1}", "10:00"))
    set_clock(each("09:01", "11:40"))  // At 11:40, E1 and E2 are on the line.
    expect report(team.controller, [delay(booked[1], "arrival", "mine", 1)]).status() == 200

    expect is_unchanged(team, booked[0])
    for train in booked[1..] {
      stored = fetch(team, train)
      expect moment(stored.text_at("arrives")) == moment(train.text_at("arrives")) + 1m
    }

    expect times_of(team, booked[1]) == "10:35, Birch 10:55-11:05, Ash 11:25, 11:46"
    expect times_of(team, booked[2]) == "11:51, Ash 12:21, Birch 12:51, 13:21"
    expect times_of(team, booked[3]) == "11:35, Birch 11:55, Ash 12:15-12:26, 12:46"
  })
}

test "a train that's a minute late keeps its turn before a month's work" with scenarios {
  with_railway(readme_line(), team => {
    loaded = book_train(team.planner, "L1", "10:00")
    work = book_crew(team.planner, "Birch", "port", "11:35", minutes: 30 * 24 * 60)
    expect work.text_at("starts") == today("11:35")

    revision = report(team.controller, [delay(loaded, "departure", "mine", 1)])
    expect times_of(team, loaded) == "10:01, Ash 10:31, Birch 11:01, 11:31"
    expect revision.text_at("changed.1.starts") == today("11:36")
    expect revision.text_at("changed.1.ends") == "2027-03-31T11:36:00Z"
  })
}

test "a delay is revised by priority if holding would lose more" with scenarios {
  with_crossing((team, loaded, empty) => {
    expect report(team.controller, [delay(loaded, "arrival", "Ash", 60)]).status() == 200
    expect times_of(team, loaded) == "10:00, Ash 11:30, Birch 12:00, 12:30"
    expect times_of(team, empty) == "10:45, Birch 11:05, Ash 11:25-11:35, 11:55"
  })
}

test "a late train doesn't drop the part of a wait that it has already stood" with scenarios {
  with_crossing((team, loaded, empty) => {
    set_clock("11:03")
    delays = [delay(loaded, "departure", "mine", 180), delay(empty, "arrival", "Birch", 1)]
    expect report(team.controller, delays).status() == 200
    expect times_of(team, empty) == "10:35, Birch 10:56-11:03, Ash 11:23, 11:43"
  })
}

test "a late train isn't taken to have made a stop that nobody planned or reported" with scenarios {
  with_railway(readme_line(slope: none), team => {
    loaded = book_train(team.planner, "L1", "10:00")
    _ = book_crew(team.planner, "Birch", "port", "11:35")
    expect times_of(team, loaded) == "10:00, Ash 10:30, Birch 11:00, 11:30"

    set_clock("11:38")  // The crew is at work.
    expect report(team.controller, [delay(loaded, "arrival", "Ash", 40)]).status() == 200
    expect times_of(team, loaded) == "10:00, Ash 11:10, Birch 11:40-13:40, 14:18"
  })
}

// It's 11:38. L1 was to run through by 11:30, and a crew has had Ash to Birch since 11:05.
fn with_crew_behind_train(scenario: fn(Team, Reply, Reply)) {
  with_railway(readme_line(slope: none), team => {
    loaded = book_train(team.planner, "L1", "10:00")
    crew = book_crew(team.planner, "Ash", "Birch", "11:05")
    expect times_of(team, loaded) == "10:00, Ash 10:30, Birch 11:00, 11:30"
    expect crew.text_at("starts") == today("11:05")

    set_clock("11:38")
    scenario(team, loaded, crew)
  })
}

test "a train that can't have gone on as planned is refused, until its wait is reported"
    with scenarios {
  with_crew_behind_train((team, loaded, crew) => {
    refusal = report(team.controller, [delay(loaded, "arrival", "Ash", 40)])
    expect conflict_in(refusal) == ["no_safe_plan", "L1", "Tamping"]
    expect refusal.contains("standing in a siding can be reported as a late departure from there")
    expect is_unchanged(team, loaded) and is_unchanged(team, crew)

    expect report(team.controller, [delay(loaded, "departure", "Ash", 70)]).status() == 200
    expect times_of(team, loaded) == "10:00, Ash 10:30-13:10, Birch 13:48, 14:18"
    expect is_unchanged(team, crew)
  })
}

test "a late train can have gone on, if what was in its way is reported late too" with scenarios {
  with_crew_behind_train((team, loaded, crew) => {
    delays = [delay(loaded, "arrival", "Ash", 40), delay(crew, "start", none, 35)]
    expect report(team.controller, delays).status() == 200
    expect times_of(team, loaded) == "10:00, Ash 11:10, Birch 11:40, 12:10"
    expect fetch(team, crew).text_at("starts") == today("11:45")
  })
}

fn shows_deadline(booking: Str) -> Bool {
  booking.contains("finish_by") or booking.contains("overrun_minutes")
}

test "a train that's pushed past its finish_by shows by how much, even after a restart"
    with scenarios {
  with_railway(readme_line(), team => {
    loaded = book_train(team.planner, "L1", "10:00")
    expect not shows_deadline(loaded.body)

    empty = book_train(team.planner, "E1", "10:00", finish_by: "2027-03-01T11:50:30Z")
    expect empty.text_at("arrives") == today("11:45") and deadline_in(empty) == "11:50:00, 0 over"

    revision = report(team.controller, [delay(loaded, "arrival", "Ash", 60)])
    expect names_in(revision, "changed") == ["L1", "E1"]
      and not shows_deadline(revision.json_at("changed.0"))
    expect revision.text_at("changed.1.arrives") == today("11:55")
    expect deadline_in(revision, "changed.1.") == "11:50:00, 5 over"
    expect not shows_deadline(revision.json_at("meetings"))

    kill()
    start([])
    listed = team.planner.get("/bookings")
    expect deadline_in(listed, "bookings.0.") == "11:50:00, 5 over"
    expect not shows_deadline(listed.json_at("bookings.1"))
    expect deadline_in(fetch(team, empty)) == "11:50:00, 5 over"
  })
}

test "a crew overruns only once it ends after its finish_by" with scenarios {
  with_railway(sample_line(), team => {
    crew = book_crew(team.planner, "mine", "Ash", "10:00", finish_by: "12:30")
    for (minutes, ends, overrun) in [(30, "12:30", 0), (1, "12:31", 1)] {
      revision = report(team.controller, [delay(crew, "finish", none, minutes)])
      expect revision.text_at("changed.0.ends") == today(ends)
      expect deadline_in(revision, "changed.0.") == "12:30:00, {overrun} over"
    }
  })
}

test "a finish_by that's past the year 9999 in UTC is shown as the end of that year"
    with scenarios {
  with_railway(sample_line(), team => {
    booked = book_train(team.planner, "L1", "10:00", "9999-12-31T23:59:59-05:00", length_m: 1)
    expect booked.text_at("finish_by") == "9999-12-31T23:59:59.999999999Z"
    expect team.planner.get("/bookings").int_at("bookings.0.overrun_minutes") == 0
  })
}

test "wherever a booking is shown, its overrun agrees with its end and what was booked" (seed: u64)
    with scenarios {
  with_railway(sample_line(), team => {
    var rng = random.new(seed), booked = List<Reply>(), asked = Map<Text, Moment>()
    while booked.size < 5 {
      finish_by = moment(today("12:00")) + 1s * rng.below(4 * 3_600)
      has_deadline = rng.below(4) > 0
      sent = "{finish_by}"
      reply = book_at_random(team.planner, edit rng, if has_deadline { sent } else { none })
      if reply.status() == 409 { continue }

      if has_deadline { asked[id_of(reply)] = finish_by }
      booked.push(reply)
      expect_true_overrun(reply.body, asked)
    }

    for _ in 0..5 {
      (late, minutes) = (booked[rng.below(booked.size)], 1 + rng.below(120))
      sent = if late.text_at("kind") == "train" {
        delay(late, ["arrival", "departure"][rng.below(2)], "Birch", minutes)
      } else {
        delay(late, ["start", "finish"][rng.below(2)], none, minutes)
      }

      shown = items_of(report(team.controller, [sent]), "changed")
        + items_of(team.planner.get("/bookings"), "bookings")
        + booked.map(reply => fetch(team, reply).body)
      for booking in shown { expect_true_overrun(booking, asked) }
    }
  })
}

fn book_at_random(client: TestClient, edit rng: random.Rng, finish_by: Str?) -> Reply {
  if rng.below(3) == 0 {
    return book_crew(client, "Ash", "Birch", "10:00", finish_by, minutes: 30)
  }

  book_train(client, ["L", "E"][rng.below(2)], "10:00", finish_by, length_m: 1_000)
}

data ShownEnd is json.Json {
  id: Text,
  arrives: Moment?,
  ends: Moment?,
  finish_by: Moment?,
  overrun_minutes: Int?,
}

fn expect_true_overrun(booking: Str, asked: Map<Text, Moment>) {
  shown = json.decode<ShownEnd>(booking)
  deadline = asked.get(shown.id)?.round_down(1m) else {
    expect not shows_deadline(booking)
    return
  }

  end = shown.arrives else shown.ends else panic("it has no end")
  expect shown.finish_by == deadline
  expect shown.overrun_minutes == max(end.seconds() - deadline.seconds(), 0) / 60
}

test "a train stays at its terminal if leaving later costs no time and no stop" with scenarios {
  railway = line_with([(40, 30), (20, 20), (40, 20), (30, 20)], slope: none, penalty: 10)
  with_railway(railway, team => {
    for (name, from) in [("L1", "10:20"), ("E1", "11:40"), ("L2", "11:40")] {
      _ = book_train(team.planner, name, from)
    }

    expect times_of(team, book_train(team.planner, "E2", "10:00"))
      == "11:35, Cedar 11:55-12:05, Birch 12:25, Ash 12:45-12:55, 13:25"
  })
}

test "a follower leaves when its turnaround ends, and the link shows at both ends" with scenarios {
  with_chain((team, l1, e1, l2) => {
    expect e1.text_at("follows") == id_of(l1) and e1.int_at("turnaround_minutes") == 60
    kill()
    start([])
    expect runs(team) == booked_chain and is_unchanged(team, l2)
  })
}

test "a follower needs a turnaround, and a free leader of the opposite load" with scenarios {
  with_railway(readme_line(), team => {
    l1 = book_train(team.planner, "L1", "10:00")
    expect book_follower(team.planner, "E1", l1, 60, finish_by: "13:29").text_at("error")
      == "no_path"
    expect book_follower(team.planner, "L2", l1, 60).status() == 400
    expect book_train(team.planner, "E1", follows: id_of(l1)).status() == 400
    expect is_unchanged(team, l1)

    _ = book_follower(team.planner, "E1", l1, 0)
    expect conflict_in(book_follower(team.planner, "E2", l1, 60)) == ["already_followed", "E1"]
    expect book_follower(team.planner, "L2", l1, 60).status() == 400
    expect runs(team) == ["L1 10:00-11:30, before E1", "E1 11:35-12:35, 0 after L1"]
  })
}

test "a link that makes no sense is refused" with scenarios {
  with_railway(readme_line(), team => {
    l1 = book_train(team.planner, "L1", "10:00")
    for minutes in [-1, 10_081] {
      expect book_follower(team.planner, "E1", l1, minutes).status() == 400
    }

    expect book_follower(team.planner, "E1", book_crew(team.planner, "mine", "Ash", "20:00"), 0)
        .status()
      == 400

    no_leader = book_train(team.planner, "E1", "10:00", turnaround_minutes: 0)
    expect no_leader.text_at("field") == "follows"
    expect book_train(team.planner, "E1").text_at("field") == "not_before"
    for id in ["", "gone", "x".repeat(40_000)] {
      expect book_train(team.planner, "E1", follows: id, turnaround_minutes: 0).status() == 404
    }

    expect book_follower(team.planner, "E1", l1, 10_080).text_at("departs")
      == "2027-03-08T11:30:00Z"
  })
}

test "a leader may be under way or finished, but its follower never starts in the past"
    with scenarios {
  with_railway(readme_line(), team => {
    l1 = book_train(team.planner, "L1", "10:00")
    set_clock("11:01")
    e1 = book_follower(team.planner, "E1", l1, 60, not_before: "11:00")
    expect e1.text_at("departs") == today("12:30")
    set_clock("15:01")
    expect book_follower(team.planner, "L2", e1, 45).text_at("departs") == today("15:01")
  })
}

test "the end of a turnaround may be no further ahead than not_before" with scenarios {
  with_railway(readme_line(), team => {
    l1 = book_train(team.planner, "L1", "2028-03-01T07:00:00Z")
    expect book_follower(team.planner, "E1", l1, 32).status() == 400
    expect book_follower(team.planner, "E1", l1, 31).text_at("departs") == "2028-03-01T09:01:00Z"
  })
}

test "a leader's delay carries on down its chain" with scenarios {
  with_chain((team, l1, e1, l2) => {
    revision = report(team.controller, [delay(l1, "arrival", "Birch", 20)])
    expect names_in(revision, "changed") == ["L1", "E1", "L2"] and runs(team) == late_chain
    expect revision.int_at("changed.2.overrun_minutes") == 5
    expect revision.text_at("changed.1.followed_by") == id_of(l2)
    expect revision.text_at("changed.2.follows") == id_of(e1)
  })
}

test "a delay fits until it would cut a turnaround short" with scenarios {
  with_railway(readme_line(), team => {
    l1 = book_train(team.planner, "L1", "10:00")
    _ = book_follower(team.planner, "E1", l1, 60, not_before: "13:00")
    expect names_in(report(team.controller, [delay(l1, "arrival", "port", 30)]), "changed")
      == ["L1"]
    expect runs(team) == ["L1 10:00-12:00, before E1", "E1 13:00-14:00, 60 after L1"]
    expect names_in(report(team.controller, [delay(l1, "arrival", "port", 1)]), "changed")
      == ["L1", "E1"]
    expect runs(team) == ["L1 10:00-12:01, before E1", "E1 13:01-14:01, 60 after L1"]
  })
}

test "an empty leader takes its turn just before its loaded follower" with scenarios {
  with_railway(readme_line(), team => {
    e1 = book_train(team.planner, "E1", "10:00")
    _ = book_follower(team.planner, "L1", e1, 30)
    _ = book_train(team.planner, "L2", "12:05")
    expect runs(team)
      == ["E1 10:00-11:00, before L1", "L1 11:30-13:00, 30 after E1", "L2 12:05-13:35"]
    expect report(team.controller, [delay(e1, "departure", "port", 20)]).status() == 200
    expect runs(team)
      == ["E1 10:20-11:20, before L1", "L1 11:50-13:20, 30 after E1", "L2 12:25-13:55"]
  })
}

test "a follower waits for a leader that has given way to another train" with scenarios {
  with_crossing((team, l1, e1) => {
    l2 = book_follower(team.planner, "L2", e1, 30)
    expect times_of(team, l2) == "12:15, Ash 12:45, Birch 13:15, 13:45"
    expect report(team.controller, [delay(l1, "arrival", "Ash", 60)]).status() == 200
    expect times_of(team, l1) == "10:00, Ash 11:30, Birch 12:00, 12:30"
    expect times_of(team, e1) == "10:45, Birch 11:05, Ash 11:25-11:35, 11:55"
    expect times_of(team, l2) == "12:25, Ash 12:55, Birch 13:25, 13:55"
  })
}

test "a follower that has started isn't put back, until its own late departure is reported"
    with scenarios {
  with_chain((team, l1, e1, _) => {
    set_clock("12:35")
    late = delay(l1, "arrival", "port", 20)
    expect conflict_in(report(team.controller, [late])) == ["no_safe_plan", "L1", "E1"]
    already_left = report(team.controller, [late, delay(e1, "departure", "port", 4)])
    expect conflict_in(already_left) == ["no_safe_plan", "L1", "E1"]
    expect runs(team) == booked_chain

    expect report(team.controller, [late, delay(e1, "departure", "port", 10)]).status() == 200
    expect runs(team) == late_chain
  })
}

test "a follower can be reported late when its leader is no longer open" with scenarios {
  with_railway(readme_line(), team => {
    e1 = book_follower(team.planner, "E1", book_train(team.planner, "L1", "10:00"), 2 * 24 * 60)
    set_clock("2027-03-03T09:01:00Z")
    revision = report(team.controller, [delay(e1, "departure", "port", 5)])
    expect revision.text_at("changed.0.departs") == "2027-03-03T11:35:00Z"
  })
}

test "when two planners follow a train that's being reported late, one does, and waits for it"
    with scenarios {
  with_railway(readme_line(), team => {
    l1 = book_train(team.planner, "L1", "10:00")
    replies = simulate(only: [], () => tasks.map_index(3, i => match i {
      0 => report(team.controller, [delay(l1, "arrival", "port", 20)])
      else => book_follower(team.planner, "E1", l1, 60)
    }))

    expect replies.map(reply => reply.status()).sorted() == [200, 201, 409]
    expect runs(team) == ["L1 10:00-11:50, before E1", "E1 12:50-13:50, 60 after L1"]
  })
}

test "a leader is canceled with its followers, or alone once its follower has started"
    with scenarios {
  with_chain((team, l1, e1, _) => {
    for query in ["", "?with_followers=false"] {
      expect conflict_in(cancel(team, l1, query)) == ["followed", "E1"]
    }

    expect cancel(team, e1, "?with_followers=perhaps").status() == 400
    expect cancel(team, e1, "?with_followers=true").status() == 204
    expect runs(team) == ["L1 10:00-11:30"]
    expect cancel(team, e1, "?with_followers=true").status() == 404

    _ = book_follower(
      team.planner,
      "L2",
      book_follower(team.planner, "E1", l1, 60),
      45,
      finish_by: "16:00",
    )
    set_clock("12:35")
    expect cancel(team, l1, "?with_followers=true").text_at("error") == "under_way"
    expect runs(team) == booked_chain
    expect cancel(team, l1).status() == 204
    expect runs(team) == ["E1 12:30-13:30, before L2", "L2 14:15-15:45, 45 after E1"]
  })
}

test "a leader that's on the line gets under_way, with or without its followers" with scenarios {
  with_chain((team, l1, _, _) => {
    set_clock("11:01")
    expect cancel(team, l1, each("", "?with_followers=true")).text_at("error") == "under_way"
    expect runs(team) == booked_chain
  })
}

test "an old chain can be deleted after the line's running times have changed" with scenarios {
  with_chain((team, l1, e1, _) => {
    set_clock("2027-03-03T09:01:00Z")
    slower = line_with([(31, 21), (31, 21), (31, 21)], slope: "Ash", penalty: 8)
    expect team.admin.put("/line", json.encode(slower)).status() == 200
    expect cancel(team, l1).status() == 204
    expect cancel(team, e1, "?with_followers=true").status() == 204
    expect runs(team).is_empty() and stored_rows("links").is_empty()
  })
}

test "whatever fails, a chain is canceled whole or not at all" with scenarios {
  with_chain((team, l1, _, _) => {
    reply = simulate(() => cancel(team, l1, "?with_followers=true"))
    left = runs(team)
    expect left.is_empty() or (left == booked_chain and reply.end is not :status(204))
  })
}

fn length_of(team: Team, booked: Reply) -> Int { fetch(team, booked).int_at("length_m") }

// A reply about trains of 2,400 m, as it would be if they had this length.
fn with_length(reply: Reply, length_m: Int) -> Text {
  reply.body.replace(`"length_m":2400`, "\"length_m\":{length_m}")
}

test "a train is shown with its new length and all else as it was, even after a restart"
    with scenarios {
  with_railway(readme_line(), team => {
    l1 = book_train(team.planner, "L1", "10:00", finish_by: "12:00")
    changed = set_length(team.planner, l1, 2_650)
    expect changed.status() == 200 and changed.body == with_length(l1, 2_650)
    expect changed.int_at("length_m") == 2_650 and deadline_in(changed) == "12:00:00, 0 over"

    again = set_length(team.planner, l1, 2_650)
    expect again.status() == 200 and again.body == changed.body

    kill()
    start([])
    expect is_unchanged(team, changed) and runs(team) == ["L1 10:00-11:30"]
  })
}

test "a shorter train keeps its wait and its meeting" with scenarios {
  with_crossing((team, l1, e1) => {
    meetings = team.planner.get("/meetings").body
    expect set_length(team.planner, e1, 1_800).body == with_length(e1, 1_800)
    expect times_of(team, e1) == "10:35, Birch 10:55-11:05, Ash 11:25, 11:45"
    expect is_unchanged(team, l1) and team.planner.get("/meetings").body == meetings
  })
}

test "a train can't outgrow a siding where it waits, but may outgrow one that it runs past"
    with scenarios {
  with_crossing((team, l1, e1) => {
    refusal = set_length(team.planner, e1, 3_001)
    expect refusal.status() == 409 and refusal.text_at("error") == "siding_too_short"
    expect is_unchanged(team, e1) and is_unchanged(team, l1)

    expect set_length(team.planner, e1, 3_000).body == with_length(e1, 3_000)
    expect set_length(team.admin, l1, 20_000).body == with_length(l1, 20_000)
  })
}

test "a train in a chain keeps its links, and its new length goes no further" with scenarios {
  with_chain((team, l1, e1, l2) => {
    changed = set_length(team.planner, e1, 2_600)
    expect changed.text_at("follows") == id_of(l1)
    expect changed.int_at("turnaround_minutes") == 60
    expect changed.text_at("followed_by") == id_of(l2)

    expect report(team.controller, [delay(l1, "arrival", "Birch", 20)]).status() == 200
    expect runs(team) == late_chain
    expect [l1, e1, l2].map(train => length_of(team, train)) == [2_400, 2_600, 2_400]
  })
}

test "a later report lets a shortened train wait where it couldn't before" with scenarios {
  with_railway(readme_line(), team => {
    short_sidings = team.admin.get("/line").body.replace("3000", "2000")
    expect team.admin.put("/line", short_sidings).status() == 200
    l1 = book_train(team.planner, "L1", "10:00")
    e1 = book_train(team.planner, "E1", "10:00")
    expect set_length(team.planner, e1, 1_900).body == with_length(e1, 1_900)
    expect times_of(team, e1) == "11:35, Birch 11:55, Ash 12:15, 12:35"

    expect report(team.controller, [delay(l1, "departure", "mine", 60)]).status() == 200
    expect times_of(team, l1) == "11:00, Ash 11:30, Birch 12:00, 12:30"
    expect times_of(team, e1) == "11:35, Birch 11:55-12:05, Ash 12:25, 12:45"
  })
}

test "a change of length needs a good body, a train and a planner" with scenarios {
  with_railway(readme_line(), team => {
    l1 = book_train(team.planner, "L1", "10:00")
    for length_m in [0, 20_001] {
      expect set_length(team.planner, l1, length_m).status() == 400
    }

    for body in ["\{}", `{"length_m":null}`, `{"length_m":2200,"name":"L9"}`] {
      expect team.planner.patch(path_of(l1), body).status() == 400
    }

    crew = book_crew(team.planner, "mine", "Ash", "20:00")
    expect set_length(team.planner, crew, 2_200).status() == 400
    expect team.planner.patch("/bookings/gone", `{"length_m":2200}`).status() == 404
    expect set_length(team.controller, l1, 2_200).status() == 403
    expect set_length(anonymous(), l1, 2_200).status() == 401
    expect is_unchanged(team, l1) and is_unchanged(team, crew)
  })
}

test "a train that has started or finished keeps its length, but a 400 comes first" with scenarios {
  with_railway(readme_line(), team => {
    l1 = book_train(team.planner, "L1", "10:00")
    crew = book_crew(team.planner, "Birch", "port", "03:00")
    no_longer_open = "2027-03-03T12:01:00Z"
    for time in ["10:31", "12:01", no_longer_open] {
      set_clock(time)
      for length_m in [2_200, 2_400] {
        refusal = set_length(team.planner, l1, length_m)
        expect refusal.status() == 409 and refusal.text_at("error") == "already_started"
      }

      expect set_length(team.planner, l1, 0).status() == 400
      expect set_length(team.planner, crew, 2_200).status() == 400
    }

    expect is_unchanged(team, l1)
  })
}

test "a train whose departure is reported late hasn't started" with scenarios {
  with_railway(readme_line(), team => {
    l1 = book_train(team.planner, "L1", "10:00")
    set_clock("10:06")
    expect report(team.controller, [delay(l1, "departure", "mine", 30)]).status() == 200
    expect set_length(team.planner, l1, 2_200).int_at("length_m") == 2_200
    expect runs(team) == ["L1 10:30-12:00"]
  })
}

test "a repeated change of length gets its first answer, and undoes no later one" with scenarios {
  with_railway(readme_line(), team => {
    l1 = book_train(team.planner, "L1", "10:00")
    keyed = team.planner.with_header("idempotency-key", "key")
    reply = simulate(() => set_length(keyed, l1, 2_200))
    if reply.end is :status(200) { expect length_of(team, l1) == 2_200 }
    expect set_length(keyed, l1, 2_200).body == with_length(l1, 2_200)
    expect set_length(keyed, l1, 2_300).text_at("error") == "key_reused"

    expect set_length(team.planner, l1, 2_300).status() == 200
    set_clock("10:31")
    expect set_length(keyed, l1, 2_200).body == with_length(l1, 2_200)
    expect length_of(team, l1) == 2_300
  })
}

test "a report and changes of length that arrive together all take effect" with scenarios {
  with_chain((team, l1, e1, l2) => {
    replies = simulate(only: [], () => tasks.map_index(3, i => match i {
      0 => report(team.admin, [delay(l1, "arrival", "Birch", 20)])
      1 => set_length(team.planner, l1, 2_500)
      else => set_length(team.planner, e1, 2_600)
    }))

    expect replies.all(reply => reply.status() == 200) and runs(team) == late_chain
    expect [l1, e1, l2].map(train => length_of(team, train)) == [2_500, 2_600, 2_400]
  })
}

test "when a train grows as its siding shrinks, only one of them does" with scenarios {
  with_crossing((team, _, e1) => {
    short_sidings = team.admin.get("/line").body.replace("3000", "2500")
    replies = simulate(only: [], () => tasks.map_index(2, i => match i {
      0 => team.admin.put("/line", short_sidings)
      else => set_length(team.planner, e1, 2_600)
    }))

    expect replies.map(reply => reply.status()).sorted() == [200, 409]
    expect length_of(team, e1) <= team.planner.get("/line").int_at("sidings.1.length_m")
  })
}

// Asks for a train, a crew and a line, with this as the name of the train, the crew and Ash.
fn statuses_with_name(team: Team, name: Str) -> List<Int> {
  renamed = json.encode(sample_line()).replace(`"Ash"`, json.quote(name))
  [
    team.admin.put("/line", renamed).status(),
    book_train(team.planner, name, "10:00").status(),
    book_crew(team.planner, "mine", "port", "10:00", minutes: 10, name: name).status(),
  ]
}

test "a new name may not have a control character" with scenarios {
  with_railway(sample_line(), team => {
    for name in ["a\nb", "a\u{0}b", "a\u{1b}b"] {
      expect statuses_with_name(team, name) == [400, 400, 400]
    }

    expect statuses_with_name(team, "Zoë 1") == [200, 201, 201]
  })
}

test "a new name gets 400 for each control character, and for no other" with scenarios {
  with_railway(sample_line(), team => {
    for code in List.filled_by(0xa2, code => code) + [0x200b, 0x2028] {
      name = "a{Char.of(u32(code)) else panic("it's a character")}"
      is_control = code <= 0x1f or 0x7f <= code <= 0x9f
      expect statuses_with_name(team, name).all(status => (status == 400) == is_control)
    }
  })
}

// The stored data without its rules, to write what an older version allowed.
type OldState { line: Line? = none, bookings: store.Table<Text, Row> = store.Table() }
OldState is store.Tables

OldState is saved_state.Stored {
  keeps_members = true
  fn rules(_before: OldState, _after: OldState, edit _tx: saved_state.Tx) {}
}

fn save_old_names(_program: Str) -> u8 {
  older = saved_state.Database<OldState>.new()
  {
    with saved_state.Store = older.open_in("data") {
      older.change(rules.no_caller(), (state, _) => {
        var described = sample_line()
        described.sidings[0].name = "A\nsh"
        state.line = described
        departure = minutes.at_or_after(moment(today("10:00")))
        state.bookings.insert("old", Row { name: "L\n1", booking: non_stop_at(:loaded, departure) })
      })

      older.close()
    }
  } catch _ {
    return 1
  }

  0
}

test "names that were saved with a control character keep working" with scenarios {
  scenarios.run(
    main,
    autostart: false,
    settings: admin_settings,
    other_programs: save_old_names,
    () => {
      expect scenarios.run_command("", program: "older").exit_code == 0
      start([])
      admin = log_in("root")
      train = admin.get("/bookings/old")
      expect (train.text_at("name"), train.text_at("sidings.0.name")) == ("L\n1", "A\nsh")
      expect names_in(report(admin, [delay(train, "arrival", "A\nsh", 5)]), "changed") == ["L\n1"]
      expect set_length(admin, train, 2_200).status() == 200
      expect book_crew(admin, "A\nsh", "Birch", "15:00").status() == 201

      described = admin.get("/line").body
      expect admin.put("/line", described.replace("3000", "2900")).status() == 200
      expect admin.put("/line", described.replace("Birch", `Bir\nch`)).status() == 400
      expect book_train(admin, "L\n1", "20:00").status() == 400
    },
  )
}

test "if both plans lose the same, priority's is saved" with scenarios {
  with_crossing((team, loaded, empty) => {
    expect report(team.controller, [delay(loaded, "arrival", "Ash", 10)]).status() == 200
    expect times_of(team, loaded) == "10:00, Ash 10:40, Birch 11:10, 11:40"

    // In the held plan, it would have left at 10:35.
    expect times_of(team, empty) == "10:45, Birch 11:05-11:15, Ash 11:35, 11:55"
  })
}

test "a report with no held plan is revised by priority" with scenarios {
  with_crossing((team, loaded, empty) => {
    expect report(team.controller, [delay(loaded, "departure", "Birch", 1)]).status() == 200
    expect times_of(team, loaded) == "10:01, Ash 10:31, Birch 11:01, 11:31"
    expect times_of(team, empty) == "10:36, Birch 10:56-11:06, Ash 11:26, 11:46"
  })
}

test "a held plan puts a follower back, even past its finish_by" with scenarios {
  with_loaded_train_waiting((team, l1, _) => {
    e2 = book_follower(team.planner, "E2", l1, 30, finish_by: "13:23")
    expect times_of(team, e2) == "12:23, Birch 12:43, Ash 13:03, 13:23"

    expect report(team.controller, [delay(l1, "departure", "mine", 1)]).status() == 200
    expect runs(team)
      == ["E1 10:01-11:01", "L1 10:06-11:54, before E2", "E2 12:24-13:24, 30 after L1"]
    expect deadline_in(fetch(team, e2)) == "13:23:00, 1 over"
  })
}

test "a train that passes one going the same way is listed as overtaking it" with scenarios {
  with_railway(readme_line(), team => {
    e1 = book_train(team.planner, "E1", "10:00")
    set_clock("10:25")
    expect report(team.controller, [delay(e1, "departure", "Birch", 60)]).status() == 200
    expect times_of(team, e1) == "10:00, Birch 10:20-11:20, Ash 11:40, 12:00"
    expect times_of(team, book_train(team.planner, "E2", "10:30"))
      == "10:30, Birch 10:50, Ash 11:10, 11:30"

    listed = team.controller.get("/meetings")
    expect meetings_in(listed) == ["E1 waits at Birch for E2 at 10:50"]
    expect listed.text_at("meetings.0.kind") == "overtaking"
  })
}

test "on a line with no sidings, trains take turns and never meet" with scenarios {
  with_railway(line_with([(30, 20)], slope: none, penalty: 8), team => {
    l1 = book_train(team.planner, "L1", "10:00")
    _ = book_train(team.planner, "E1", "10:00")
    expect runs(team) == ["L1 10:00-10:30", "E1 10:35-10:55"]
    expect meetings_in(team.controller.get("/meetings")).is_empty()

    expect report(team.controller, [delay(l1, "arrival", "port", 10)]).status() == 200
    expect runs(team) == ["L1 10:00-10:40", "E1 10:45-11:05"]
  })
}

test "nothing can be booked or listed until there's a line" with scenarios {
  with_server(() => {
    admin = log_in("root")
    refusals = [
      book_train(admin, "L1", "10:00"),
      book_crew(admin, "mine", "port", "10:00"),
      admin.get("/bookings"),
      admin.get("/meetings"),
    ]
    expect refusals.all(it => it.status() == 409 and it.text_at("error") == "no_line")
  })
}

test "a cursor that makes no sense gets the first page" with scenarios {
  with_crossing((team, _, _) => {
    page = team.planner.get("/bookings?limit=1&cursor=nonsense")
    expect page.status() == 200 and page.text_at("bookings.0.name") == "L1"
    expect page.body == team.planner.get("/bookings?limit=1").body
  })
}

test "logging out ends only that session" with scenarios {
  with_railway(sample_line(), team => {
    second = log_in("pat")
    expect team.planner.post("/logout", "").status() == 204
    expect team.planner.get("/line").status() == 401 and second.get("/line").status() == 200
  })
}

test "the health check needs no token" with scenarios {
  with_server(() => { expect anonymous().get("/healthz").status() == 200 })
}

// Everyone works on the one railway, so a "customer" here is just a set of colleagues.
fn set_up_colleagues(name: Str) -> Customer {
  admin = log_in("root")
  _ = admin.put("/line", json.encode(sample_line()))
  planner = add_account(admin, "{name}-planner", "planner")
  controller = add_account(admin, "{name}-controller", "controller")

  loaded = book_train(planner, "L1 of {name}", "10:00")
  _ = book_train(planner, "E1 of {name}", "10:00")
  _ = book_follower(planner, "E2 of {name}", loaded, 30)
  _ = set_length(planner, loaded, 2_200)
  crew = book_crew(planner, "mine", "Birch", "10:00")
  delays = [
    delay(loaded, "departure", "mine", 10),
    delay(loaded, "arrival", "Ash", 10),
    delay(crew, "start", none, 10),
    delay(crew, "finish", none, 10),
  ]
  for late in delays { _ = report(controller, [late]) }

  change = json.object()
    .put("old_password", "{name}-spare has a secret")
    .put("new_password", "known to nobody else")
  _ = add_account(admin, "{name}-spare", "planner").post("/password", change.finish())
  Customer {
    people: [admin, planner, controller],
    refused: [
      (planner, "POST /delays"),
      (planner, "PUT /line"),
      (planner, "/accounts/*"),
      (controller, "POST PUT PATCH DELETE /* except /delays /login /logout /password"),
      (controller, "/accounts/*"),
    ],
  }
}

test "each route refuses strangers and the wrong roles" with scenarios {
  set_time_limit(5m)
  access_test.run(with_server, set_up_colleagues, [:shared("/*")])
}

test "no sequence of requests breaks a rule" (seed: request_search.Seed) with scenarios {
  request_search.run(with_server, seed, set_up_colleagues)
}
