// The list of meeting places.
import json
import server/scenarios { kill, start }
import /src/samples { readme_line, sample_line }
import ./helpers {
  book_train, delay, id_of, meetings_in, report, set_clock, times_of, today, with_crossing,
  with_railway,
}

test "the meeting places are listed" with scenarios {
  with_railway(sample_line(), team => {
    _ = book_train(team.planner, "L1", "10:00")
    _ = book_train(team.planner, "E1", "10:00")
    expect meetings_in(team.controller.get("/meetings")) == ["E1 waits at Birch for L1 at 11:00"]
  })
}

test "a meeting is given in full, while its trains are out and until it has happened"
    with scenarios {
  with_crossing((team, loaded, empty) => {
    expected = json.object()
      .put("siding", "Birch")
      .put("at", today("11:00"))
      .put("kind", "crossing")
      .object("passing", json.object().put("id", id_of(loaded)).put("name", "L1"))
      .object("waiting", json.object().put("id", id_of(empty)).put("name", "E1"))
      .put("waits_from", today("10:55"))
      .put("waits_until", today("11:05"))
      .finish()

    set_clock("11:00")
    expect team.controller.get("/meetings").json_at("meetings") == "[{expected}]"
    revision = report(team.controller, [delay(loaded, "arrival", "port", 5)])
    expect revision.json_at("meetings") == "[{expected}]"

    set_clock("11:01")
    expect team.controller.get("/meetings").json_at("meetings") == "[]"
  })
}

test "a train that passes one going the same way is listed as overtaking it" with scenarios {
  with_railway(readme_line(), team => {
    e1 = book_train(team.planner, "E1", "10:00")
    set_clock("10:25")
    expect report(team.controller, [delay(e1, "departure", "Birch", 60)]).status() == 200
    expect times_of(team, e1) == "10:00, Birch 10:20-11:20, Ash 11:40, 12:00"
    expect times_of(team, book_train(team.planner, "E2", "10:30"))
      == "10:30, Birch 10:50, Ash 11:10, 11:30"

    listed = team.controller.get("/meetings")
    expect meetings_in(listed) == ["E1 waits at Birch for E2 at 10:50"]
    expect listed.text_at("meetings.0.kind") == "overtaking"
  })
}

test "a delay gets a revised list of meeting places, which is saved" with scenarios {
  with_railway(sample_line(), team => {
    loaded = book_train(team.planner, "L1", "10:00")
    _ = book_train(team.planner, "E1", "10:00")
    _ = book_train(team.planner, "L2", "20:00")
    set_clock("10:21")
    expect report(team.planner, [delay(loaded, "arrival", "Ash", 60)]).status() == 403

    revision = report(team.controller, [delay(loaded, "arrival", "Ash", 60)])
    expect meetings_in(revision) == ["E1 waits at Ash for L1 at 11:30"]
    expect revision.int_at("changed.size") == 2

    kill()
    start([])
    expect meetings_in(team.planner.get("/meetings")) == meetings_in(revision)
  })
}
