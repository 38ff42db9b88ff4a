// Describing the line.
import json
import server/scenarios { anonymous, kill, start }
import /src/line { Line }
import /src/main { with_server }
import /src/samples { line_with, sample_line }
import ./helpers {
  book_crew, book_train, conflict_in, delay, log_in, meetings_in, report, runs, with_railway,
}

test "nothing can be booked or listed until there's a line" with scenarios {
  with_server(() => {
    admin = log_in("root")
    refusals = [
      book_train(admin, "L1", "10:00"),
      book_crew(admin, "mine", "port", "10:00"),
      admin.get("/bookings"),
      admin.get("/meetings"),
    ]
    expect refusals.all(it => it.status() == 409 and it.text_at("error") == "no_line")
  })
}

test "the line is saved, and survives a crash" with scenarios {
  with_server(() => {
    admin = log_in("root")
    expect admin.get("/line").status() == 404
    expect admin.put("/line", json.encode(sample_line())).status() == 200

    kill()
    start([])
    expect admin.get("/line").body == json.encode(sample_line())
    expect anonymous().get("/line").status() == 401
  })
}

test "a line that makes no sense is refused" with scenarios {
  with_server(() => {
    admin = log_in("root")
    mistakes = [
      (`"Birch"`, `"Ash"`),
      (`"Birch"`, `"port"`),
      (`"margin_minutes":5`, `"margin_minutes":0`),
      (`,"is_on_forbidden_slope":true`, ""),
      (`"sections":[`, `"sections":[{"loaded_minutes":1,"empty_minutes":1},`),
    ]
    for (right, wrong) in mistakes {
      expect admin.put("/line", json.encode(sample_line()).replace(right, wrong)).status() == 400
    }
  })
}

test "the line can't be changed so that a booking breaks a rule" with scenarios {
  with_railway(sample_line(), team => {
    _ = book_train(team.planner, "E1", "10:25", length_m: 2_000)
    loaded = book_train(team.planner, "L1", "10:00", length_m: 2_000)
    expect loaded.int_at("sidings.1.waits_minutes") == 10

    birch = `"Birch","length_m":3000,"is_on_forbidden_slope":false`
    described = json.encode(sample_line())
    for (right, wrong) in [("3000", "1999"), ("false", "true")] {
      refusal = team.admin.put("/line", described.replace(birch, birch.replace(right, wrong)))
      expect conflict_in(refusal) == ["booking_would_break", "L1"]
    }

    wider_margin = json.encode(Line { ..sample_line(), margin_minutes: 6 })
    expect team.admin.put("/line", wider_margin).text_at("error") == "booking_would_break"
    expect team.admin.put("/line", described.replace("Ash", "Elm")).text_at("error")
      == "line_in_use"
    expect team.admin.put("/line", described.replace("3000", "2000")).status() == 200
  })
}

test "on a line with no sidings, trains take turns and never meet" with scenarios {
  with_railway(line_with([(30, 20)], slope: none, penalty: 8), team => {
    l1 = book_train(team.planner, "L1", "10:00")
    _ = book_train(team.planner, "E1", "10:00")
    expect runs(team) == ["L1 10:00-10:30", "E1 10:35-10:55"]
    expect meetings_in(team.controller.get("/meetings")).is_empty()

    expect report(team.controller, [delay(l1, "arrival", "port", 10)]).status() == 200
    expect runs(team) == ["L1 10:00-10:40", "E1 10:45-11:05"]
  })
}
