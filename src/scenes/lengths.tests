// Changing a train's length.
import tasks
import server/scenarios { anonymous, kill, Reply, start }
import /src/samples { readme_line }
import ./helpers {
  book_crew, book_train, deadline_in, delay, fetch, id_of, is_unchanged, late_chain, path_of,
  report, runs, set_clock, set_length, Team, times_of, with_chain, with_crossing, with_railway,
}

fn length_of(team: Team, booked: Reply) -> Int { fetch(team, booked).int_at("length_m") }

// A reply about trains of 2,400 m, as it would be if they had this length.
fn with_length(reply: Reply, length_m: Int) -> Text {
  reply.body.replace(`"length_m":2400`, "\"length_m\":{length_m}")
}

test "a train is shown with its new length and all else as it was, even after a restart"
    with scenarios {
  with_railway(readme_line(), team => {
    l1 = book_train(team.planner, "L1", "10:00", finish_by: "12:00")
    changed = set_length(team.planner, l1, 2_650)
    expect changed.status() == 200 and changed.body == with_length(l1, 2_650)
    expect changed.int_at("length_m") == 2_650 and deadline_in(changed) == "12:00:00, 0 over"

    again = set_length(team.planner, l1, 2_650)
    expect again.status() == 200 and again.body == changed.body

    kill()
    start([])
    expect is_unchanged(team, changed) and runs(team) == ["L1 10:00-11:30"]
  })
}

test "a shorter train keeps its wait and its meeting" with scenarios {
  with_crossing((team, l1, e1) => {
    meetings = team.planner.get("/meetings").body
    expect set_length(team.planner, e1, 1_800).body == with_length(e1, 1_800)
    expect times_of(team, e1) == "10:35, Birch 10:55-11:05, Ash 11:25, 11:45"
    expect is_unchanged(team, l1) and team.planner.get("/meetings").body == meetings
  })
}

test "a train can't outgrow a siding where it waits, but may outgrow one that it runs past"
    with scenarios {
  with_crossing((team, l1, e1) => {
    refusal = set_length(team.planner, e1, 3_001)
    expect refusal.status() == 409 and refusal.text_at("error") == "siding_too_short"
    expect is_unchanged(team, e1) and is_unchanged(team, l1)

    expect set_length(team.planner, e1, 3_000).body == with_length(e1, 3_000)
    expect set_length(team.admin, l1, 20_000).body == with_length(l1, 20_000)
  })
}

test "a train in a chain keeps its links, and its new length goes no further" with scenarios {
  with_chain((team, l1, e1, l2) => {
    changed = set_length(team.planner, e1, 2_600)
    expect changed.text_at("follows") == id_of(l1)
    expect changed.int_at("turnaround_minutes") == 60
    expect changed.text_at("followed_by") == id_of(l2)

    expect report(team.controller, [delay(l1, "arrival", "Birch", 20)]).status() == 200
    expect runs(team) == late_chain
    expect [l1, e1, l2].map(train => length_of(team, train)) == [2_400, 2_600, 2_400]
  })
}

test "a later report lets a shortened train wait where it couldn't before" with scenarios {
  with_railway(readme_line(), team => {
    short_sidings = team.admin.get("/line").body.replace("3000", "2000")
    expect team.admin.put("/line", short_sidings).status() == 200
    l1 = book_train(team.planner, "L1", "10:00")
    e1 = book_train(team.planner, "E1", "10:00")
    expect set_length(team.planner, e1, 1_900).body == with_length(e1, 1_900)
    expect times_of(team, e1) == "11:35, Birch 11:55, Ash 12:15, 12:35"

    expect report(team.controller, [delay(l1, "departure", "mine", 60)]).status() == 200
    expect times_of(team, l1) == "11:00, Ash 11:30, Birch 12:00, 12:30"
    expect times_of(team, e1) == "11:35, Birch 11:55-12:05, Ash 12:25, 12:45"
  })
}

test "a change of length needs a good body, a train and a planner" with scenarios {
  with_railway(readme_line(), team => {
    l1 = book_train(team.planner, "L1", "10:00")
    for length_m in [0, 20_001] {
      expect set_length(team.planner, l1, length_m).status() == 400
    }

    for body in ["\{}", `{"length_m":null}`, `{"length_m":2200,"name":"L9"}`] {
      expect team.planner.patch(path_of(l1), body).status() == 400
    }

    crew = book_crew(team.planner, "mine", "Ash", "20:00")
    expect set_length(team.planner, crew, 2_200).status() == 400
    expect team.planner.patch("/bookings/gone", `{"length_m":2200}`).status() == 404
    expect set_length(team.controller, l1, 2_200).status() == 403
    expect set_length(anonymous(), l1, 2_200).status() == 401
    expect is_unchanged(team, l1) and is_unchanged(team, crew)
  })
}

test "a train that has started or finished keeps its length, but a 400 comes first" with scenarios {
  with_railway(readme_line(), team => {
    l1 = book_train(team.planner, "L1", "10:00")
    crew = book_crew(team.planner, "Birch", "port", "03:00")
    no_longer_open = "2027-03-03T12:01:00Z"
    for time in ["10:31", "12:01", no_longer_open] {
      set_clock(time)
      for length_m in [2_200, 2_400] {
        refusal = set_length(team.planner, l1, length_m)
        expect refusal.status() == 409 and refusal.text_at("error") == "already_started"
      }

      expect set_length(team.planner, l1, 0).status() == 400
      expect set_length(team.planner, crew, 2_200).status() == 400
    }

    expect is_unchanged(team, l1)
  })
}

test "a train whose departure is reported late hasn't started" with scenarios {
  with_railway(readme_line(), team => {
    l1 = book_train(team.planner, "L1", "10:00")
    set_clock("10:06")
    expect report(team.controller, [delay(l1, "departure", "mine", 30)]).status() == 200
    expect set_length(team.planner, l1, 2_200).int_at("length_m") == 2_200
    expect runs(team) == ["L1 10:30-12:00"]
  })
}

test "a repeated change of length gets its first answer, and undoes no later one" with scenarios {
  with_railway(readme_line(), team => {
    l1 = book_train(team.planner, "L1", "10:00")
    keyed = team.planner.with_header("idempotency-key", "key")
    reply = simulate(() => set_length(keyed, l1, 2_200))
    if reply.end is :status(200) { expect length_of(team, l1) == 2_200 }
    expect set_length(keyed, l1, 2_200).body == with_length(l1, 2_200)
    expect set_length(keyed, l1, 2_300).text_at("error") == "key_reused"

    expect set_length(team.planner, l1, 2_300).status() == 200
    set_clock("10:31")
    expect set_length(keyed, l1, 2_200).body == with_length(l1, 2_200)
    expect length_of(team, l1) == 2_300
  })
}

test "a report and changes of length that arrive together all take effect" with scenarios {
  with_chain((team, l1, e1, l2) => {
    replies = simulate(only: [], () => tasks.map_index(3, i => match i {
      0 => report(team.admin, [delay(l1, "arrival", "Birch", 20)])
      1 => set_length(team.planner, l1, 2_500)
      else => set_length(team.planner, e1, 2_600)
    }))

    expect replies.all(reply => reply.status() == 200) and runs(team) == late_chain
    expect [l1, e1, l2].map(train => length_of(team, train)) == [2_500, 2_600, 2_400]
  })
}

test "when a train grows as its siding shrinks, only one of them does" with scenarios {
  with_crossing((team, _, e1) => {
    short_sidings = team.admin.get("/line").body.replace("3000", "2500")
    replies = simulate(only: [], () => tasks.map_index(2, i => match i {
      0 => team.admin.put("/line", short_sidings)
      else => set_length(team.planner, e1, 2_600)
    }))

    expect replies.map(reply => reply.status()).sorted() == [200, 409]
    expect length_of(team, e1) <= team.planner.get("/line").int_at("sidings.1.length_m")
  })
}
