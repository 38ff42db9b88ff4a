// Trains that follow each other.
import json
import tasks
import server/scenarios { kill, start, stored_rows }
import /src/samples { line_with, readme_line }
import ./helpers {
  book_crew, book_follower, book_train, booked_chain, cancel, conflict_in, delay, id_of,
  is_unchanged, late_chain, names_in, report, runs, set_clock, times_of, today, with_chain,
  with_crossing, with_railway,
}

// ## Booking

test "a follower leaves when its turnaround ends, and the link shows at both ends" with scenarios {
  with_chain((team, l1, e1, l2) => {
    expect e1.text_at("follows") == id_of(l1) and e1.int_at("turnaround_minutes") == 60
    kill()
    start([])
    expect runs(team) == booked_chain and is_unchanged(team, l2)
  })
}

test "a follower needs a turnaround, and a free leader of the opposite load" with scenarios {
  with_railway(readme_line(), team => {
    l1 = book_train(team.planner, "L1", "10:00")
    expect book_follower(team.planner, "E1", l1, 60, finish_by: "13:29").text_at("error")
      == "no_path"
    expect book_follower(team.planner, "L2", l1, 60).status() == 400
    expect book_train(team.planner, "E1", follows: id_of(l1)).status() == 400
    expect is_unchanged(team, l1)

    _ = book_follower(team.planner, "E1", l1, 0)
    expect conflict_in(book_follower(team.planner, "E2", l1, 60)) == ["already_followed", "E1"]
    expect book_follower(team.planner, "L2", l1, 60).status() == 400
    expect runs(team) == ["L1 10:00-11:30, before E1", "E1 11:35-12:35, 0 after L1"]
  })
}

test "a link that makes no sense is refused" with scenarios {
  with_railway(readme_line(), team => {
    l1 = book_train(team.planner, "L1", "10:00")
    for minutes in [-1, 10_081] {
      expect book_follower(team.planner, "E1", l1, minutes).status() == 400
    }

    expect book_follower(team.planner, "E1", book_crew(team.planner, "mine", "Ash", "20:00"), 0)
        .status()
      == 400

    no_leader = book_train(team.planner, "E1", "10:00", turnaround_minutes: 0)
    expect no_leader.text_at("field") == "follows"
    expect book_train(team.planner, "E1").text_at("field") == "not_before"
    for id in ["", "gone", "x".repeat(40_000)] {
      expect book_train(team.planner, "E1", follows: id, turnaround_minutes: 0).status() == 404
    }

    expect book_follower(team.planner, "E1", l1, 10_080).text_at("departs")
      == "2027-03-08T11:30:00Z"
  })
}

test "a leader may be under way or finished, but its follower never starts in the past"
    with scenarios {
  with_railway(readme_line(), team => {
    l1 = book_train(team.planner, "L1", "10:00")
    set_clock("11:01")
    e1 = book_follower(team.planner, "E1", l1, 60, not_before: "11:00")
    expect e1.text_at("departs") == today("12:30")
    set_clock("15:01")
    expect book_follower(team.planner, "L2", e1, 45).text_at("departs") == today("15:01")
  })
}

test "the end of a turnaround may be no further ahead than not_before" with scenarios {
  with_railway(readme_line(), team => {
    l1 = book_train(team.planner, "L1", "2028-03-01T07:00:00Z")
    expect book_follower(team.planner, "E1", l1, 32).status() == 400
    expect book_follower(team.planner, "E1", l1, 31).text_at("departs") == "2028-03-01T09:01:00Z"
  })
}

// ## Delays

test "a leader's delay carries on down its chain" with scenarios {
  with_chain((team, l1, e1, l2) => {
    revision = report(team.controller, [delay(l1, "arrival", "Birch", 20)])
    expect names_in(revision, "changed") == ["L1", "E1", "L2"] and runs(team) == late_chain
    expect revision.int_at("changed.2.overrun_minutes") == 5
    expect revision.text_at("changed.1.followed_by") == id_of(l2)
    expect revision.text_at("changed.2.follows") == id_of(e1)
  })
}

test "a delay fits until it would cut a turnaround short" with scenarios {
  with_railway(readme_line(), team => {
    l1 = book_train(team.planner, "L1", "10:00")
    _ = book_follower(team.planner, "E1", l1, 60, not_before: "13:00")
    expect names_in(report(team.controller, [delay(l1, "arrival", "port", 30)]), "changed")
      == ["L1"]
    expect runs(team) == ["L1 10:00-12:00, before E1", "E1 13:00-14:00, 60 after L1"]
    expect names_in(report(team.controller, [delay(l1, "arrival", "port", 1)]), "changed")
      == ["L1", "E1"]
    expect runs(team) == ["L1 10:00-12:01, before E1", "E1 13:01-14:01, 60 after L1"]
  })
}

test "an empty leader takes its turn just before its loaded follower" with scenarios {
  with_railway(readme_line(), team => {
    e1 = book_train(team.planner, "E1", "10:00")
    _ = book_follower(team.planner, "L1", e1, 30)
    _ = book_train(team.planner, "L2", "12:05")
    expect runs(team)
      == ["E1 10:00-11:00, before L1", "L1 11:30-13:00, 30 after E1", "L2 12:05-13:35"]
    expect report(team.controller, [delay(e1, "departure", "port", 20)]).status() == 200
    expect runs(team)
      == ["E1 10:20-11:20, before L1", "L1 11:50-13:20, 30 after E1", "L2 12:25-13:55"]
  })
}

test "a follower waits for a leader that has given way to another train" with scenarios {
  with_crossing((team, l1, e1) => {
    l2 = book_follower(team.planner, "L2", e1, 30)
    expect times_of(team, l2) == "12:15, Ash 12:45, Birch 13:15, 13:45"
    expect report(team.controller, [delay(l1, "arrival", "Ash", 60)]).status() == 200
    expect times_of(team, l1) == "10:00, Ash 11:30, Birch 12:00, 12:30"
    expect times_of(team, e1) == "10:45, Birch 11:05, Ash 11:25-11:35, 11:55"
    expect times_of(team, l2) == "12:25, Ash 12:55, Birch 13:25, 13:55"
  })
}

test "a follower that has started isn't put back, until its own late departure is reported"
    with scenarios {
  with_chain((team, l1, e1, _) => {
    set_clock("12:35")
    late = delay(l1, "arrival", "port", 20)
    expect conflict_in(report(team.controller, [late])) == ["no_safe_plan", "L1", "E1"]
    already_left = report(team.controller, [late, delay(e1, "departure", "port", 4)])
    expect conflict_in(already_left) == ["no_safe_plan", "L1", "E1"]
    expect runs(team) == booked_chain

    expect report(team.controller, [late, delay(e1, "departure", "port", 10)]).status() == 200
    expect runs(team) == late_chain
  })
}

test "a follower can be reported late when its leader is no longer open" with scenarios {
  with_railway(readme_line(), team => {
    e1 = book_follower(team.planner, "E1", book_train(team.planner, "L1", "10:00"), 2 * 24 * 60)
    set_clock("2027-03-03T09:01:00Z")
    revision = report(team.controller, [delay(e1, "departure", "port", 5)])
    expect revision.text_at("changed.0.departs") == "2027-03-03T11:35:00Z"
  })
}

test "when two planners follow a train that's being reported late, one does, and waits for it"
    with scenarios {
  with_railway(readme_line(), team => {
    l1 = book_train(team.planner, "L1", "10:00")
    replies = simulate(only: [], () => tasks.map_index(3, i => match i {
      0 => report(team.controller, [delay(l1, "arrival", "port", 20)])
      else => book_follower(team.planner, "E1", l1, 60)
    }))

    expect replies.map(reply => reply.status()).sorted() == [200, 201, 409]
    expect runs(team) == ["L1 10:00-11:50, before E1", "E1 12:50-13:50, 60 after L1"]
  })
}

// ## Canceling

test "a leader is canceled with its followers, or alone once its follower has started"
    with scenarios {
  with_chain((team, l1, e1, _) => {
    for query in ["", "?with_followers=false"] {
      expect conflict_in(cancel(team, l1, query)) == ["followed", "E1"]
    }

    expect cancel(team, e1, "?with_followers=perhaps").status() == 400
    expect cancel(team, e1, "?with_followers=true").status() == 204
    expect runs(team) == ["L1 10:00-11:30"]
    expect cancel(team, e1, "?with_followers=true").status() == 404

    _ = book_follower(
      team.planner,
      "L2",
      book_follower(team.planner, "E1", l1, 60),
      45,
      finish_by: "16:00",
    )
    set_clock("12:35")
    expect cancel(team, l1, "?with_followers=true").text_at("error") == "under_way"
    expect runs(team) == booked_chain
    expect cancel(team, l1).status() == 204
    expect runs(team) == ["E1 12:30-13:30, before L2", "L2 14:15-15:45, 45 after E1"]
  })
}

test "a leader that's on the line gets under_way, with or without its followers" with scenarios {
  with_chain((team, l1, _, _) => {
    set_clock("11:01")
    expect cancel(team, l1, each("", "?with_followers=true")).text_at("error") == "under_way"
    expect runs(team) == booked_chain
  })
}

test "an old chain can be deleted after the line's running times have changed" with scenarios {
  with_chain((team, l1, e1, _) => {
    set_clock("2027-03-03T09:01:00Z")
    slower = line_with([(31, 21), (31, 21), (31, 21)], slope: "Ash", penalty: 8)
    expect team.admin.put("/line", json.encode(slower)).status() == 200
    expect cancel(team, l1).status() == 204
    expect cancel(team, e1, "?with_followers=true").status() == 204
    expect runs(team).is_empty() and stored_rows("links").is_empty()
  })
}

test "whatever fails, a chain is canceled whole or not at all" with scenarios {
  with_chain((team, l1, _, _) => {
    reply = simulate(() => cancel(team, l1, "?with_followers=true"))
    left = runs(team)
    expect left.is_empty() or (left == booked_chain and reply.end is not :status(204))
  })
}
