// The plan that a report leads to.
import server/scenarios { kill, start }
import /src/samples { line_with, readme_line }
import ./helpers {
  book_crew, book_follower, book_train, deadline_in, delay, fetch, is_unchanged, moment, names_in,
  path_of, report, runs, set_clock, times_of, today, with_crossing, with_loaded_train_waiting,
  with_railway,
}

// ## Reports that fit

test "a delay that fits the plan doesn't give its train priority" with scenarios {
  with_loaded_train_waiting((team, loaded, _) => {
    expect names_in(report(team.controller, [delay(loaded, "arrival", "port", 1)]), "changed")
      == ["L1"]
    expect times_of(team, loaded) == "10:05, Ash 10:35-10:45, Birch 11:23, 11:54"
  })
}

test "a train that comes in a minute late keeps its wait, and the crew keeps its start"
    with scenarios {
  with_railway(readme_line(), team => {
    _ = book_crew(team.planner, "mine", "Ash", "10:35")
    _ = book_crew(team.planner, "Birch", "port", "11:20")
    loaded = book_train(team.planner, "L1", "10:00")
    expect times_of(team, loaded) == "10:00, Ash 10:30, Birch 11:00-13:25, 14:03"

    set_clock("11:15")
    expect names_in(report(team.controller, [delay(loaded, "arrival", "Birch", 1)]), "changed")
      == ["L1"]
    expect times_of(team, loaded) == "10:00, Ash 10:30, Birch 11:01-13:25, 14:03"
  })
}

// ## The held plan, or priority

test "a delay that misses fitting by a minute holds each train for a minute" with scenarios {
  with_loaded_train_waiting((team, loaded, empty) => {
    expect report(team.controller, [delay(loaded, "departure", "mine", 1)]).status() == 200
    expect times_of(team, empty) == "10:01, Birch 10:21, Ash 10:41, 11:01"
    expect times_of(team, loaded) == "10:06, Ash 10:36-10:46, Birch 11:24, 11:54"
  })
}

test "a minute's delay costs a queue of trains a minute each, even once it's moving"
    with scenarios {
  with_railway(readme_line(), team => {
    booked =
      List.filled_by(40, i => book_train(team.planner, "{["L", "E"][i % 2]}{i / 2 + 1}", "10:00"))
    set_clock(each("09:01", "11:40"))  // At 11:40, E1 and E2 are on the line.
    expect report(team.controller, [delay(booked[1], "arrival", "mine", 1)]).status() == 200

    expect is_unchanged(team, booked[0])
    for train in booked[1..] {
      stored = fetch(team, train)
      expect moment(stored.text_at("arrives")) == moment(train.text_at("arrives")) + 1m
    }

    expect times_of(team, booked[1]) == "10:35, Birch 10:55-11:05, Ash 11:25, 11:46"
    expect times_of(team, booked[2]) == "11:51, Ash 12:21, Birch 12:51, 13:21"
    expect times_of(team, booked[3]) == "11:35, Birch 11:55, Ash 12:15-12:26, 12:46"
  })
}

test "a train that's a minute late keeps its turn before a month's work" with scenarios {
  with_railway(readme_line(), team => {
    loaded = book_train(team.planner, "L1", "10:00")
    work = book_crew(team.planner, "Birch", "port", "11:35", minutes: 30 * 24 * 60)
    expect work.text_at("starts") == today("11:35")

    revision = report(team.controller, [delay(loaded, "departure", "mine", 1)])
    expect times_of(team, loaded) == "10:01, Ash 10:31, Birch 11:01, 11:31"
    expect revision.text_at("changed.1.starts") == today("11:36")
    expect revision.text_at("changed.1.ends") == "2027-03-31T11:36:00Z"
  })
}

test "a held plan puts a follower back, even past its finish_by" with scenarios {
  with_loaded_train_waiting((team, l1, _) => {
    e2 = book_follower(team.planner, "E2", l1, 30, finish_by: "13:23")
    expect times_of(team, e2) == "12:23, Birch 12:43, Ash 13:03, 13:23"

    expect report(team.controller, [delay(l1, "departure", "mine", 1)]).status() == 200
    expect runs(team)
      == ["E1 10:01-11:01", "L1 10:06-11:54, before E2", "E2 12:24-13:24, 30 after L1"]
    expect deadline_in(fetch(team, e2)) == "13:23:00, 1 over"
  })
}

test "a delay is revised by priority if holding would lose more" with scenarios {
  with_crossing((team, loaded, empty) => {
    expect report(team.controller, [delay(loaded, "arrival", "Ash", 60)]).status() == 200
    expect times_of(team, loaded) == "10:00, Ash 11:30, Birch 12:00, 12:30"
    expect times_of(team, empty) == "10:45, Birch 11:05, Ash 11:25-11:35, 11:55"
  })
}

test "if both plans lose the same, priority's is saved" with scenarios {
  with_crossing((team, loaded, empty) => {
    expect report(team.controller, [delay(loaded, "arrival", "Ash", 10)]).status() == 200
    expect times_of(team, loaded) == "10:00, Ash 10:40, Birch 11:10, 11:40"

    // In the held plan, it would have left at 10:35.
    expect times_of(team, empty) == "10:45, Birch 11:05-11:15, Ash 11:35, 11:55"
  })
}

test "a report with no held plan is revised by priority" with scenarios {
  with_crossing((team, loaded, empty) => {
    expect report(team.controller, [delay(loaded, "departure", "Birch", 1)]).status() == 200
    expect times_of(team, loaded) == "10:01, Ash 10:31, Birch 11:01, 11:31"
    expect times_of(team, empty) == "10:36, Birch 10:56-11:06, Ash 11:26, 11:46"
  })
}

// ## Needless waits

test "a needless wait is dropped if that breaks no report" with scenarios {
  with_crossing((team, loaded, empty) => {
    expect report(team.controller, [delay(loaded, "departure", "mine", 180)]).status() == 200
    expect times_of(team, empty) == "10:35, Birch 10:55, Ash 11:15, 11:35"
  })
}

test "dropping a wait doesn't undo a reported arrival" with scenarios {
  with_crossing((team, loaded, empty) => {
    expect team.planner.delete(path_of(loaded)).status() == 204
    expect report(team.controller, [delay(empty, "arrival", "mine", 5)]).status() == 200
    expect times_of(team, empty) == "10:45, Birch 11:05, Ash 11:25, 11:50"
  })
}

test "a reported arrival is kept, even after a restart and another revision" with scenarios {
  railway = line_with([(20, 30), (40, 30), (20, 20)], slope: "Birch", penalty: 10)
  with_railway(railway, team => {
    empty = book_train(team.planner, "E1", "11:30")
    loaded = book_train(team.planner, "L1", "10:50")
    expect times_of(team, loaded) == "11:55, Ash 12:15-12:25, Birch 13:15, 13:35"

    expect report(team.controller, [delay(loaded, "arrival", "Birch", 10)]).status() == 200
    expect times_of(team, loaded) == "11:55, Ash 12:15-12:25, Birch 13:25, 13:45"

    kill()
    start([])
    expect team.planner.delete(path_of(empty)).status() == 204
    expect report(team.controller, [delay(loaded, "departure", "mine", 1)]).status() == 200
    expect times_of(team, loaded) == "12:15, Ash 12:35, Birch 13:25, 13:45"
  })
}

// ## What has already happened

test "a late train doesn't drop the part of a wait that it has already stood" with scenarios {
  with_crossing((team, loaded, empty) => {
    set_clock("11:03")
    delays = [delay(loaded, "departure", "mine", 180), delay(empty, "arrival", "Birch", 1)]
    expect report(team.controller, delays).status() == 200
    expect times_of(team, empty) == "10:35, Birch 10:56-11:03, Ash 11:23, 11:43"
  })
}

test "a late train isn't taken to have made a stop that nobody planned or reported" with scenarios {
  with_railway(readme_line(slope: none), team => {
    loaded = book_train(team.planner, "L1", "10:00")
    _ = book_crew(team.planner, "Birch", "port", "11:35")
    expect times_of(team, loaded) == "10:00, Ash 10:30, Birch 11:00, 11:30"

    set_clock("11:38")  // The crew is at work.
    expect report(team.controller, [delay(loaded, "arrival", "Ash", 40)]).status() == 200
    expect times_of(team, loaded) == "10:00, Ash 11:10, Birch 11:40-13:40, 14:18"
  })
}
