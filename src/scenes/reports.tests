// Reports of delays that are refused, repeated or sent together.
import tasks
import server/scenarios { Reply, start }
import /src/samples { line_with, readme_line, sample_line }
import ./helpers {
  book_crew, book_train, conflict_in, delay, fetch, id_of, is_unchanged, late_chain, report, runs,
  set_clock, Team, times_of, today, with_chain, with_railway,
}

// It's 11:38. L1 was to run through by 11:30, and a crew has had Ash to Birch since 11:05.
fn with_crew_behind_train(scenario: fn(Team, Reply, Reply)) {
  with_railway(readme_line(slope: none), team => {
    loaded = book_train(team.planner, "L1", "10:00")
    crew = book_crew(team.planner, "Ash", "Birch", "11:05")
    expect times_of(team, loaded) == "10:00, Ash 10:30, Birch 11:00, 11:30"
    expect crew.text_at("starts") == today("11:05")

    set_clock("11:38")
    scenario(team, loaded, crew)
  })
}

test "a report that makes no sense is refused" with scenarios {
  with_railway(sample_line(), team => {
    train = book_train(team.planner, "L1", "10:00")
    late = delay(train, "arrival", "port", 5)
    expect report(team.controller, []).status() == 400
    expect report(team.controller, [late, late]).status() == 400
    expect report(team.controller, [delay(train, "arrival", "port", 0)]).status() == 400
    expect report(team.controller, [delay(train, "arrival", "Elm", 5)]).status() == 400
    expect report(team.controller, [delay(train, "finish", none, 5)]).text_at("error")
      == "no_such_event"
    expect report(team.controller, [late.replace(id_of(train), "0")]).status() == 404

    set_clock("2027-03-03T09:01:00Z")
    expect report(team.controller, [late]).text_at("error") == "too_old"
  })
}

test "a delay that strands a train is refused, until that train is reported too" with scenarios {
  with_railway(sample_line(), team => {
    first = book_train(team.planner, "L1", "10:00")
    second = book_train(team.planner, "L2", "10:00")
    set_clock("10:41")
    before = team.planner.get("/bookings").body

    breakdown = delay(first, "arrival", "Birch", 60)
    expect conflict_in(report(team.controller, [breakdown])) == ["no_safe_plan", "L2", "L1"]
    expect team.planner.get("/bookings").body == before

    on_the_slope = report(team.controller, [breakdown, delay(second, "departure", "Ash", 60)])
    expect on_the_slope.text_at("error") == "cannot_wait_there"
    expect report(team.controller, [breakdown, delay(second, "arrival", "Ash", 60)]).status() == 200
  })
}

// README.md warns of this.
test "the train that has to wait may be one that a refusal doesn't name" with scenarios {
  railway = line_with([(4, 4), (3, 1), (6, 4), (4, 2)], slope: none, penalty: 2, margin: 1)
  with_railway(railway, team => {
    l1 = book_train(team.planner, "L1", "10:06")
    e1 = book_train(team.planner, "E1", "10:05")
    _ = book_train(team.planner, "L2", "10:00")
    set_clock("10:09")

    late = delay(e1, "arrival", "Birch", 6)
    expect conflict_in(report(team.controller, [late])) == ["no_safe_plan", "L2", "E1"]
    expect report(team.controller, [late, delay(l1, "departure", "Ash", 10)]).status() == 200
  })
}

test "a train that can't have gone on as planned is refused, until its wait is reported"
    with scenarios {
  with_crew_behind_train((team, loaded, crew) => {
    refusal = report(team.controller, [delay(loaded, "arrival", "Ash", 40)])
    expect conflict_in(refusal) == ["no_safe_plan", "L1", "Tamping"]
    expect refusal.contains("standing in a siding can be reported as a late departure from there")
    expect is_unchanged(team, loaded) and is_unchanged(team, crew)

    expect report(team.controller, [delay(loaded, "departure", "Ash", 70)]).status() == 200
    expect times_of(team, loaded) == "10:00, Ash 10:30-13:10, Birch 13:48, 14:18"
    expect is_unchanged(team, crew)
  })
}

test "a late train can have gone on, if what was in its way is reported late too" with scenarios {
  with_crew_behind_train((team, loaded, crew) => {
    delays = [delay(loaded, "arrival", "Ash", 40), delay(crew, "start", none, 35)]
    expect report(team.controller, delays).status() == 200
    expect times_of(team, loaded) == "10:00, Ash 11:10, Birch 11:40, 12:10"
    expect fetch(team, crew).text_at("starts") == today("11:45")
  })
}

test "delays and a booking that arrive together all take effect" with scenarios {
  with_railway(sample_line(), team => {
    crew = book_crew(team.planner, "mine", "Ash", "10:00")
    replies = simulate(only: [], () => tasks.map_index(3, i => match i {
      0 => book_train(team.planner, "L1", "10:00")
      1 => report(team.controller, [delay(crew, "start", none, 10)])
      else => report(team.admin, [delay(crew, "finish", none, 20)])
    }))

    expect fetch(team, crew).text_at("ends") == today("12:30")
    expect fetch(team, replies[0]).text_at("departs") == today("12:35")
  })
}

test "whatever fails, copies of a report under one key count once, and get one answer"
    with scenarios {
  with_railway(readme_line(), team => {
    late = [delay(book_train(team.planner, "L1", "10:00"), "arrival", "port", 10)]
    keyed = team.controller.with_header("idempotency-key", "key")
    replies = simulate(() => tasks.map_index(2, _ => report(keyed, late)))

    last = report(keyed, late)
    expect last.text_at("changed.0.arrives") == today("11:40") and runs(team) == ["L1 10:00-11:40"]
    for reply in replies {
      if reply.end is :status(200) { expect reply.body == last.body }
    }
  })
}

test "a refused report leaves its key free, and a saved one is never refused later" with scenarios {
  with_chain((team, l1, _, _) => {
    keyed = team.controller.with_header("idempotency-key", "key")
    expect report(keyed, [delay(l1, "finish", none, 20)]).text_at("error") == "no_such_event"
    late = [delay(l1, "arrival", "Birch", 20)]
    first = report(keyed, late)
    expect first.status() == 200

    set_clock("13:01")  // E1 has started, so the same delay again would be refused.
    expect report(keyed, late).body == first.body
    expect report(keyed, [delay(l1, "arrival", "Birch", 5)]).text_at("error") == "key_reused"
    expect runs(team) == late_chain
  })
}
