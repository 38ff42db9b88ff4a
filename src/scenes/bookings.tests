// Booking, listing and canceling trains and crews.
import tasks
import server/scenarios { Reply, stored_rows, TestClient }
import /src/samples { line_with, sample_line }
import ./helpers {
  book_crew, book_train, fetch, path_of, set_clock, times_of, today, with_crossing, with_railway,
}

fn book_with_key(client: TestClient, i: Int) -> Reply {
  book_train(client.with_header("idempotency-key", "key-{i}"), "L{i}", "20:00")
}

test "an empty return is booked to wait for a loaded train" with scenarios {
  with_railway(sample_line(), team => {
    loaded = book_train(team.planner, "L1", "10:00")
    expect loaded.status() == 201 and loaded.text_at("arrives") == today("12:00")

    empty = book_train(team.planner, "E1", "10:00")
    expect empty.text_at("departs") == today("10:15")
    expect empty.json_at("sidings.1")
      == `{"name":"Birch","arrives":"2027-03-01T10:55:00Z","departs":"2027-03-01T11:05:00Z","waits_minutes":10}`
    expect empty.text_at("sidings.0.name") == "Cedar" and loaded.text_at("sidings.0.name") == "Ash"
    expect team.controller.get(path_of(loaded)).body == loaded.body
    expect book_train(team.controller, "L2", "10:00").status() == 403
  })
}

test "a train stays inside the times that were asked for, and never starts in the past"
    with scenarios {
  with_railway(sample_line(), team => {
    expect book_train(team.planner, "L1", "03:00").text_at("departs") == today("09:01")

    (from, too_soon) = ("2027-03-01T22:00:01+08:00", "2027-03-01T16:00:59Z")
    expect book_train(team.planner, "L2", from, too_soon, length_m: 1).text_at("error") == "no_path"
    expect book_train(team.planner, "L2", from, "16:01", length_m: 1).text_at("departs")
      == today("14:01")

    (far_from, far_to) = (from.replace("2027", "2029"), too_soon.replace("2027", "2029"))
    expect book_train(team.planner, "L2", far_from, far_to, length_m: 1).status() == 400
  })
}

test "a train with no not_before is told whether that was left out or null" with scenarios {
  with_railway(sample_line(), team => {
    with_null = `{"name":"L1","load":"loaded","length_m":2400,"not_before":null}`
    expect team.planner.post("/trains", with_null).text_at("message").contains("is null")
    expect book_train(team.planner, "L1").text_at("message").contains("is needed")
  })
}

test "a train stays at its terminal if leaving later costs no time and no stop" with scenarios {
  railway = line_with([(40, 30), (20, 20), (40, 20), (30, 20)], slope: none, penalty: 10)
  with_railway(railway, team => {
    for (name, from) in [("L1", "10:20"), ("E1", "11:40"), ("L2", "11:40")] {
      _ = book_train(team.planner, name, from)
    }

    expect times_of(team, book_train(team.planner, "E2", "10:00"))
      == "11:35, Cedar 11:55-12:05, Birch 12:25, Ash 12:45-12:55, 13:25"
  })
}

test "a crew follows the train that was booked before it, and holds up a later one" with scenarios {
  with_railway(sample_line(), team => {
    _ = book_train(team.planner, "L1", "10:00")
    crew = book_crew(team.planner, "Birch", "mine", "10:00")
    expect (crew.text_at("from"), crew.text_at("to")) == ("mine", "Birch")
    expect (crew.text_at("starts"), crew.text_at("ends")) == (today("11:05"), today("13:05"))
    expect book_train(team.planner, "L2", "11:00").text_at("departs") == today("13:10")

    expect book_crew(team.planner, "Birch", "Birch", "10:00").status() == 400
    expect book_crew(team.planner, "Birch", "Elm", "10:00").text_at("field") == "to"
  })
}

test "planners who ask for the same time at once get separate paths" with scenarios {
  with_railway(sample_line(), team => {
    replies =
      simulate(only: [], () => tasks.map_index(3, i => book_train(team.planner, "L{i}", "10:00")))
    expect replies.map(reply => reply.text_at("departs")).sorted()
      == ["10:00", "10:35", "11:10"].map(today)
  })
}

test "whatever fails, a confirmed booking is kept and a retry doesn't book twice" with scenarios {
  with_railway(sample_line(), team => {
    replies = simulate(() => tasks.map_index(2, i => book_with_key(team.planner, i)))
    for reply in replies {
      if reply.end is :status(201) { expect fetch(team, reply).body == reply.body }
    }

    for i in 0..2 { expect book_with_key(team.planner, i).status() == 201 }
    expect stored_rows("bookings").size == 2
  })
}

test "canceling frees the path, but not while the train is on it" with scenarios {
  with_railway(sample_line(), team => {
    first = path_of(book_train(team.planner, "L1", "10:00"))
    expect team.controller.delete(first).status() == 403
    expect team.planner.delete(first).status() == 204
    expect team.planner.delete(first).status() == 404

    second = book_train(team.planner, "L2", "10:00")
    expect second.text_at("departs") == today("10:00")
    for (time, status) in [("10:01", 409), ("12:04", 409), ("12:05", 204)] {
      set_clock(time)
      expect team.planner.delete(path_of(second)).status() == status
    }
  })
}

test "bookings are listed in pages, and finished ones only on request" with scenarios {
  with_railway(sample_line(), team => {
    for time in ["16:00", "10:00", "14:00"] { _ = book_train(team.planner, time, time) }
    set_clock("13:01")
    page = team.controller.get("/bookings?limit=1")
    expect page.text_at("bookings.0.name") == "14:00"
    expect team.controller.get("/bookings?cursor={page.text_at("next")}").text_at("bookings.0.name")
      == "16:00"
    expect team.controller.get("/bookings?since={today("00:00")}").int_at("bookings.size") == 3
  })
}

test "a cursor that makes no sense gets the first page" with scenarios {
  with_crossing((team, _, _) => {
    page = team.planner.get("/bookings?limit=1&cursor=nonsense")
    expect page.status() == 200 and page.text_at("bookings.0.name") == "L1"
    expect page.body == team.planner.get("/bookings?limit=1").body
  })
}
