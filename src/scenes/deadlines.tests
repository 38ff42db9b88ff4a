// How a booking shows its `finish_by` and its overrun.
import json
import random
import server/scenarios { kill, Reply, start, TestClient }
import /src/samples { readme_line, sample_line }
import ./helpers {
  book_crew, book_train, deadline_in, delay, fetch, id_of, items_of, moment, names_in, report,
  today, with_railway,
}

fn shows_deadline(booking: Str) -> Bool {
  booking.contains("finish_by") or booking.contains("overrun_minutes")
}

fn book_at_random(client: TestClient, edit rng: random.Rng, finish_by: Str?) -> Reply {
  if rng.below(3) == 0 {
    return book_crew(client, "Ash", "Birch", "10:00", finish_by, minutes: 30)
  }

  book_train(client, ["L", "E"][rng.below(2)], "10:00", finish_by, length_m: 1_000)
}

data ShownEnd is json.Json {
  id: Text,
  arrives: Moment?,
  ends: Moment?,
  finish_by: Moment?,
  overrun_minutes: Int?,
}

fn expect_true_overrun(booking: Str, asked: Map<Text, Moment>) {
  shown = json.decode<ShownEnd>(booking)
  deadline = asked.get(shown.id)?.round_down(1m) else {
    expect not shows_deadline(booking)
    return
  }

  end = shown.arrives else shown.ends else panic("it has no end")
  expect shown.finish_by == deadline
  expect shown.overrun_minutes == max(end.seconds() - deadline.seconds(), 0) / 60
}

test "a train that's pushed past its finish_by shows by how much, even after a restart"
    with scenarios {
  with_railway(readme_line(), team => {
    loaded = book_train(team.planner, "L1", "10:00")
    expect not shows_deadline(loaded.body)

    empty = book_train(team.planner, "E1", "10:00", finish_by: "2027-03-01T11:50:30Z")
    expect empty.text_at("arrives") == today("11:45") and deadline_in(empty) == "11:50:00, 0 over"

    revision = report(team.controller, [delay(loaded, "arrival", "Ash", 60)])
    expect names_in(revision, "changed") == ["L1", "E1"]
      and not shows_deadline(revision.json_at("changed.0"))
    expect revision.text_at("changed.1.arrives") == today("11:55")
    expect deadline_in(revision, "changed.1.") == "11:50:00, 5 over"
    expect not shows_deadline(revision.json_at("meetings"))

    kill()
    start([])
    listed = team.planner.get("/bookings")
    expect deadline_in(listed, "bookings.0.") == "11:50:00, 5 over"
    expect not shows_deadline(listed.json_at("bookings.1"))
    expect deadline_in(fetch(team, empty)) == "11:50:00, 5 over"
  })
}

test "a crew overruns only once it ends after its finish_by" with scenarios {
  with_railway(sample_line(), team => {
    crew = book_crew(team.planner, "mine", "Ash", "10:00", finish_by: "12:30")
    for (minutes, ends, overrun) in [(30, "12:30", 0), (1, "12:31", 1)] {
      revision = report(team.controller, [delay(crew, "finish", none, minutes)])
      expect revision.text_at("changed.0.ends") == today(ends)
      expect deadline_in(revision, "changed.0.") == "12:30:00, {overrun} over"
    }
  })
}

test "a finish_by that's past the year 9999 in UTC is shown as the end of that year"
    with scenarios {
  with_railway(sample_line(), team => {
    booked = book_train(team.planner, "L1", "10:00", "9999-12-31T23:59:59-05:00", length_m: 1)
    expect booked.text_at("finish_by") == "9999-12-31T23:59:59.999999999Z"
    expect team.planner.get("/bookings").int_at("bookings.0.overrun_minutes") == 0
  })
}

test "wherever a booking is shown, its overrun agrees with its end and what was booked" (seed: u64)
    with scenarios {
  with_railway(sample_line(), team => {
    var rng = random.new(seed), booked = List<Reply>(), asked = Map<Text, Moment>()
    while booked.size < 5 {
      finish_by = moment(today("12:00")) + 1s * rng.below(4 * 3_600)
      has_deadline = rng.below(4) > 0
      sent = "{finish_by}"
      reply = book_at_random(team.planner, edit rng, if has_deadline { sent } else { none })
      if reply.status() == 409 { continue }

      if has_deadline { asked[id_of(reply)] = finish_by }
      booked.push(reply)
      expect_true_overrun(reply.body, asked)
    }

    for _ in 0..5 {
      (late, minutes) = (booked[rng.below(booked.size)], 1 + rng.below(120))
      sent = if late.text_at("kind") == "train" {
        delay(late, ["arrival", "departure"][rng.below(2)], "Birch", minutes)
      } else {
        delay(late, ["start", "finish"][rng.below(2)], none, minutes)
      }

      shown = items_of(report(team.controller, [sent]), "changed")
        + items_of(team.planner.get("/bookings"), "bookings")
        + booked.map(reply => fetch(team, reply).body)
      for booking in shown { expect_true_overrun(booking, asked) }
    }
  })
}
