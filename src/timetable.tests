import random
import ./booking { Load }
import ./draws
import ./model
import ./reports { expected_answer, send }
import ./samples { non_stop_at }
import ./stored_plans {
  add_random_links, chain_of_three, keeps_turnarounds, random_report, random_state, stored,
}
import ./train_search

test "a leader can be canceled only once its follower has started" {
  var state = chain_of_three()
  expect cancel(edit state, "b", now: 234) fails error.Error { status: 409, .. }
  expect cancel(edit state, "b", now: each(150, 235, 260)) fails StillFollowed {
    by: Label { id: "c", .. },
  }

  cancel(edit state, "b", now: 261)
  expect stored(state).keys() == ["a", "c"] and state.links.size() == 0
}

test "canceling a follower frees its leader" {
  var state = chain_of_three()
  cancel(edit state, "c", now: 0)
  expect state.follower_of("b") is none and state.follower_of("a") == "b"
}

// This judges the stored plan alone, whichever requests were refused.
test "whatever is booked, reported or canceled, every link holds" (seed: u64) {
  var rng = random.new(seed), now = 0, asked = Map<Text, Link>()
  railway = model.random_line(edit rng)
  var state = State { line: railway }
  for step in 0..120 {
    now += rng.below(8)
    other = rng.choice(stored(state).keys()) else "none"
    if state.bookings.size() < 3 {
      _ = book(edit state, "{step}", "x", draws.random_wish(edit rng, railway, now, 60), none, now)
    } else if state.bookings.size() < 12 and rng.below(2) == 0 {
      link = Link { leader: other, turnaround_minutes: rng.below(10) }
      from = max(turnaround_end(state, link), now)
      wish = train_search.non_stop(railway, Load.all[rng.below(2)], 1 + rng.below(2), from)
      _ = book(edit state, "{step}", "x", :train(wish), none, now, link) catch _ { continue }
      asked["{step}"] = link
    } else if rng.below(3) == 0 {
      cancel(edit state, other, now) catch _ { continue }
      asked.retain((id, link) => id != other and link.leader != other)
    } else {
      _ = send(edit state, random_report(edit rng, state), now)
    }

    plan = stored(state)
    expect Map.of_pairs(state.links.all().to_list()) == asked and keeps_turnarounds(state, plan)
    for id, link in asked {
      expect state.follower_of(link.leader) == id
      expect plan[id] is :train(a) and plan[link.leader] is :train(b) and a.load != b.load
    }
  }
}

test "a length can be changed until the train's departure has passed" {
  var state = chain_of_three()
  expect change_length(edit state, "b", 2_500, now: 150).booking == non_stop_at(:empty, 150, 2_500)
  expect change_length(edit state, "b", each(2_000, 2_500), now: 151) fails error.Error {
    code: "already_started",
    ..,
  }
}

// The code that a change of length is refused with, or its status if that isn't 409.
fn refusal_of_length(edit state: State, id: Str, length_m: Metres, now: Minute) -> Text? {
  _ = change_length(edit state, id, length_m, now) catch refusal {
    return if refusal.status == 409 { "{refusal.code}" } else { "{refusal.status}" }
  }

  none
}

fn expected_refusal(railway: Line, booking: Booking?, length_m: Metres, now: Minute) -> Text? {
  found = booking else return "404"
  if found is :crew(_) { return "400" }
  if model.period_of(found).from < now { return "already_started" }
  is_too_long = model.whereabouts(found).any(((place, _)) => {
    place is :siding(siding) and railway.sidings[siding].length_m < length_m
  })

  if is_too_long { "siding_too_short" } else { none }
}

test "a length changes as the model says, and later reports plan with it" (seed: u64) {
  var rng = random.new(seed), now = 0
  railway = model.random_line(edit rng)
  var state = random_state(edit rng, railway)
  add_random_links(edit rng, edit state)
  for _ in 0..6 {
    now += rng.below(30)
    var plan = stored(state)
    for _ in 0..6 {
      (id, length_m) = ("{rng.below(plan.size + 1)}", 1 + rng.below(5))
      refusal = expected_refusal(railway, plan.get(id), length_m, now)
      expect refusal_of_length(edit state, id, length_m, now) == refusal
      if refusal is none and edit plan[id] is :train(train) { train.length_m = length_m }
      expect stored(state) == plan
    }

    report = random_report(edit rng, state)
    expected = expected_answer(railway, state, report, now)
    expect send(edit state, report, now) == expected
    expect lengths_in(stored(state)) == lengths_in(plan)
    model.expect_safe(railway, stored(state).values())
  }
}

fn lengths_in(plan: Map<Text, Booking>) -> List<Metres> {
  plan.filter_map((_, booking) => if booking is :train(train) { train.length_m } else { none })
}
