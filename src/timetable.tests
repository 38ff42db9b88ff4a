import random
import ./booking { Load }
import ./delays { DelayError }
import ./draws
import ./held_model
import ./minutes { end_of_time }
import ./model
import ./revision_model
import ./samples { crew_at, non_stop_at, sample_line }
import ./state { Link }
import ./train_search

fn random_wish(edit rng: random.Rng, railway: Line, now: Minute) -> Booking {
  (from, section) = (now + rng.below(60), rng.below(railway.sections.size))
  if rng.below(6) == 0 {
    return crew_at(rng.below(section + 1), section, from, from + 1 + rng.below(20))
  }

  :train(train_search.non_stop(railway, Load.all[rng.below(2)], 1 + rng.below(2), from))
}

fn planned_events(state: State, id: Str) -> Map<Event, Minute> {
  model.events_of((state.bookings.get(id) else panic("it's booked")).booking)
}

// Each delay is about some event of a booking, whether that's past, under way or still to come.
fn random_report(edit rng: random.Rng, state: State) -> List<Delay> {
  var ids = state.bookings.all().keys()
  rng.shuffle(edit ids)
  ids.first_items(1 + rng.below(3)).map(id => {
    events = planned_events(state, id).keys()
    Delay { booking_id: id, event: events[rng.below(events.size)], minutes: 1 + rng.below(10) }
  })
}

test "whatever follows, no event is planned earlier than an accepted report put it" (seed: u64) {
  var rng = random.new(seed), now = 0
  railway = model.random_line(edit rng)
  var state = State { line: railway }, reported = Map<(Text, Event), Minute>()
  for step in 0..80 {
    now += rng.below(3)
    if state.bookings.size() < 8 {
      _ = book(edit state, "{step}", "x", random_wish(edit rng, railway, now), none, now)
    } else if rng.below(4) == 0 {
      id = state.bookings.all().keys()[rng.below(8)]
      cancel(edit state, id, now) catch _ { continue }
      reported.retain(((booking_id, _), _) => booking_id != id)
    } else {
      report = random_report(edit rng, state)
      revision = revise(state, report, now) catch _ { continue }
      for Delay { booking_id, event, minutes } in report {
        reported[(booking_id, event)] = planned_events(state, booking_id)[event] + minutes
      }

      save(edit state, revision)
    }

    for (id, event), minute in reported { expect planned_events(state, id)[event] >= minute }
  }
}

// The stored bookings after a report, or else why it's refused.
type Answer = saved(Map<Text, Booking>) | invalid(DelayError) | no_safe_plan(List<Text>)

fn stored(state: State) -> Map<Text, Booking> {
  Map.of(state.bookings.all().to_list(), ((id, row)) => (id, row.booking))
}

fn send(edit state: State, report: [Delay], now: Minute) -> Answer {
  revision = revise(state, report, now) catch failure {
    match failure {
      DelayError(reason) => return :invalid(reason)
      NoWayOn(refusal) => return :no_safe_plan(refusal.bookings.map(label => label.id))
      LeftTooSoon(refusal) => return :no_safe_plan(refusal.trains.map(label => label.id))
      error.Error(other) => fail other
    }
  }

  save(edit state, revision)
  :saved(stored(state))
}

fn expected_answer(railway: Line, state: State, report: [Delay], now: Minute) -> Answer {
  plan = stored(state)
  ids = plan.keys().sorted_by(id => model.period_of(plan[id]).to)
  var by_id = Map.of(ids, id => (id, model.on_time(plan[id], now)))
  for Delay { booking_id, event, minutes } in report {
    by_id[booking_id] = model.after_delay(
      railway,
      plan[booking_id],
      event,
      minutes,
      now,
    ) catch reason {
      return :invalid(reason)
    }
  }

  for (id, Link { leader, turnaround_minutes }) in state.links.all().to_list() {
    position = ids.find(leader) else panic("a leader is stored")
    by_id[id].leader = Leader { position, turnaround_minutes }
  }

  drafts = by_id.values()
  before = ids.map(id => plan[id])
  var outcome = revision_model.outcome_of(railway, drafts)
  if not revision_model.fits(railway, drafts)
      and held_model.held_plan(railway, before, drafts) is some(held) {
    is_better = not (outcome is :revised(other)
      and held_model.minutes_lost(before, other) <= held_model.minutes_lost(before, held))
    if is_better { outcome = :revised(held) }
  }

  match outcome {
    :revised(bookings) =>
      :saved(Map.of_pairs(List.filled_by(ids.size, at => (ids[at], bookings[at]))))
    :cut_short(positions) => :no_safe_plan(positions.map(at => ids[at]))
    :stranded(at) => {
      in_its_way = ids.filter(id => {
        id != ids[at]
          and revision_model.has_started(by_id[id])
          and not model.are_apart(railway, [by_id[id].booking, drafts[at].booking])
      })

      :no_safe_plan([ids[at]] + in_its_way)
    }
  }
}

fn random_state(edit rng: random.Rng, railway: Line) -> State {
  var state = State { line: railway }
  for at, booking in draws.random_plan(edit rng, railway) {
    state.bookings.put("{at}", Row { name: "x", booking })
  }

  state
}

fn add_random_links(edit rng: random.Rng, edit state: State) {
  (ids, plan) = (stored(state).keys(), stored(state).values())
  for at, leader in draws.random_leaders(edit rng, plan) {
    Leader { position, turnaround_minutes } = leader else continue
    state.links.put(ids[at], Link { leader: ids[position], turnaround_minutes })
  }
}

test "each report is saved or refused as the models say" (seed: u64) {
  compare_reports(seed, has_links: false)
}

test "so is each report about trains that follow each other" (seed: u64) {
  compare_reports(seed, has_links: true)
}

fn compare_reports(seed: u64, has_links: Bool) {
  var rng = random.new(seed), now = 0
  railway = model.random_line(edit rng)
  var state = random_state(edit rng, railway)
  if has_links { add_random_links(edit rng, edit state) }
  for _ in 0..6 {
    now += rng.below(40)
    report = random_report(edit rng, state)
    expected = expected_answer(railway, state, report, now)
    expect send(edit state, report, now) == expected
  }
}

// "a" runs from 0 to 120, "b" follows it from 150 to 230, and "c" follows that from 260 to 380.
fn chain_of_three() -> State {
  var state = State { line: sample_line() }
  for (id, load, from) in [("a", Load.loaded, 0), ("b", :empty, 150), ("c", :loaded, 260)] {
    _ = book(edit state, id, "x", non_stop_at(load, from), none, now: 0)
  }

  state.links.put("b", Link { leader: "a", turnaround_minutes: 30 })
  state.links.put("c", Link { leader: "b", turnaround_minutes: 30 })
  state
}

test "a report that cuts several turnarounds short names each of their trains once" {
  var state = chain_of_three()
  report = ["a", "b"].map(id => Delay { booking_id: id, event: :arrival(2), minutes: 1 })
  expect send(edit state, report, now: 261) == :no_safe_plan(["a", "b", "c"])
}

test "a leader can be canceled only once its follower has started" {
  var state = chain_of_three()
  expect cancel(edit state, "b", now: 234) fails error.Error { status: 409, .. }
  expect cancel(edit state, "b", now: each(150, 235, 260)) fails StillFollowed {
    by: Label { id: "c", .. },
  }

  cancel(edit state, "b", now: 261)
  expect stored(state).keys() == ["a", "c"] and state.links.size() == 0
}

test "canceling a follower frees its leader" {
  var state = chain_of_three()
  cancel(edit state, "c", now: 0)
  expect state.follower_of("b") is none and state.follower_of("a") == "b"
}

// This judges the stored plan alone, whichever requests were refused.
test "whatever is booked, reported or canceled, every link holds" (seed: u64) {
  var rng = random.new(seed), now = 0, asked = Map<Text, Link>()
  railway = model.random_line(edit rng)
  var state = State { line: railway }
  for step in 0..120 {
    now += rng.below(8)
    other = rng.choice(stored(state).keys()) else "none"
    if state.bookings.size() < 3 {
      _ = book(edit state, "{step}", "x", random_wish(edit rng, railway, now), none, now)
    } else if state.bookings.size() < 12 and rng.below(2) == 0 {
      link = Link { leader: other, turnaround_minutes: rng.below(10) }
      from = max(turnaround_end(state, link), now)
      wish = train_search.non_stop(railway, Load.all[rng.below(2)], 1 + rng.below(2), from)
      _ = book(edit state, "{step}", "x", :train(wish), none, now, link) catch _ { continue }
      asked["{step}"] = link
    } else if rng.below(3) == 0 {
      cancel(edit state, other, now) catch _ { continue }
      asked.retain((id, link) => id != other and link.leader != other)
    } else {
      _ = send(edit state, random_report(edit rng, state), now)
    }

    plan = stored(state)
    expect Map.of_pairs(state.links.all().to_list()) == asked and keeps_turnarounds(state, plan)
    for id, link in asked {
      expect state.follower_of(link.leader) == id
      expect plan[id] is :train(a) and plan[link.leader] is :train(b) and a.load != b.load
    }
  }
}

test "a length can be changed until the train's departure has passed" {
  var state = chain_of_three()
  expect change_length(edit state, "b", 2_500, now: 150).booking == non_stop_at(:empty, 150, 2_500)
  expect change_length(edit state, "b", each(2_000, 2_500), now: 151) fails error.Error {
    code: "already_started",
    ..,
  }
}

// The code that a change of length is refused with, or its status if that isn't 409.
fn refusal_of_length(edit state: State, id: Str, length_m: Metres, now: Minute) -> Text? {
  _ = change_length(edit state, id, length_m, now) catch refusal {
    return if refusal.status == 409 { "{refusal.code}" } else { "{refusal.status}" }
  }

  none
}

fn expected_refusal(railway: Line, booking: Booking?, length_m: Metres, now: Minute) -> Text? {
  found = booking else return "404"
  if found is :crew(_) { return "400" }
  if model.period_of(found).from < now { return "already_started" }
  is_too_long = model.whereabouts(found).any(((place, _)) => {
    place is :siding(siding) and railway.sidings[siding].length_m < length_m
  })

  if is_too_long { "siding_too_short" } else { none }
}

test "a length changes as the model says, and later reports plan with it" (seed: u64) {
  var rng = random.new(seed), now = 0
  railway = model.random_line(edit rng)
  var state = random_state(edit rng, railway)
  add_random_links(edit rng, edit state)
  for _ in 0..6 {
    now += rng.below(30)
    var plan = stored(state)
    for _ in 0..6 {
      (id, length_m) = ("{rng.below(plan.size + 1)}", 1 + rng.below(5))
      refusal = expected_refusal(railway, plan.get(id), length_m, now)
      expect refusal_of_length(edit state, id, length_m, now) == refusal
      if refusal is none and edit plan[id] is :train(train) { train.length_m = length_m }
      expect stored(state) == plan
    }

    report = random_report(edit rng, state)
    expected = expected_answer(railway, state, report, now)
    expect send(edit state, report, now) == expected
    expect lengths_in(stored(state)) == lengths_in(plan)
    model.expect_safe(railway, stored(state).values())
  }
}

fn lengths_in(plan: Map<Text, Booking>) -> List<Metres> {
  plan.filter_map((_, booking) => if booking is :train(train) { train.length_m } else { none })
}

// This uses no drafts, only what was sent and the times that a controller sees before and after.
test "a report changes the past only from its own event on, and slows only its own section" (
  seed: u64,
) {
  var rng = random.new(seed), now = 0, lost = Map<(Text, Event), Int>()
  railway = model.random_line(edit rng)
  var state = random_state(edit rng, railway)
  for _ in 0..20 {
    now += rng.below(15)
    (before, report) = (stored(state), random_report(edit rng, state))
    :saved(after) = send(edit state, report, now) else continue
    for Delay { booking_id, event, minutes } in report {
      lost.get_or_insert((booking_id, event), 0) += minutes
    }

    for id, was in before {
      expect_past_kept(was, after[id], report.first_where(delay => delay.booking_id == id), now)
      :train(train) = after[id] else continue
      for i, section in model.sections_in_order(train.load, train.legs.size) {
        (leg, usual) = (train.legs[i], railway.sections[section])
        has_stopped = i > 0 and train.legs[i - 1].leaves < leg.enters
        (place, running) = match train.load {
          :empty => (section, usual.empty_minutes)
          :loaded => (
            section + 1,
            usual.loaded_minutes + if has_stopped { railway.stop_penalty_minutes } else { 0 },
          )
        }

        expect leg.leaves - leg.enters == running + (lost.get((id, :arrival(place))) else 0)
      }
    }
  }
}

// Cancellations and reports come at any time, and leave waits that a train could have done without.
test "no report brings an event forward to a time that has gone by" (seed: u64) {
  var rng = random.new(seed), now = 0
  railway = model.random_line(edit rng)
  var state = random_state(edit rng, railway)
  for id in state.bookings.all().keys()[..4] { cancel(edit state, id, now) }

  for _ in 0..40 {
    now += rng.below(6)
    before = stored(state)
    :saved(after) = send(edit state, random_report(edit rng, state), now) else continue
    for id, was in before {
      revised = model.events_of(after[id])
      for event, planned in model.events_of(was) { expect revised[event] >= min(planned, now) }
    }
  }
}

// A report about a booking that's under way, which is sent after its event has happened.
fn belated_delay(edit rng: random.Rng, state: State, now: Minute) -> Delay? {
  under_way =
    stored(state).filter((_, it) => model.period_of(it).from < now < model.period_of(it).to)
  id = try rng.choice(under_way.keys())
  events = planned_events(state, id).filter((_, minute) => minute < now)
  event = try rng.choice(events.keys())
  Delay { booking_id: id, event, minutes: 1 + rng.below(now - events[event]) }
}

test "each belated report is saved or refused as the models say" (seed: u64) {
  var rng = random.new(seed), now = 0
  railway = model.random_line(edit rng)
  var state = random_state(edit rng, railway)
  for _ in 0..12 {
    now += rng.below(20)
    report = [belated_delay(edit rng, state, now) else continue]
    expected = expected_answer(railway, state, report, now)
    expect send(edit state, report, now) == expected
  }
}

test "a late booking is always taken to have gone on as planned" {
  set_time_limit(120s)
  var accepted = 0, rewritten = 0
  for seed in 0..500 {
    var rng = random.new(u64(seed))
    railway = model.random_line(edit rng)
    state = random_state(edit rng, railway)
    for _ in 0..30 {
      var next = copy state, now = rng.below(200)
      delay = belated_delay(edit rng, state, now) else continue
      :saved(after) = send(edit next, [delay], now) else continue

      Delay { booking_id: id, event, minutes } = delay
      gone_on = model.after_delay(railway, stored(state)[id], event, minutes, now).booking
      accepted += 1
      if times_until(now, after[id]) != times_until(now, gone_on) { rewritten += 1 }
    }
  }

  expect rewritten == 0
  expect accepted >= 5_000
}

// This uses no model of a delay, only what was sent and the times before and after.
test "no plan says that a train has made a stop which nobody planned or reported" (seed: u64) {
  var rng = random.new(seed), now = 0
  railway = model.random_line(edit rng)
  var state = random_state(edit rng, railway)
  for _ in 0..40 {
    now += rng.below(6)
    var report = random_report(edit rng, state)
    if rng.below(2) == 0 { report = [belated_delay(edit rng, state, now) else continue] }

    before = stored(state)
    :saved(after) = send(edit state, report, now) else continue
    for id, booking in after {
      for place in stops_made(booking, now) {
        expect stops_made(before[id], end_of_time).has(place)
          or report.any(delay => delay.booking_id == id and delay.event == :departure(place))
      }
    }
  }
}

// The places where a train has come to a stand before `now`.
fn stops_made(booking: Booking, now: Minute) -> List<Size> {
  events = model.events_of(booking)
  events.keys().filter_map(event => {
    :arrival(place) = event else return none
    if events[event] < min(try events.get(:departure(place)), now) { place } else { none }
  })
}

fn times_until(now: Minute, booking: Booking) -> List<Minute> {
  model.events_of(booking).values().map(minute => min(minute, now))
}

// Each event up to the reported one stays put if it's past, and otherwise stays in the future.
fn expect_past_kept(before: Booking, after: Booking, delay: Delay?, now: Minute) {
  revised = model.events_of(after)
  for event, planned in model.events_of(before) {
    if delay is some(late) and late.event == event {
      expect min(revised[event], now) == min(planned + late.minutes, now)
      return
    }

    expect min(revised[event], now) == min(planned, now)
  }
}

// This uses no model of a revision. Cancellations leave room for more of the delays to fit.
test "a report that fits is accepted, and nothing ends later than it has to" {
  set_time_limit(120s)
  has_links = each(false, true)
  var fitting = 0, refused = 0, put_back = 0
  for seed in 0..300 {
    var rng = random.new(u64(seed)), now = 0
    railway = model.random_line(edit rng)
    var state = random_state(edit rng, railway)
    for id in state.bookings.all().keys()[..rng.below(6)] { cancel(edit state, id, now) }
    if has_links { add_random_links(edit rng, edit state) }

    for _ in 0..20 {
      now += rng.below(10)
      report = random_report(edit rng, state)
      ways_on = with_delays(railway, stored(state), report, now) catch _ { continue }
      answer = send(edit state, report, now)
      if not (model.are_apart(railway, ways_on.values()) and keeps_turnarounds(state, ways_on)) {
        continue
      }

      fitting += 1
      :saved(after) = answer else {
        refused += 1
        continue
      }

      if ways_on.any((id, it) => model.period_of(after[id]).to > model.period_of(it).to) {
        put_back += 1
      }
    }
  }

  expect (refused, put_back) == (0, 0)
  expect fitting >= 1_000
}

// This uses no model. The whole plan could be put back by the delay, so that's the most it may
// cost.
test "before anything starts, a delay costs no more than its minutes for each booking" (seed: u64) {
  var rng = random.new(seed)
  railway = model.random_line(edit rng)
  var state = random_state(edit rng, railway)
  add_random_links(edit rng, edit state)
  for _ in 0..12 {
    (before, delay) = (stored(state), random_report(edit rng, state)[0])
    if is_new_stop(before[delay.booking_id], delay.event) { continue }
    :saved(after) = send(edit state, [delay], now: 0) else panic("it was refused")
    expect held_model.minutes_lost(before.values(), after.values()) <= delay.minutes * before.size
  }
}

fn is_new_stop(booking: Booking, event: Event) -> Bool {
  events = model.events_of(booking)
  event is :departure(place) and events.get(:arrival(place)) == events[event]
}

fn keeps_turnarounds(state: State, plan: Map<Text, Booking>) -> Bool {
  state.links.all().to_list().all(((id, link)) => {
    model.period_of(plan[id]).from - model.period_of(plan[link.leader]).to
      >= link.turnaround_minutes
  })
}

fn with_delays(
  railway: Line,
  take plan: Map<Text, Booking>,
  report: [Delay],
  now: Minute,
) -> Map<Text, Booking> {
  for Delay { booking_id: id, event, minutes } in report {
    plan[id] = model.after_delay(railway, plan[id], event, minutes, now).booking
  }

  plan
}

test "a revision no longer applies once the line or an open booking has changed" {
  var state = State { line: sample_line() }
  _ = book(edit state, "a", "x", non_stop_at(:loaded, 0), none, now: 0)
  revision = revise(state, [Delay { booking_id: "a", event: :arrival(1), minutes: 5 }], now: 0)
  expect revision.still_applies_to(state)

  match each(0..5) {
    0 => set_line(edit state, Line { ..sample_line(), margin_minutes: 6 }, now: 0)
    1 => _ = book(edit state, "b", "x", crew_at(0, 0, 40, 50), none, now: 0)
    2 => cancel(edit state, "a", now: 0)
    3 => _ = change_length(edit state, "a", 2_500, now: 0)
    else => save(edit state, revision)
  }

  expect not revision.still_applies_to(state)
}
