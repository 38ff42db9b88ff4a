import random
import ./delays { DelayError }
import ./draws
import ./held_model
import ./minutes { end_of_time }
import ./model
import ./revision_model
import ./samples { crew_at, non_stop_at, sample_line }
import ./state { Link }
import ./stored_plans {
  add_random_links, chain_of_three, keeps_turnarounds, planned_events, random_report, random_state,
  stored,
}
import ./timetable { book, cancel, change_length, set_line }

test "whatever follows, no event is planned earlier than an accepted report put it" (seed: u64) {
  var rng = random.new(seed), now = 0
  railway = model.random_line(edit rng)
  var state = State { line: railway }, reported = Map<(Text, Event), Minute>()
  for step in 0..80 {
    now += rng.below(3)
    if state.bookings.size() < 8 {
      _ = book(edit state, "{step}", "x", draws.random_wish(edit rng, railway, now, 60), none, now)
    } else if rng.below(4) == 0 {
      id = state.bookings.all().keys()[rng.below(8)]
      cancel(edit state, id, now) catch _ { continue }
      reported.retain(((booking_id, _), _) => booking_id != id)
    } else {
      report = random_report(edit rng, state)
      revision = revise(state, report, now) catch _ { continue }
      for Delay { booking_id, event, minutes } in report {
        reported[(booking_id, event)] = planned_events(state, booking_id)[event] + minutes
      }

      save(edit state, revision)
    }

    for (id, event), minute in reported { expect planned_events(state, id)[event] >= minute }
  }
}

// The stored bookings after a report, or else why it's refused.
pub type Answer = saved(Map<Text, Booking>) | invalid(DelayError) | no_safe_plan(List<Text>)

pub fn send(edit state: State, report: [Delay], now: Minute) -> Answer {
  revision = revise(state, report, now) catch failure {
    match failure {
      DelayError(reason) => return :invalid(reason)
      NoWayOn(refusal) => return :no_safe_plan(refusal.bookings.map(label => label.id))
      LeftTooSoon(refusal) => return :no_safe_plan(refusal.trains.map(label => label.id))
      error.Error(other) => fail other
    }
  }

  save(edit state, revision)
  :saved(stored(state))
}

pub fn expected_answer(railway: Line, state: State, report: [Delay], now: Minute) -> Answer {
  plan = stored(state)
  ids = plan.keys().sorted_by(id => model.period_of(plan[id]).to)
  var by_id = Map.of(ids, id => (id, model.on_time(plan[id])))
  for Delay { booking_id, event, minutes } in report {
    by_id[booking_id] = model.after_delay(
      railway,
      plan[booking_id],
      event,
      minutes,
      now,
    ) catch reason {
      return :invalid(reason)
    }
  }

  for (id, Link { leader, turnaround_minutes }) in state.links.all().to_list() {
    position = ids.find(leader) else panic("a leader is stored")
    by_id[id].leader = Leader { position, turnaround_minutes }
  }

  drafts = by_id.values()
  before = ids.map(id => plan[id])
  var outcome = revision_model.outcome_of(railway, drafts, now)
  if not revision_model.fits(railway, drafts)
      and held_model.held_plan(railway, before, drafts, now) is some(held) {
    is_better = not (outcome is :revised(other)
      and held_model.minutes_lost(before, other) <= held_model.minutes_lost(before, held))
    if is_better { outcome = :revised(held) }
  }

  match outcome {
    :revised(bookings) =>
      :saved(Map.of_pairs(List.filled_by(ids.size, at => (ids[at], bookings[at]))))
    :cut_short(positions) => :no_safe_plan(positions.map(at => ids[at]))
    :stranded(at) => {
      in_its_way = ids.filter(id => {
        id != ids[at]
          and revision_model.has_started(by_id[id], now)
          and not model.are_apart(railway, [by_id[id].booking, drafts[at].booking])
      })

      :no_safe_plan([ids[at]] + in_its_way)
    }
  }
}

test "each report is saved or refused as the models say" (seed: u64) {
  compare_reports(seed, has_links: false)
}

test "each report about trains that follow each other is saved or refused as the models say" (
  seed: u64,
) {
  compare_reports(seed, has_links: true)
}

fn compare_reports(seed: u64, has_links: Bool) {
  var rng = random.new(seed), now = 0
  railway = model.random_line(edit rng)
  var state = random_state(edit rng, railway)
  if has_links { add_random_links(edit rng, edit state) }
  for _ in 0..6 {
    now += rng.below(40)
    report = random_report(edit rng, state)
    expected = expected_answer(railway, state, report, now)
    expect send(edit state, report, now) == expected
  }
}

test "a report that cuts several turnarounds short names each of their trains once" {
  var state = chain_of_three()
  report = ["a", "b"].map(id => Delay { booking_id: id, event: :arrival(2), minutes: 1 })
  expect send(edit state, report, now: 261) == :no_safe_plan(["a", "b", "c"])
}

// This uses no drafts, only what was sent and the times that a controller sees before and after.
test "a report changes the past only from its own event on, and slows only its own section" (
  seed: u64,
) {
  var rng = random.new(seed), now = 0, lost = Map<(Text, Event), Int>()
  railway = model.random_line(edit rng)
  var state = random_state(edit rng, railway)
  for _ in 0..20 {
    now += rng.below(15)
    (before, report) = (stored(state), random_report(edit rng, state))
    :saved(after) = send(edit state, report, now) else continue
    for Delay { booking_id, event, minutes } in report {
      lost.get_or_insert((booking_id, event), 0) += minutes
    }

    for id, was in before {
      expect_past_kept(was, after[id], report.first_where(delay => delay.booking_id == id), now)
      :train(train) = after[id] else continue
      for i, section in model.sections_in_order(train.load, train.legs.size) {
        (leg, usual) = (train.legs[i], railway.sections[section])
        has_stopped = i > 0 and train.legs[i - 1].leaves < leg.enters
        (place, running) = match train.load {
          :empty => (section, usual.empty_minutes)
          :loaded => (
            section + 1,
            usual.loaded_minutes + if has_stopped { railway.stop_penalty_minutes } else { 0 },
          )
        }

        expect leg.leaves - leg.enters == running + (lost.get((id, :arrival(place))) else 0)
      }
    }
  }
}

// Cancellations and reports come at any time, and leave waits that a train could have done without.
test "no report brings an event forward to a time that has gone by" (seed: u64) {
  var rng = random.new(seed), now = 0
  railway = model.random_line(edit rng)
  var state = random_state(edit rng, railway)
  for id in state.bookings.all().keys()[..4] { cancel(edit state, id, now) }

  for _ in 0..40 {
    now += rng.below(6)
    before = stored(state)
    :saved(after) = send(edit state, random_report(edit rng, state), now) else continue
    for id, was in before {
      revised = model.events_of(after[id])
      for event, planned in model.events_of(was) { expect revised[event] >= min(planned, now) }
    }
  }
}

// A report about a booking that's under way, which is sent after its event has happened.
fn belated_delay(edit rng: random.Rng, state: State, now: Minute) -> Delay? {
  under_way =
    stored(state).filter((_, it) => model.period_of(it).from < now < model.period_of(it).to)
  id = try rng.choice(under_way.keys())
  events = planned_events(state, id).filter((_, minute) => minute < now)
  event = try rng.choice(events.keys())
  Delay { booking_id: id, event, minutes: 1 + rng.below(now - events[event]) }
}

test "each belated report is saved or refused as the models say" (seed: u64) {
  var rng = random.new(seed), now = 0
  railway = model.random_line(edit rng)
  var state = random_state(edit rng, railway)
  for _ in 0..12 {
    now += rng.below(20)
    report = [belated_delay(edit rng, state, now) else continue]
    expected = expected_answer(railway, state, report, now)
    expect send(edit state, report, now) == expected
  }
}

test "a late booking is always taken to have gone on as planned" {
  set_time_limit(120s)
  var accepted = 0, rewritten = 0
  for seed in 0..500 {
    var rng = random.new(u64(seed))
    railway = model.random_line(edit rng)
    state = random_state(edit rng, railway)
    for _ in 0..30 {
      var next = copy state, now = rng.below(200)
      delay = belated_delay(edit rng, state, now) else continue
      :saved(after) = send(edit next, [delay], now) else continue

      Delay { booking_id: id, event, minutes } = delay
      gone_on = model.after_delay(railway, stored(state)[id], event, minutes, now).booking
      accepted += 1
      if times_until(now, after[id]) != times_until(now, gone_on) { rewritten += 1 }
    }
  }

  expect rewritten == 0
  expect accepted >= 5_000
}

// This uses no model of a delay, only what was sent and the times before and after.
test "no plan says that a train has made a stop which nobody planned or reported" (seed: u64) {
  var rng = random.new(seed), now = 0
  railway = model.random_line(edit rng)
  var state = random_state(edit rng, railway)
  for _ in 0..40 {
    now += rng.below(6)
    var report = random_report(edit rng, state)
    if rng.below(2) == 0 { report = [belated_delay(edit rng, state, now) else continue] }

    before = stored(state)
    :saved(after) = send(edit state, report, now) else continue
    for id, booking in after {
      for place in stops_made(booking, now) {
        expect stops_made(before[id], end_of_time).has(place)
          or report.any(delay => delay.booking_id == id and delay.event == :departure(place))
      }
    }
  }
}

// The places where a train has come to a stand before `now`.
fn stops_made(booking: Booking, now: Minute) -> List<Size> {
  events = model.events_of(booking)
  events.keys().filter_map(event => {
    :arrival(place) = event else return none
    if events[event] < min(try events.get(:departure(place)), now) { place } else { none }
  })
}

fn times_until(now: Minute, booking: Booking) -> List<Minute> {
  model.events_of(booking).values().map(minute => min(minute, now))
}

// Each event up to the reported one stays put if it's past, and otherwise stays in the future.
fn expect_past_kept(before: Booking, after: Booking, delay: Delay?, now: Minute) {
  revised = model.events_of(after)
  for event, planned in model.events_of(before) {
    if delay is some(late) and late.event == event {
      expect min(revised[event], now) == min(planned + late.minutes, now)
      return
    }

    expect min(revised[event], now) == min(planned, now)
  }
}

// This uses no model of a revision. Cancellations leave room for more of the delays to fit.
test "a report that fits is accepted, and nothing ends later than it has to" {
  set_time_limit(120s)
  has_links = each(false, true)
  var fitting = 0, refused = 0, put_back = 0
  for seed in 0..300 {
    var rng = random.new(u64(seed)), now = 0
    railway = model.random_line(edit rng)
    var state = random_state(edit rng, railway)
    for id in state.bookings.all().keys()[..rng.below(6)] { cancel(edit state, id, now) }
    if has_links { add_random_links(edit rng, edit state) }

    for _ in 0..20 {
      now += rng.below(10)
      report = random_report(edit rng, state)
      ways_on = with_delays(railway, stored(state), report, now) catch _ { continue }
      answer = send(edit state, report, now)
      if not (model.are_apart(railway, ways_on.values()) and keeps_turnarounds(state, ways_on)) {
        continue
      }

      fitting += 1
      :saved(after) = answer else {
        refused += 1
        continue
      }

      if ways_on.any((id, it) => model.period_of(after[id]).to > model.period_of(it).to) {
        put_back += 1
      }
    }
  }

  expect (refused, put_back) == (0, 0)
  expect fitting >= 1_000
}

// This uses no model. The whole plan could be put back by the delay, so that's the most it may
// cost.
test "before anything starts, a delay costs no more than its minutes for each booking" (seed: u64) {
  var rng = random.new(seed)
  railway = model.random_line(edit rng)
  var state = random_state(edit rng, railway)
  add_random_links(edit rng, edit state)
  for _ in 0..12 {
    (before, delay) = (stored(state), random_report(edit rng, state)[0])
    if is_new_stop(before[delay.booking_id], delay.event) { continue }
    :saved(after) = send(edit state, [delay], now: 0) else panic("it was refused")
    expect held_model.minutes_lost(before.values(), after.values()) <= delay.minutes * before.size
  }
}

fn is_new_stop(booking: Booking, event: Event) -> Bool {
  events = model.events_of(booking)
  event is :departure(place) and events.get(:arrival(place)) == events[event]
}

fn with_delays(
  railway: Line,
  take plan: Map<Text, Booking>,
  report: [Delay],
  now: Minute,
) -> Map<Text, Booking> {
  for Delay { booking_id: id, event, minutes } in report {
    plan[id] = model.after_delay(railway, plan[id], event, minutes, now).booking
  }

  plan
}

test "a revision no longer applies once the line or an open booking has changed" {
  var state = State { line: sample_line() }
  _ = book(edit state, "a", "x", non_stop_at(:loaded, 0), none, now: 0)
  revision = revise(state, [Delay { booking_id: "a", event: :arrival(1), minutes: 5 }], now: 0)
  expect revision.still_applies_to(state)

  match each(0..5) {
    0 => set_line(edit state, Line { ..sample_line(), margin_minutes: 6 }, now: 0)
    1 => _ = book(edit state, "b", "x", crew_at(0, 0, 40, 50), none, now: 0)
    2 => cancel(edit state, "a", now: 0)
    3 => _ = change_length(edit state, "a", 2_500, now: 0)
    else => save(edit state, revision)
  }

  expect not revision.still_applies_to(state)
}
