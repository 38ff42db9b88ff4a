import random
import ./booking { Load }
import ./delays { DelayMinutes, Event, Leader }
import ./draws { random_drafts, random_plan }
import ./exhaustive
import ./model
import ./revision_model { Outcome }
import ./safety
import ./samples {
  crew_at, crossing, leg_times, non_stop_at, sample_line, train_at, with_first_late,
}

// Revises these bookings on the sample line, when the first of them is late.
fn revised(bookings: [Booking], event: Event, minutes: DelayMinutes, now: Minute) -> List<Booking> {
  without_held_plan(sample_line(), with_first_late(bookings, event, minutes, now), now)
}

// The same, when each train follows the one before it with a turnaround of 30.
fn revised_chain(
  chain: [Booking],
  event: Event,
  minutes: DelayMinutes,
  now: Minute,
) -> List<Booking> {
  var drafts = with_first_late(chain, event, minutes, now)
  for at in 1..chain.size {
    drafts[at].leader = Leader { position: at - 1, turnaround_minutes: 30 }
  }

  without_held_plan(sample_line(), drafts, now)
}

test "a short delay lengthens the other train's wait" {
  plan = revised(crossing(), :arrival(1), 10, now: 20)
  expect leg_times(plan[0]) == [(0, 40), (40, 70), (70, 100), (100, 130)]
  expect leg_times(plan[1]) == [(15, 35), (35, 55), (75, 95), (95, 115)]
}

test "a long delay moves the meeting to another siding" {
  plan = revised(crossing(), :arrival(1), 60, now: 20)
  expect leg_times(plan[1]) == [(15, 35), (35, 55), (55, 75), (95, 115)]
}

test "the loaded train waits if the empty one is too long for any siding" {
  loaded = train_at(:loaded, 2_000, [(0, 30), (30, 60), (90, 128), (128, 158)])
  bookings = [loaded, non_stop_at(:empty, 45, 4_000)]
  plan = revised(bookings, :arrival(2), 10, now: 50)
  expect leg_times(plan[0]) == [(0, 30), (30, 70), (90, 128), (128, 158)] and plan[1] == bookings[1]
}

test "a loaded train is kept at the mine behind a breakdown, and stranded if it has left" {
  bookings = [non_stop_at(:loaded, 0), non_stop_at(:loaded, 35)]
  expect revised(bookings, :arrival(2), 60, now: 35)[1].period().from == 95
  expect revised(bookings, :arrival(2), 60, now: 36) fails Stranded { position: 1 }
}

test "a late train moves a crew that hasn't started, and leaves later bookings alone" {
  bookings = [non_stop_at(:loaded, 0), crew_at(3, 3, 125, 200), non_stop_at(:empty, 215)]
  plan = revised(bookings, :arrival(4), 10, now: 100)
  expect plan[1] == crew_at(3, 3, 135, 210) and plan[2] == bookings[2]
  expect revised(bookings, :arrival(4), 10, now: 126) fails Stranded { position: 0 }
}

test "a crew that overruns keeps a train in the last siding that can take it" {
  plan = revised([crew_at(3, 3, 0, 85), non_stop_at(:loaded, 0)], :finish, 60, now: 40)
  expect leg_times(plan[1]) == [(0, 30), (30, 60), (112, 150), (150, 180)]
}

test "a train that should have left can be reported as still at the mine" {
  plan = revised(crossing(), :departure(0), 200, now: 70)
  expect plan[0].period().from == 200 and plan[1] == crossing()[1]
}

test "a train doesn't wait for one that no longer comes" {
  plan = revised(crossing(), :departure(0), 200, now: 20)
  expect leg_times(plan[1]) == [(15, 35), (35, 55), (55, 75), (75, 95)]
}

test "when one train drops a wait, another that was waiting for it goes on sooner" {
  empty = train_at(:empty, 1_500, [(65, 85), (95, 115), (115, 135), (135, 155)])
  second = train_at(:loaded, 2_000, [(35, 65), (65, 95), (120, 158), (158, 188)])
  plan = revised([non_stop_at(:loaded, 0), empty, second], :departure(0), 300, now: 70)
  expect leg_times(plan[1]) == [(65, 85), (85, 105), (105, 125), (125, 145)]
  expect leg_times(plan[2]) == [(35, 65), (65, 95), (110, 148), (148, 178)]
}

test "a late train that fits the plan doesn't wait for one that has dropped its own wait" {
  loaded = train_at(:loaded, 2_000, [(0, 30), (30, 60), (90, 128), (128, 158)])
  empty = train_at(:empty, 1_500, [(30, 50), (65, 85), (85, 105), (105, 125)])
  plan = revised([loaded, empty], :arrival(1), 1, now: 31)
  expect leg_times(plan[1]) == [(30, 50), (50, 70), (70, 90), (90, 110)]
  expect leg_times(plan[0]) == [(0, 31), (31, 61), (75, 113), (113, 143)]
}

test "a report doesn't spread through the waits that canceled trains have left" {
  var bookings: List<Booking> = [crew_at(0, 0, 0, 20)]
  for from in [10, 80, 150] {
    legs = [(0, 20), (20, 40), (50, 70), (70, 90)].map(((a, b)) => (from + a, from + b))
    bookings.push(train_at(:empty, 2_000, legs))
  }

  plan = revised(bookings, :finish, 1, now: 0)
  expect plan[1] == non_stop_at(:empty, 10) and plan[2..] == bookings[2..]
}

test "a report doesn't spread because its train gets a better path at a further turn" {
  loaded = train_at(:loaded, 2_000, [(0, 30), (30, 60), (90, 128), (128, 158)])
  empty = train_at(:empty, 1_500, [(30, 50), (65, 85), (85, 105), (200, 220)])
  later = train_at(:empty, 2_000, [(210, 230), (230, 250), (260, 280), (280, 300)])
  plan = revised([loaded, empty, later], :arrival(1), 1, now: 31)
  expect plan[0].period().to == 143 and plan[1].period().to == 110
  expect plan[2] == later
}

test "a wait is looked at if its train is out within the margin of a late booking's old times" {
  from = each(24, 25)
  legs = [(0, 20), (20, 40), (50, 70), (70, 90)].map(((a, b)) => (from + a, from + b))
  waiting = train_at(:empty, 2_000, legs)
  plan = revised([crew_at(0, 0, 0, 20), waiting], :finish, 1, now: 0)
  expect plan[1] == if from == 24 { non_stop_at(:empty, 24) } else { waiting }
}

test "a train runs past a siding that's still taken, though it was to wait there" {
  waiting = train_at(:empty, 2_000, [(0, 20), (20, 40), (45, 65), (65, 85)])
  follower = train_at(:empty, 2_000, [(25, 45), (45, 65), (70, 90), (90, 110)])
  plan = revised([waiting, follower], :departure(2), 25, now: 46)
  expect leg_times(plan[0]) == [(0, 20), (20, 40), (90, 110), (110, 130)]
  expect leg_times(plan[1]) == [(25, 45), (45, 65), (65, 85), (85, 105)]
}

test "one delay is remembered when another is reported" {
  first = revised(crossing().reversed(), :departure(2), 100, now: 20)
  second = revised(first.reversed(), :arrival(1), 60, now: 20)
  expect leg_times(second[1])[2] == (165, 185)
}

test "a delay carries on down a chain, until a turnaround has the time to spare" {
  chain = [(Load.empty, 0), (:loaded, 110), (:empty, 265), (:loaded, 380)].map(
    ((load, from)) => non_stop_at(load, from)
  )
  plan = revised_chain(chain, :arrival(0), 10, now: 0)
  expect plan.map(booking => booking.period().from) == [0, 120, 270, 380]
}

test "a follower can be put back until the minute that it starts" {
  chain = [non_stop_at(:loaded, 0), non_stop_at(:empty, 150)]
  expect revised_chain(chain, :arrival(4), 1, now: 150)[1].period().from == 151
  expect revised_chain(chain, :arrival(4), 1, now: 151) fails CutShort { positions: [0, 1] }
}

test "a follower doesn't start earlier because its leader now arrives sooner" {
  waiting = train_at(:loaded, 2_000, [(0, 30), (30, 60), (90, 128), (128, 158)])
  chain = [waiting, non_stop_at(:empty, 188)]
  plan = revised_chain(chain, :departure(0), 1, now: 0)
  expect plan[0].period().to == 121 and plan[1] == chain[1]
}

fn random_event(edit rng: random.Rng, railway: Line, booking: Booking) -> Event {
  place = rng.below(railway.sections.size + 1)
  events = if booking is :crew(_) {
    [Event.start, Event.finish]
  } else {
    [Event.departure(place), Event.arrival(place)]
  }

  events[rng.below(2)]
}

fn past_of(booking: Booking, now: Minute) -> List<(model.Place, Int)> {
  model.whereabouts(booking).filter(((_, minute)) => minute < now)
}

test "after any delays the plan is safe, its past is unchanged and nothing starts earlier" (
  seed: u64,
) {
  try_random_delays(seed)
}

// Each seed fails if `possible_timings` drops redundant timings before it knows which are clear.
test "a train that has restarted from a siding can still be given its own path" {
  try_random_delays(each(66, 3435309389309024075))
}

fn try_random_delays(seed: u64) {
  var rng = random.new(seed), now = 0
  railway = model.random_line(edit rng)
  var plan = random_plan(edit rng, railway)
  for _ in 0..12 {
    now += rng.below(20)
    var drafts = plan.map(delays.on_time)
    expect without_held_plan(railway, drafts, now) == plan

    for _ in 0..1 + rng.below(3) {
      at = rng.below(plan.size)
      event = random_event(edit rng, railway, plan[at])
      drafts[at] = delays.apply(railway, plan[at], event, 1 + rng.below(30), now) catch _ {
        continue
      }
    }

    plan = without_held_plan(railway, drafts, now) catch Stranded(stranded) {
      expect has_begun(drafts[stranded.position], now)
      continue
    }

    model.expect_safe(railway, plan)
    for at, draft in drafts {
      expect safety.is_safe_among(railway, plan, at)
      expect past_of(plan[at], now) == past_of(draft.booking, now)
      expect plan[at].period().from >= draft.booking.period().from
    }
  }
}

data Trial {
  railway: Line,
  before: List<Booking>,
  drafts: List<Draft>,
  now: Minute,
  outcome: Outcome,
}

// Reports about one plan as time goes by, and what comes of each.
fn random_trials(seed: u64, has_links: Bool = false) -> List<Trial> {
  var rng = random.new(seed), now = 0, trials = List<Trial>()
  railway = model.random_line(edit rng)
  var plan = random_plan(edit rng, railway)
  leaders: List<Leader?> = if has_links { draws.random_leaders(edit rng, plan) } else { [] }
  for _ in 0..8 {
    now += rng.below(30)
    var drafts = random_drafts(edit rng, railway, plan, now)
    for at, leader in leaders { drafts[at].leader = leader }
    outcome = Outcome.revised(without_held_plan(railway, drafts, now)) catch refusal {
      match refusal {
        Stranded(stranded) => Outcome.stranded(stranded.position)
        CutShort(cut_short) => Outcome.cut_short(cut_short.positions)
      }
    }

    trials.push(Trial { railway, before: plan, drafts, now, outcome })
    if outcome is :revised(bookings) { plan = bookings }
  }

  trials
}

test "a whole revision comes out as the model's does" (seed: u64) { compare_with_model(seed) }

test "a revision of trains that follow each other comes out as the model's does" (seed: u64) {
  compare_with_model(seed, has_links: true)
}

test "a report that needs a hurried train is accepted" {
  seed: u64 = each(3456, 7026, 12310, 13214)
  expect_no_needless_refusal(seed)
  expect random_trials(seed).any(trial => {
    trial.outcome is :revised(_)
      and revision_model.needs_hurrying(trial.railway, trial.drafts, trial.now)
  })
}

fn expect_no_needless_refusal(seed: u64) {
  compare_with_model(seed)
  for trial in random_trials(seed) {
    expect (trial.outcome is :revised(_)) == trial.has_safe_plan()
  }
}

test "inputs that once failed still pass, though they now draw other situations" {
  try_random_delays(9683996006963790828)
  expect_no_needless_refusal(12182)
}

fn compare_with_model(seed: u64, has_links: Bool = false) {
  for Trial { railway, drafts, now, outcome, .. } in random_trials(seed, has_links) {
    expect outcome == revision_model.outcome_of(railway, drafts, now)
  }
}

// This judges the finished plan alone, and checks that the trials do put followers back.
test "no revision cuts a turnaround short, or changes a follower's past to keep one" {
  set_time_limit(120s)
  var put_back = 0, refused = 0
  for seed in 0..500 {
    for Trial { railway, drafts, now, outcome, .. } in random_trials(u64(seed), has_links: true) {
      if outcome is :cut_short(_) { refused += 1 }
      :revised(plan) = outcome else continue
      expect model.short_turnarounds(drafts, plan).is_empty()
      model.expect_safe(railway, plan)
      for at, Draft { booking, .. } in drafts {
        expect past_of(plan[at], now) == past_of(booking, now)
        expect plan[at].period().from >= booking.period().from
      }

      put_back += model.short_turnarounds(drafts, drafts.map(draft => draft.booking)).size
    }
  }

  expect put_back >= 500 and refused >= 10
}

test "a follower is put back only for its turnaround, or for track that another has" (seed: u64) {
  for Trial { railway, drafts, outcome, .. } in random_trials(seed, has_links: true) {
    :revised(plan) = outcome else continue
    for at, Draft { booking, is_late, leader, .. } in drafts {
      if leader is none or is_late or plan[at] == booking or is_better(plan[at], booking) {
        continue
      }

      var unmoved = copy plan
      unmoved[at] = booking
      expect not model.are_apart(railway, unmoved)
        or not model.short_turnarounds(drafts, unmoved).is_empty()
    }
  }
}

// These two judge the finished plan alone, in case the model shares a mistake with the code.
test "a booking loses its times only to one that has the right of way" (seed: u64) {
  for Trial { railway, drafts, now, outcome, .. } in random_trials(seed) {
    :revised(plan) = outcome else continue
    for at, draft in drafts {
      if draft.is_late or plan[at] == draft.booking or is_better(plan[at], draft.booking) {
        continue
      }

      expect any other in 0..plan.size {
        other != at
          and may_go_first(drafts[other], draft, now)
          and not model.is_clear(model.barred(railway, [plan[other]]), draft.booking)
      }
    }
  }
}

test "a revision leaves no train with a wait that it has made needless" (seed: u64) {
  for has_links in [false, true] { expect_no_needless_wait(seed, has_links) }
}

// Each seed fails if waits are dropped only in the first round.
test "a wait is dropped even if it's another dropped wait that made it needless" {
  expect_no_needless_wait(each(294, 664, 765, 970, 1179))
}

// This leaves out a train with a new path, and one that a canceled or moved booking had already
// left with a needless wait, as NOTES.md does.
fn expect_no_needless_wait(seed: u64, has_links: Bool = false) {
  for Trial { railway, before, now, outcome, .. } in random_trials(seed, has_links) {
    :revised(plan) = outcome else continue
    for at, booking in plan {
      if booking != before[at] { continue }
      expect not could_do_better(railway, plan, at, now)
        or could_do_better(railway, before, at, now)
    }
  }
}

test "after a report that fits, no late train has a better path through free track" (seed: u64) {
  for has_links in [false, true] { expect_best_late_paths(seed, has_links) }
}

fn expect_best_late_paths(seed: u64, has_links: Bool) {
  for Trial { railway, drafts, now, outcome, .. } in random_trials(seed, has_links) {
    if not revision_model.fits(railway, drafts) { continue }
    :revised(plan) = outcome else panic("a report that fits was refused")
    for at, Draft { booking, is_late, .. } in drafts {
      if not is_late { continue }
      var others = copy plan
      (:train(way_on), :train(train)) = (booking, others.remove(at)) else continue
      taken = model.barred(railway, others)
      expect model.best_journey(railway, taken, way_on, now, way_on.arrival())
        == model.journey_of(train)
    }
  }
}

fn could_do_better(railway: Line, take plan: List<Booking>, at: Int, now: Minute) -> Bool {
  :train(train) = plan.remove(at) else return false
  was = model.journey_of(train)
  if was.stops == 0 { return false }
  best = model.best_journey(railway, model.barred(railway, plan), train, now, was.arrival)
    else panic("its own path is clear")
  best.is_better_than(was)
}

fn is_better(a: Booking, b: Booking) -> Bool {
  a is :train(first)
    and b is :train(second)
    and model.journey_of(first).is_better_than(model.journey_of(second))
}

// A train on the line may go out of turn so as not to be stranded, but nothing moves a crew at
// work.
fn may_go_first(first: Draft, second: Draft, now: Minute) -> Bool {
  if revision_model.has_started(second, now) {
    return revision_model.has_started(first, now) and second.booking is :train(_)
  }

  revision_model.has_started(first, now)
    or revision_model.precedence(first) <= revision_model.precedence(second)
}

// A booking that hasn't started can wait until the line is empty, so only the others matter.
fn Trial.has_safe_plan(self) -> Bool {
  started = @drafts.filter(draft => revision_model.has_started(draft, @now))
  plan = exhaustive.safe_plan(@railway, started, @now) else return false
  model.expect_safe(@railway, plan)
  for at, Draft { booking, .. } in started {
    expect safety.suits_line(@railway, plan[at])
    expect past_of(plan[at], @now) == past_of(booking, @now)
  }

  true
}

test "the exhaustive search finds a plan for each report that's accepted" (seed: u64) {
  for trial in random_trials(seed) {
    if trial.outcome is :revised(_) { expect trial.has_safe_plan() }
  }
}

test "a report that has a safe plan is seldom refused, and never for one train on the line" {
  set_time_limit(120s)
  var refusals = 0, needless = 0
  for seed in 0..2_000 {
    for trial in random_trials(u64(seed)) {
      if trial.outcome is :revised(_) { continue }
      refusals += 1
      is_needless = trial.has_safe_plan()
      if is_needless { needless += 1 }
      on_line = trial.drafts.filter(draft => revision_model.is_on_line(draft, trial.now))
      expect not is_needless or on_line.count(draft => draft.booking is :train(_)) > 1
    }
  }

  expect refusals >= 600 and needless <= refusals / 200
}
