// Revises the plan after delays. If they fit it, the late bookings only take track that's free.
// Otherwise bookings are placed one at a time, in order of priority. Each keeps its times if
// they're still free, and otherwise gets the earliest that are. A follower is placed after its
// leader, and waits for the turnaround.
import ./booking { Booking }
import ./delays { Draft }
import ./line { Line }
import ./minutes { end_of_time, Minute, Span }
import ./occupancy { Occupancy }
import ./safety
import ./search
import ./train_search

part proofs/replan

// No safe way was found for the booking at this position, which is already on the line.
pub data Stranded { position: Int }

// The followers that have started before their turnarounds would end, and their leaders.
pub data CutShort { positions: List<Int> }

// How many orders of the trains on the line are tried before giving up.
const max_attempts = 200

// Whether each booking fits the line, and those that aren't late are clear of each other.
pub spec fn are_sound(line: Line, drafts: [Draft]) -> Bool {
  (every draft in drafts { safety.fits_line(line, draft.booking) }) and every i, a in drafts {
    every j, b in drafts {
      i == j or a.is_late or b.is_late or safety.never_close(line, a.booking, b.booking)
    }
  }
}

// Whether the plan is safe and keeps every turnaround, with each late booking on its way on, and
// every other as it stands.
pub spec fn fit_together(line: Line, drafts: [Draft]) -> Bool {
  are_sound(line, drafts)
    and (every draft in drafts { has_its_turnaround(drafts, draft) })
    and every i, a in drafts {
      every j, b in drafts { i == j or safety.never_close(line, a.booking, b.booking) }
    }
}

spec fn has_its_turnaround(drafts: [Draft], draft: Draft) -> Bool {
  leader = draft.leader else return true
  drafts.get(leader.position) is some(ahead)
    and ahead.booking.period().to + leader.turnaround_minutes <= draft.booking.period().from
}

pub spec fn share_a_cutoff(drafts: [Draft]) -> Bool {
  every a in drafts {
    every b in drafts { a.cutoff == b.cutoff }
  }
}

// Whether each follower among these bookings leaves no sooner than its turnaround ends.
pub spec fn keep_turnarounds(drafts: [Draft], bookings: [Booking]) -> Bool {
  bookings.size == drafts.size and every at, draft in drafts {
    if draft.leader is some(leader) {
      bookings.get(leader.position) is some(ahead)
        and ahead.period().to + leader.turnaround_minutes <= bookings[at].period().from
    }
  }
}

// Returns a booking for each draft. The caller compares that with the held plan, if there is one.
pub fn without_held_plan(line: Line, drafts: [Draft]) -> List<Booking> {
  claim if succeeds {
    result.size == drafts.size
      and every at, draft in drafts { safety.keeps_its_terms(draft.booking, result[at]) }
  }

  claim if succeeds and are_sound(line, drafts) { safety.is_safe(line, result) }
  claim if succeeds and are_sound(line, drafts) {
    every at, draft in drafts {
      safety.may_become(line, draft.booking, draft.cutoff, result[at])
    }
  }

  claim if succeeds and are_sound(line, drafts) and share_a_cutoff(drafts) {
    keep_turnarounds(drafts, result)
  }

  // A report that fits is accepted, and costs nobody any more time.
  claim if fit_together(line, drafts) {
    succeeds and every at, draft in drafts { result[at].period().to <= draft.booking.period().to }
  }

  refuse_if_cut_short(drafts)
  order = List.filled_by(drafts.size, at => at).sorted_by(at => priority(drafts[at].booking))
  plan = if does_report_fit(line, drafts) {
    place_in_free_track(line, drafts, order)
  } else {
    place_by_priority(line, drafts, order)
  }

  revised = List.filled_by(drafts.size, at => plan.booking_at(drafts, at))
  proof {
    if are_sound(line, drafts) { a_complete_plan_is_safe(line, drafts, plan, revised) }
  }

  revised
}

// A follower that has started can't be put back. Nor can its leader make up the time, since only
// what's still to come is replanned.
fn refuse_if_cut_short(drafts: [Draft]) {
  claim succeeds == spare_those_begun(drafts)

  var positions = List<Int>()
  for at, draft in drafts {
    if draft.leader is some(leader) and has_begun(draft) and leaves_too_soon(drafts, draft) {
      positions.push_unique(leader.position)
      positions.push_unique(at)
    }
  }

  if not positions.is_empty() { fail CutShort { positions } }
}

fn leaves_too_soon(drafts: [Draft], draft: Draft) -> Bool {
  claim result == not has_its_turnaround(drafts, draft)

  leader = draft.leader else return false
  arrival = drafts[leader.position].booking.period().to
  draft.booking.period().from < arrival + leader.turnaround_minutes
}

pub fn does_report_fit(line: Line, drafts: [Draft]) -> Bool {
  claim if are_sound(line, drafts) { result == fit_together(line, drafts) }

  bookings = drafts.map(draft => draft.booking)
  prove every booking in bookings {
    if safety.fits_line(line, booking) { safety.keeps_to_period(booking) }
  } by {
    if safety.fits_line(line, booking) { safety.a_suitable_booking_does_no_harm(line, booking) }
  }

  every at, draft in drafts {
    not leaves_too_soon(drafts, draft)
      and (not draft.is_late or safety.is_safe_among(line, bookings, at))
  }
}

// Every booking has its track from the start, so a late one can do no worse than its way on.
fn place_in_free_track(line: Line, drafts: [Draft], order: [Int]) -> Plan {
  claim result.keeps_terms(drafts) and result.puts_nothing_back(drafts)
  claim if fit_together(line, drafts) { result.is_complete(line, drafts) }

  var plan = Plan {
    occupancy: Occupancy.of(line, drafts.map(draft => draft.booking)),
    placed: proof_only(List.filled_by(drafts.size, at => at)),
  }

  late =
    order.filter(at => drafts[at].is_late and drafts[at].cutoff < drafts[at].booking.period().to)
  for position in late {
    invariant if fit_together(line, drafts) { plan.is_complete(line, drafts) }

    _ = plan.take_best_path(line, drafts, position)
  }

  plan.drop_needless_waits(line, drafts, order, further_turns: late)
  plan
}

// Returns whether it took a path. After its first, it takes only a better one, so the turns end.
fn Plan.take_best_path(edit self, line: Line, drafts: [Draft], position: Int) -> Bool {
  claim if (old self).keeps_terms(drafts) { @keeps_terms(drafts) }
  claim if (old self).puts_nothing_back(drafts) { @puts_nothing_back(drafts) }
  claim if (old self).is_complete(line, drafts) { @is_complete(line, drafts) }

  Draft { booking, cutoff, .. } = drafts[position]
  current = @booking_at(drafts, position)
  @occupancy.release(current)
  spec rest = @occupancy
  best = search.earliest(line, @occupancy, booking, cutoff, current.period().to)
    else panic("the booking's own path is still free")
  is_taken = not @moved.has(position) or cost(best) < cost(current)
  if is_taken { @moved[position] = best }

  @occupancy.reserve(@booking_at(drafts, position))
  prove if (old self).is_complete(line, drafts) { @is_consistent(line, drafts) } by {
    resettling_is_safe(line, drafts, old self, position, rest, self)
  }

  is_taken
}

// The best path arrives first, then has the fewest stops, and then departs last.
fn cost(booking: Booking) -> (Minute, Int, Int) {
  stops = if booking is :train(train) { train.stop_count() } else { 0 }
  (booking.period().to, stops, -booking.period().from)
}

fn place_by_priority(line: Line, drafts: [Draft], order: [Int]) -> Plan {
  proved require every at in 0..drafts.size { order.has(at) }
  claim if succeeds { result.keeps_terms(drafts) }
  claim if succeeds and are_sound(line, drafts) { result.is_complete(line, drafts) }
  claim if succeeds and can_keep_turnarounds(line, drafts) { result.keeps_turnarounds(drafts) }

  var plan = clear_the_line(line, drafts, order.filter(at => is_on_line(drafts[at])))

  prove every draft in drafts {
    if are_sound(line, drafts) { draft.booking.period().from <= draft.booking.period().to }
  } by {
    if are_sound(line, drafts) { safety.a_suitable_booking_does_no_harm(line, draft.booking) }
  }

  // These can wait where they are for as long as it takes.
  not_begun = leaders_first(drafts, order.filter(at => not has_begun(drafts[at])))
  for turn, position in not_begun {
    invariant if are_sound(line, drafts) { plan.is_consistent(line, drafts) }
    invariant every at, draft in drafts {
      if is_on_line(draft) { plan.placed.has(at) }
    }

    invariant every earlier in 0..turn { plan.placed.has(not_begun[earlier]) }
    invariant if can_keep_turnarounds(line, drafts) {
      every at, draft in drafts {
        if has_begun(draft) { plan.keeps_turnaround(drafts, at) }
      }
    }

    invariant if can_keep_turnarounds(line, drafts) {
      every earlier in 0..turn { plan.keeps_turnaround(drafts, not_begun[earlier]) }
    }

    plan.place(line, drafts, position)
  }

  prove every at, draft in drafts { has_begun(draft) or not_begun.has(at) }
  plan.drop_needless_waits(line, drafts, order, further_turns: [])
  plan
}

// A leader that hasn't begun, and whose turn hasn't come, takes it just before its follower.
fn leaders_first(drafts: [Draft], order: [Int]) -> List<Int> {
  claim has_leaders_first(drafts, result)
  claim every at in order {
    drafts.get(at) is some(draft) and (has_begun(draft) or result.has(at))
  }

  var turns = List<Int>(), waiting = order.reversed(), has_had_turn = drafts.map(has_begun)
  while waiting.last() is some(at) {
    invariant has_leaders_first(drafts, turns) and has_had_turn.size == drafts.size
    invariant every other, draft in drafts {
      has_had_turn[other] == (has_begun(draft) or turns.has(other))
    }

    invariant every other in order { waiting.has(other) or has_had_turn.get(other) == true }

    if has_had_turn[at] {
      _ = waiting.pop()
    } else if drafts[at].leader is some(leader) and not has_had_turn[leader.position] {
      waiting.push(leader.position)
    } else {
      turns.push(at)
      has_had_turn[at] = true
    }
  }

  turns
}

// Crews go first, since a long period is the hardest to fit in again. Loaded trains are next, since
// they lose most by stopping.
fn priority(booking: Booking) -> (Int, Minute) {
  rank = match booking {
    :crew(_) => 0
    :train(train) => if train.load is :loaded { 1 } else { 2 }
  }

  (rank, booking.period().from)
}

pub fn has_begun(draft: Draft) -> Bool { draft.booking.period().from < draft.cutoff }

fn is_on_line(draft: Draft) -> Bool {
  has_begun(draft) and draft.cutoff < draft.booking.period().to
}

// The occupancy has all of each booking that's been placed, and what the others have begun.
type Plan {
  occupancy: Occupancy,
  moved: Map<Int, Booking> = Map(),
  placed: ProofOnly<List<Int>> = proof_only([]),
}

spec fn Plan.keeps_terms(self, drafts: [Draft]) -> Bool {
  every at, draft in drafts {
    if @moved.get(at) is some(booking) { safety.keeps_its_terms(draft.booking, booking) }
  }
}

spec fn Plan.puts_nothing_back(self, drafts: [Draft]) -> Bool {
  every at, draft in drafts {
    @current(drafts, at).period().to <= draft.booking.period().to
  }
}

fn Plan.new(line: Line, drafts: [Draft]) -> Plan {
  claim if succeeds { result.moved.is_empty() }
  claim if succeeds and are_sound(line, drafts) { result.is_consistent(line, drafts) } by {
    a_new_plan_is_consistent(line, drafts, result)
  }

  var occupancy = Occupancy(line)
  for position, draft in drafts {
    invariant if are_sound(line, drafts) { has_commitments(occupancy, line, drafts, position, 0) }

    if not draft.is_late { occupancy.reserve(draft.booking, draft.cutoff) }
  }

  for position, draft in drafts {
    invariant if are_sound(line, drafts) {
      has_commitments(occupancy, line, drafts, drafts.size, position)
    }

    if not draft.is_late { continue }
    if not occupancy.has_room_for(draft.booking, draft.cutoff) { fail Stranded { position } }
    occupancy.reserve(draft.booking, draft.cutoff)
  }

  Plan { occupancy }
}

// An order for the bookings that are on the line. If the first is hurried, it gives up its own path
// for a better one, even though its own is free.
data Attempt { order: List<Int>, hurries_first: Bool = false }

// Places the bookings that are on the line. One of them can take the only siding that another could
// reach, so whichever is stranded goes first in the next attempt. If no order works, that train may
// be keeping a wait in a siding which another can't leave in time, so it's then hurried.
fn clear_the_line(line: Line, drafts: [Draft], take order: List<Int>) -> Plan {
  claim if succeeds { result.keeps_terms(drafts) }
  claim if succeeds and are_sound(line, drafts) { result.is_consistent(line, drafts) }
  claim if succeeds {
    every position in old order { result.placed.has(position) }
  }

  claim if succeeds {
    every position: Int {
      if result.moved.has(position) { (old order).has(position) }
    }
  }

  begun = Plan(line, drafts)
  var attempt = Attempt { order }, tried = Set<Attempt>()
  var refusal: Stranded? = none  // It names a booking that's stranded when no train is hurried.
  loop {
    invariant every position in old order { attempt.order.has(position) }
    invariant every position in attempt.order { (old order).has(position) }

    return place_all(line, drafts, copy begun, attempt) catch stranded {
      tried.add(attempt)
      attempt.order.retain(position => position != stranded.position)
      attempt.order.insert(0, stranded.position)
      if not attempt.hurries_first { refusal = stranded }
      if tried.has(attempt) { attempt.hurries_first = true }
      if tried.has(attempt) or tried.size == max_attempts { fail refusal else stranded }
      continue
    }
  }
}

fn place_all(line: Line, drafts: [Draft], take plan: Plan, attempt: Attempt) -> Plan {
  claim if succeeds and (old plan).keeps_terms(drafts) { result.keeps_terms(drafts) }
  claim if succeeds and (old plan).is_consistent(line, drafts) {
    result.is_consistent(line, drafts)
  }

  claim if succeeds {
    every position in attempt.order { result.placed.has(position) }
  }

  // It moves only these bookings, and blames one of them if it fails.
  claim if succeeds {
    every position: Int {
      if result.moved.has(position) {
        (old plan).moved.has(position) or attempt.order.has(position)
      }
    }
  }

  claim if fails Stranded(stranded) { attempt.order.has(stranded.position) }

  for turn, position in attempt.order {
    plan.place(line, drafts, position, is_hurried: attempt.hurries_first and turn == 0)
  }

  plan
}

fn Plan.place(edit self, line: Line, drafts: [Draft], position: Int, is_hurried: Bool = false) {
  claim if (old self).keeps_terms(drafts) { @keeps_terms(drafts) }
  claim if succeeds and (old self).is_consistent(line, drafts) { @is_consistent(line, drafts) }
  claim if succeeds {
    @placed == old @placed + [position]
  } else {
    fails Stranded(stranded) and stranded.position == position
  }

  claim every other: Int {
    other == position or @moved.get(other) == (old @moved).get(other)
  }

  claim if succeeds and (old self).is_consistent(line, drafts) and not has_begun(drafts[position]) {
    if drafts[position].leader is some(leader) and 0 <= leader.position < drafts.size {
      leader.position == position or @keeps_turnaround(drafts, position)
    }
  }

  Draft { booking, cutoff, is_late, .. } = drafts[position]
  @occupancy.release(booking, cutoff)
  spec rest = @occupancy
  put_back = @after_turnaround(drafts, position)
  if is_late or put_back is not none or not @occupancy.has_room_for(booking) {
    @moved[position] = search.earliest(line, @occupancy, put_back else booking, cutoff, end_of_time)
      else fail Stranded { position }
    proof {
      if put_back is some(later) and safety.fits_line(line, booking) {
        waiting_to_start_is_allowed(line, booking, later, cutoff, @current(drafts, position))
      }
    }
  } else if is_hurried and better_path(line, @occupancy, booking, cutoff) is some(better) {
    @moved[position] = better
  }

  @occupancy.reserve(@booking_at(drafts, position))
  @placed = proof_only(@placed + [position])
  prove if (old self).is_consistent(line, drafts) { @is_consistent(line, drafts) } by {
    resettling_is_safe(line, drafts, old self, position, rest, self)
  }
}

// If this is a follower that would leave before its turnaround ends, the same run from that time.
fn Plan.after_turnaround(self, drafts: [Draft], position: Int) -> Booking? {
  leader = try drafts[position].leader
  if has_begun(drafts[position]) { return none }
  :train(train) = drafts[position].booking else panic("only a train follows another")
  ready = @booking_at(drafts, leader.position).period().to + leader.turnaround_minutes
  if train.departure() < ready { :train(train.later_by(ready - train.departure())) } else { none }
}

// A train that kept its path may be waiting for a booking that no longer comes at that time, and
// another may be waiting for that train. Each is moved once at most, so this comes to an end. But
// whenever no wait is left to drop, those with further turns try again for a better path.
fn Plan.drop_needless_waits(
  edit self,
  line: Line,
  drafts: [Draft],
  order: [Int],
  further_turns: [Int],
) {
  claim if (old self).keeps_terms(drafts) { @keeps_terms(drafts) }
  claim if (old self).puts_nothing_back(drafts) { @puts_nothing_back(drafts) }
  claim if (old self).is_complete(line, drafts) { @is_complete(line, drafts) }
  claim if (old self).is_complete(line, drafts) and (old self).keeps_turnarounds(drafts) {
    further_turns.size > 0 or @keeps_turnarounds(drafts)
  }

  var old_times = @moved.keys().map(at => drafts[at].planned), freed = List<Booking>()
  while not old_times.is_empty() {
    earlier = freed.size
    for position in order {
      if may_be_waiting_for(line, drafts[position], old_times)
          and @drop_wait(line, drafts, position, freed, is_first_round: earlier == 0) {
        freed.push(drafts[position].booking)
      }
    }

    if freed.size == earlier {
      for position in further_turns {
        path = @booking_at(drafts, position)
        if @take_best_path(line, drafts, position) { freed.push(path) }
      }
    }

    old_times = freed[earlier..].map(path => path.period())
  }
}

// Returns whether the train was moved. After the first round, its new path has to use track that a
// dropped wait has freed. Otherwise one report could spread through the whole plan, by the waits
// that canceled bookings have left.
fn Plan.drop_wait(
  edit self,
  line: Line,
  drafts: [Draft],
  position: Int,
  freed: [Booking],
  is_first_round: Bool,
) -> Bool {
  claim if (old self).keeps_terms(drafts) { @keeps_terms(drafts) }
  claim if (old self).puts_nothing_back(drafts) { @puts_nothing_back(drafts) }
  claim if (old self).is_complete(line, drafts) { @is_complete(line, drafts) }
  claim if (old self).is_complete(line, drafts) and (old self).keeps_turnarounds(drafts) {
    @keeps_turnarounds(drafts)
  }

  if @moved.has(position) { return false }
  Draft { booking, cutoff, .. } = drafts[position]
  @occupancy.release(booking)
  spec rest = @occupancy
  if better_path(line, @occupancy, booking, cutoff) is some(better)
      and (is_first_round or freed.any(path => not safety.keep_apart(line, better, path))) {
    @moved[position] = better
  }

  @occupancy.reserve(@booking_at(drafts, position))
  prove if (old self).is_complete(line, drafts) { @is_consistent(line, drafts) } by {
    resettling_is_safe(line, drafts, old self, position, rest, self)
  }

  @moved.has(position)
}

// Whether this is a train that stops, hasn't arrived, and is out near the old times of another.
fn may_be_waiting_for(line: Line, draft: Draft, old_times: [Span]) -> Bool {
  Draft { booking, planned, cutoff, .. } = draft
  booking is :train(train)
    and cutoff < planned.to
    and old_times.any(times => not times.is_apart_from(planned, line.margin_minutes))
    and train.stop_count() > 0
}

// For a train whose own path is free, one that arrives sooner, or as soon with fewer stops.
fn better_path(line: Line, occupancy: Occupancy, booking: Booking, cutoff: Minute) -> Booking? {
  claim if result is some(better) {
    safety.keeps_its_terms(booking, better) and better.period().to <= booking.period().to
  }

  claim if result is some(better) and safety.fits_line(line, booking) {
    safety.may_become(line, booking, cutoff, better) and occupancy.is_clear_of(better, none)
  }

  :train(train) = booking else return none
  best = train_search.best_path(line, occupancy, train, cutoff, train.arrival())
    else panic("the train's own path is still free")
  proof {
    if safety.fits_line(line, booking) {
      train_search.a_path_is_a_safe_move(line, occupancy, train, cutoff, best)
    }
  }

  if (best.arrival(), best.stop_count()) < (train.arrival(), train.stop_count()) {
    :train(best)
  } else {
    none
  }
}

fn Plan.booking_at(self, drafts: [Draft], position: Int) -> Booking {
  @moved.get(position) else drafts[position].booking
}
