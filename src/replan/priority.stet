// Revising by priority. Bookings are placed one at a time, and each keeps its times if they're
// still free, and otherwise gets the earliest that are. A follower is placed after its leader, and
// waits for the turnaround.
part of replan

// No safe way was found for the booking at this position, which is already on the line.
pub data Stranded { position: Int }

// How many orders of the trains on the line are tried before giving up.
const max_attempts = 200

fn place_by_priority(line: Line, drafts: [Draft], order: [Int], now: Minute) -> Plan {
  proved require every at in 0..drafts.size { order.has(at) }
  claim if succeeds { result.now == now and result.keeps_terms(drafts) }
  claim if succeeds and are_sound(line, drafts) { result.is_complete(line, drafts) }
  claim if succeeds and can_keep_turnarounds(line, drafts, now) { result.keeps_turnarounds(drafts) }

  var plan = clear_the_line(line, drafts, order.filter(at => is_on_line(drafts[at], now)), now)

  prove every draft in drafts {
    if are_sound(line, drafts) { draft.booking.period().from <= draft.booking.period().to }
  } by {
    if are_sound(line, drafts) { safety.a_suitable_booking_does_no_harm(line, draft.booking) }
  }

  // These can wait where they are for as long as it takes.
  not_begun = leaders_first(drafts, order.filter(at => not has_begun(drafts[at], now)), now)
  for turn, position in not_begun {
    invariant if are_sound(line, drafts) { plan.is_consistent(line, drafts) }
    invariant every at, draft in drafts {
      if is_on_line(draft, now) { plan.placed.has(at) }
    }

    invariant every earlier in 0..turn { plan.placed.has(not_begun[earlier]) }
    invariant if can_keep_turnarounds(line, drafts, now) {
      every at, draft in drafts {
        if has_begun(draft, now) { plan.keeps_turnaround(drafts, at) }
      }
    }

    invariant if can_keep_turnarounds(line, drafts, now) {
      every earlier in 0..turn { plan.keeps_turnaround(drafts, not_begun[earlier]) }
    }

    plan.place(line, drafts, position)
  }

  prove every at, draft in drafts { has_begun(draft, now) or not_begun.has(at) }
  var vacated = plan.vacated(drafts)
  plan.drop_needless_waits(line, drafts, order, edit vacated)
  plan
}

fn is_on_line(draft: Draft, now: Minute) -> Bool {
  has_begun(draft, now) and now < draft.booking.period().to
}

// A leader that hasn't begun, and whose turn hasn't come, takes it just before its follower.
fn leaders_first(drafts: [Draft], order: [Int], now: Minute) -> List<Int> {
  claim has_leaders_first(drafts, result, now)
  claim every at in order {
    drafts.get(at) is some(draft) and (has_begun(draft, now) or result.has(at))
  }

  var turns = List<Int>()
  var waiting = order.reversed()
  var has_had_turn = drafts.map(draft => has_begun(draft, now))
  while waiting.last() is some(at) {
    invariant has_leaders_first(drafts, turns, now) and has_had_turn.size == drafts.size
    invariant every other, draft in drafts {
      has_had_turn[other] == (has_begun(draft, now) or turns.has(other))
    }

    invariant every other in order { waiting.has(other) or has_had_turn.get(other) == true }

    if has_had_turn[at] {
      _ = waiting.pop()
    } else if drafts[at].leader is some(leader) and not has_had_turn[leader.position] {
      waiting.push(leader.position)
    } else {
      turns.push(at)
      has_had_turn[at] = true
    }
  }

  turns
}

fn Plan.new(line: Line, drafts: [Draft], now: Minute) -> Plan {
  claim if succeeds { result.now == now and result.moved.is_empty() }
  claim if succeeds and are_sound(line, drafts) { result.is_consistent(line, drafts) } by {
    a_new_plan_is_consistent(line, drafts, result)
  }

  var occupancy = Occupancy(line)
  for position, draft in drafts {
    invariant if are_sound(line, drafts) {
      has_commitments(occupancy, line, drafts, now, position, 0)
    }

    if not draft.is_late { occupancy.reserve(draft.booking, now) }
  }

  for position, draft in drafts {
    invariant if are_sound(line, drafts) {
      has_commitments(occupancy, line, drafts, now, drafts.size, position)
    }

    if not draft.is_late { continue }
    if not occupancy.has_room_for(draft.booking, now) { fail Stranded { position } }
    occupancy.reserve(draft.booking, now)
  }

  Plan { now, occupancy }
}

// An order for the bookings that are on the line. If the first is hurried, it gives up its own path
// for a better one, even though its own is free.
data Attempt { order: List<Int>, hurries_first: Bool = false }

// Places the bookings that are on the line. One of them can take the only siding that another could
// reach, so whichever is stranded goes first in the next attempt. If no order works, that train may
// be keeping a wait in a siding which another can't leave in time, so it's then hurried.
fn clear_the_line(line: Line, drafts: [Draft], take order: List<Int>, now: Minute) -> Plan {
  claim if succeeds { result.now == now and result.keeps_terms(drafts) }
  claim if succeeds and are_sound(line, drafts) { result.is_consistent(line, drafts) }
  claim if succeeds {
    every position in old order { result.placed.has(position) }
  }

  claim if succeeds {
    every position: Int {
      if result.moved.has(position) { (old order).has(position) }
    }
  }

  begun = Plan(line, drafts, now)
  var attempt = Attempt { order }, tried = Set<Attempt>()
  var refusal: Stranded? = none  // It names a booking that's stranded when no train is hurried.
  loop {
    invariant every position in old order { attempt.order.has(position) }
    invariant every position in attempt.order { (old order).has(position) }

    return place_all(line, drafts, copy begun, attempt) catch stranded {
      tried.add(attempt)
      attempt.order.retain(position => position != stranded.position)
      attempt.order.insert(0, stranded.position)
      if not attempt.hurries_first { refusal = stranded }
      if tried.has(attempt) { attempt.hurries_first = true }
      if tried.has(attempt) or tried.size == max_attempts { fail refusal else stranded }
      continue
    }
  }
}

fn place_all(line: Line, drafts: [Draft], take plan: Plan, attempt: Attempt) -> Plan {
  claim if succeeds { result.now == (old plan).now }
  claim if succeeds and (old plan).keeps_terms(drafts) { result.keeps_terms(drafts) }
  claim if succeeds and (old plan).is_consistent(line, drafts) {
    result.is_consistent(line, drafts)
  }

  claim if succeeds {
    every position in attempt.order { result.placed.has(position) }
  }

  // It moves only these bookings, and blames one of them if it fails.
  claim if succeeds {
    every position: Int {
      if result.moved.has(position) {
        (old plan).moved.has(position) or attempt.order.has(position)
      }
    }
  }

  claim if fails Stranded(stranded) { attempt.order.has(stranded.position) }

  for turn, position in attempt.order {
    plan.place(line, drafts, position)
    if turn == 0 and attempt.hurries_first { _ = plan.improve(line, drafts, position, _ => true) }
  }

  plan
}

fn Plan.place(edit self, line: Line, drafts: [Draft], position: Int) {
  claim if (old self).keeps_terms(drafts) { @keeps_terms(drafts) }
  claim if succeeds and (old self).is_consistent(line, drafts) { @is_consistent(line, drafts) }
  claim if succeeds {
    @placed == old @placed + [position]
  } else {
    fails Stranded(stranded) and stranded.position == position
  }

  claim every other: Int {
    other == position or @moved.get(other) == (old @moved).get(other)
  }

  claim if succeeds
      and (old self).is_consistent(line, drafts)
      and not has_begun(drafts[position], @now) {
    if drafts[position].leader is some(leader) and 0 <= leader.position < drafts.size {
      leader.position == position or @keeps_turnaround(drafts, position)
    }
  }

  Draft { booking, is_late, .. } = drafts[position]
  @occupancy.release(booking, @now)
  spec rest = @occupancy
  put_back = @after_turnaround(drafts, position)
  if is_late or put_back is not none or not @occupancy.has_room_for(booking) {
    @moved[position] = search.earliest(line, @occupancy, put_back else booking, @now, end_of_time)
      else fail Stranded { position }
    proof {
      if put_back is some(later) and safety.fits_line(line, booking) {
        waiting_to_start_is_allowed(line, booking, later, @now, @current(drafts, position))
      }
    }
  }

  @occupancy.reserve(@booking_at(drafts, position))
  @placed = proof_only(@placed + [position])
  prove if (old self).is_consistent(line, drafts) { @is_consistent(line, drafts) } by {
    resettling_is_safe(line, drafts, old self, position, rest, self)
  }
}

// If this is a follower that would leave before its turnaround ends, the same run from that time.
fn Plan.after_turnaround(self, drafts: [Draft], position: Int) -> Booking? {
  leader = try drafts[position].leader
  if has_begun(drafts[position], @now) { return none }
  :train(train) = drafts[position].booking else panic("only a train follows another")
  ready = @booking_at(drafts, leader.position).period().to + leader.turnaround_minutes
  if train.departure() < ready { :train(train.later_by(ready - train.departure())) } else { none }
}
