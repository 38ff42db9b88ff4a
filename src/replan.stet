// Finds room for a report's delays, in every way but the held plan. A report that fits only takes
// free track, and any other is revised by priority. Either way, needless waits are then dropped.
// Each of those three jobs has its own part.
import ./booking { Booking }
import ./delays { Draft }
import ./line { Line }
import ./minutes { end_of_time, Minute, Span }
import ./occupancy { Occupancy }
import ./safety
import ./search
import ./train_search

part replan/plan, replan/free_track, replan/priority, replan/needless_waits, proofs/replan

// The followers that have started before their turnarounds would end, and their leaders.
pub data CutShort { positions: List<Int> }

// Whether each booking fits the line, and those that aren't late are clear of each other.
pub spec fn are_sound(line: Line, drafts: [Draft]) -> Bool {
  (every draft in drafts { safety.fits_line(line, draft.booking) }) and every i, a in drafts {
    every j, b in drafts {
      i == j or a.is_late or b.is_late or safety.never_close(line, a.booking, b.booking)
    }
  }
}

// Whether the plan is safe and keeps every turnaround, with each late booking on its way on, and
// every other as it stands.
pub spec fn fit_together(line: Line, drafts: [Draft]) -> Bool {
  are_sound(line, drafts)
    and (every draft in drafts { has_its_turnaround(drafts, draft) })
    and every i, a in drafts {
      every j, b in drafts { i == j or safety.never_close(line, a.booking, b.booking) }
    }
}

spec fn has_its_turnaround(drafts: [Draft], draft: Draft) -> Bool {
  leader = draft.leader else return true
  drafts.get(leader.position) is some(ahead)
    and ahead.booking.period().to + leader.turnaround_minutes <= draft.booking.period().from
}

// Whether each follower among these bookings leaves no sooner than its turnaround ends.
pub spec fn keep_turnarounds(drafts: [Draft], bookings: [Booking]) -> Bool {
  bookings.size == drafts.size and every at, draft in drafts {
    if draft.leader is some(leader) {
      bookings.get(leader.position) is some(ahead)
        and ahead.period().to + leader.turnaround_minutes <= bookings[at].period().from
    }
  }
}

// Returns a booking for each draft. The caller compares that with the held plan, if there is one.
pub fn without_held_plan(line: Line, drafts: [Draft], now: Minute) -> List<Booking> {
  claim if succeeds {
    result.size == drafts.size
      and every at, draft in drafts { safety.keeps_its_terms(draft.booking, result[at]) }
  }

  claim if succeeds and are_sound(line, drafts) { safety.is_safe(line, result) }
  claim if succeeds and are_sound(line, drafts) {
    every at, draft in drafts { safety.may_become(line, draft.booking, now, result[at]) }
  }

  claim if succeeds and are_sound(line, drafts) { keep_turnarounds(drafts, result) }

  // A report that fits is accepted, and costs nobody any more time.
  claim if fit_together(line, drafts) {
    succeeds and every at, draft in drafts { result[at].period().to <= draft.booking.period().to }
  }

  refuse_if_cut_short(drafts, now)
  order = List.filled_by(drafts.size, at => at).sorted_by(at => priority(drafts[at].booking))
  plan = if does_report_fit(line, drafts) {
    place_in_free_track(line, drafts, order, now)
  } else {
    place_by_priority(line, drafts, order, now)
  }

  revised = List.filled_by(drafts.size, at => plan.booking_at(drafts, at))
  proof {
    if are_sound(line, drafts) { a_complete_plan_is_safe(line, drafts, plan, revised) }
  }

  revised
}

// A follower that has started can't be put back. Nor can its leader make up the time, since only
// what's still to come is replanned.
fn refuse_if_cut_short(drafts: [Draft], now: Minute) {
  claim succeeds == spare_those_begun(drafts, now)

  var positions = List<Int>()
  for at, draft in drafts {
    if draft.leader is some(leader) and has_begun(draft, now) and leaves_too_soon(drafts, draft) {
      positions.push_unique(leader.position)
      positions.push_unique(at)
    }
  }

  if not positions.is_empty() { fail CutShort { positions } }
}

fn leaves_too_soon(drafts: [Draft], draft: Draft) -> Bool {
  claim result == not has_its_turnaround(drafts, draft)

  leader = draft.leader else return false
  arrival = drafts[leader.position].booking.period().to
  draft.booking.period().from < arrival + leader.turnaround_minutes
}

pub fn does_report_fit(line: Line, drafts: [Draft]) -> Bool {
  claim if are_sound(line, drafts) { result == fit_together(line, drafts) }

  bookings = drafts.map(draft => draft.booking)
  prove every booking in bookings {
    if safety.fits_line(line, booking) { safety.keeps_to_period(booking) }
  } by {
    if safety.fits_line(line, booking) { safety.a_suitable_booking_does_no_harm(line, booking) }
  }

  every at, draft in drafts {
    not leaves_too_soon(drafts, draft)
      and (not draft.is_late or safety.is_safe_among(line, bookings, at))
  }
}

// Crews go first, since a long period is the hardest to fit in again. Loaded trains are next, since
// they lose most by stopping.
fn priority(booking: Booking) -> (Int, Minute) {
  rank = match booking {
    :crew(_) => 0
    :train(train) => if train.load is :loaded { 1 } else { 2 }
  }

  (rank, booking.period().from)
}

pub fn has_begun(draft: Draft, now: Minute) -> Bool { draft.booking.period().from < now }
