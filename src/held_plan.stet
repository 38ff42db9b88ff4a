// The held plan, in which every booking keeps its stops and its turn on each track, and only waits.
//
// What a train does between two stops is a *stretch*, and so is a crew's whole period. A stretch
// can only be put back as a whole. Each turn, stop and turnaround says how far one stretch can be
// put back before another has to be, so the least holds come from taking the stretches in order.
import graph { Graph }
import ./booking { Booking, Crew, Leg, Train }
import ./delays { Draft }
import ./line { Line, Track }
import ./minutes { Minute, Span }
import ./replan
import ./safety
import ./train_search

// Returns a booking for each draft, or none if there's no held plan. `planned` has the same
// bookings as they were before the report.
pub fn find(line: Line, planned: [Booking], drafts: [Draft], now: Minute) -> List<Booking>? {
  claim if result is some(held) {
    safety.is_safe(line, held) and replan.keep_turnarounds(drafts, held)
  }

  claim if result is some(held) {
    every at, draft in drafts {
      safety.keeps_its_terms(draft.booking, held[at])
        and safety.may_become(line, draft.booking, now, held[at])
    }
  }

  stretches = Stretches.of(
    List.filled_by(drafts.size, at => with_its_stops(line, planned[at], drafts[at], now))
  )
  holds = try least_holds(stretches.count, stretches.precedences(line, planned, drafts))
  held = List.filled_by(drafts.size, at => stretches.held_booking(at, holds))
  if not (every at, draft in drafts { keeps_the_past(line, draft, held[at], now) }) { return none }
  if not keeps_every_rule(line, drafts, held) { panic("the holds keep every rule") }
  held
}

// A late train's way on may leave out planned stops. This puts back those that it hasn't yet
// passed.
fn with_its_stops(line: Line, planned: Booking, draft: Draft, now: Minute) -> Booking {
  (:train(was), :train(way_on)) = (planned, draft.booking) else return draft.booking
  var train = copy way_on
  for index, leg in way_on.legs {
    if index == 0 or leg.enters < now { continue }
    stops = was.stops_before(index) or way_on.stops_before(index)
    enters = max(leg.enters, train.legs[index - 1].leaves + if stops { 1 } else { 0 })
    penalty = if stops { train_search.stop_penalty(line, train) } else { 0 }
    leaves = enters + train_search.running_minutes(line, train, index) + penalty
    train.legs[index] = Leg { ..leg, enters, leaves }
  }

  :train(train)
}

// The bookings before any is held, with a number for each of their stretches.
type Stretches {
  bookings: List<Booking>,
  by_leg: List<List<Size>>,  // The stretch that each leg of each booking is in. A crew has one leg.
  count: Size,
}

fn Stretches.of(take bookings: List<Booking>) -> Stretches {
  var by_leg = List<List<Size>>(), last = 0
  for booking in bookings {
    var numbers: List<Size> = [last]
    if booking is :train(train) {
      for leg in 1..train.legs.size {
        if train.stops_before(leg) { last += 1 }
        numbers.push(last)
      }
    }

    by_leg.push(numbers)
    last += 1
  }

  Stretches { bookings, by_leg, count: last }
}

// A time that's put back along with this stretch.
data Mark { stretch: Size, minute: Minute }

// A booking's time on one track. Stays come in the order of their turns.
data Stay { turn: Minute, from: Mark, to: Mark }

// The first stretch can be held for `slack` minutes before the second has to be. If that's
// negative, the second is already too early.
data Precedence { first: Size, second: Size, slack: Int }

fn Precedence.between(first: Mark, second: Mark, gap: Int) -> Precedence {
  Precedence {
    first: first.stretch,
    second: second.stretch,
    slack: second.minute - first.minute - gap,
  }
}

fn Stretches.precedences(
  self,
  line: Line,
  planned: [Booking],
  drafts: [Draft],
) -> List<Precedence> {
  var found = List<Precedence>()
  for track in 0..line.track_count() {
    var stays = List<Stay>()
    for at, was in planned {
      if @stay_on(track, at, was) is some(stay) { stays.push(stay) }
    }

    stays.sort_by_int(stay => stay.turn)
    for turn, stay in stays {
      if turn > 0 {
        found.push(Precedence.between(stays[turn - 1].to, stay.from, line.margin_minutes))
      }

      is_stop = stay.from.stretch != stay.to.stretch
      if is_stop { found.push(Precedence.between(stay.from, stay.to, 1)) }
    }
  }

  for at, draft in drafts {
    leader = draft.leader else continue
    found.push(
      Precedence.between(@end_of(leader.position), @start_of(at), leader.turnaround_minutes)
    )
  }

  found
}

// A train's turn is from when it was to reach the track, even at a siding that it was to run past.
fn Stretches.stay_on(self, track: Track, at: Int, planned: Booking) -> Stay? {
  span = try @bookings[at].time_on(track)
  :train(was) = planned
    else return Stay { turn: planned.period().from, from: @start_of(at), to: @end_of(at) }

  // The legs on either side of a siding, or the one leg through a section.
  (a, b) = (was.section_of(track / 2), was.section_of((track + 1) / 2))
  (first, last) = (min(a, b), max(a, b))
  Stay {
    turn: if line.is_siding(track) { was.legs[first].leaves } else { was.legs[first].enters },
    from: Mark { stretch: @by_leg[at][first], minute: span.from },
    to: Mark { stretch: @by_leg[at][last], minute: span.to },
  }
}

fn Stretches.start_of(self, at: Int) -> Mark {
  Mark { stretch: @by_leg[at][0], minute: @bookings[at].period().from }
}

fn Stretches.end_of(self, at: Int) -> Mark {
  Mark { stretch: @by_leg[at][@by_leg[at].size - 1], minute: @bookings[at].period().to }
}

// How long each stretch has to be held. Returns none if some stretches are each waiting for
// another, as when two trains have to stand in the siding where one was to pass the other.
fn least_holds(count: Size, precedences: [Precedence]) -> List<Int>? {
  claim if result is some(holds) { are_not_too_long(holds, precedences) }

  var waits_for = List.filled(count, List<Precedence>())
  for precedence in precedences {
    invariant every stretch, list in waits_for {
      every it in list { it.second == stretch and precedences.has(it) }
    }

    waits_for[precedence.second].push(precedence)
  }

  order = Graph.of_lists(waits_for.map(list => list.map(precedence => precedence.first)))
      .reverse_toposort() catch graph.Cycle(_) {
    return none
  }

  var holds = List.filled(count, 0)
  for stretch in order {
    for Precedence { first, slack, .. } in waits_for[stretch] {
      holds[stretch] = max(holds[stretch], holds[first] - slack)
    }
  }

  holds
}

// Whether no stretch could be held for less, however the others were held.
spec fn are_not_too_long(holds: [Int], precedences: [Precedence]) -> Bool {
  every other: List<Int> {
    if other.size == holds.size and would_do(other, precedences) {
      every stretch, hold in holds { hold <= other[stretch] }
    }
  }
}

spec fn would_do(holds: [Int], precedences: [Precedence]) -> Bool {
  (every hold in holds { hold >= 0 }) and every it in precedences {
    holds.get(it.first) is some(first)
      and holds.get(it.second) is some(second)
      and first - it.slack <= second
  }
}

fn Stretches.held_booking(self, at: Int, holds: [Int]) -> Booking {
  match @bookings[at] {
    :crew(crew) => :crew(Crew { ..crew, period: crew.period.later_by(holds[@by_leg[at][0]]) })
    :train(train) => {
      legs = List.filled_by(train.legs.size, index => {
        (leg, hold) = (train.legs[index], holds[@by_leg[at][index]])
        Leg { ..leg, enters: leg.enters + hold, leaves: leg.leaves + hold }
      })

      :train(Train { ..train, legs })
    }
  }
}

fn keeps_the_past(line: Line, draft: Draft, held: Booking, now: Minute) -> Bool {
  claim every track in 0..line.track_count() {
    every minute: Int {
      if result {
        held.is_committed_to(track, minute, now)
          == draft.booking.is_committed_to(track, minute, now)
      }
    }
  }

  every track in 0..line.track_count() {
    held.time_begun_on(track, now) == draft.booking.time_begun_on(track, now)
  }
}

// The proofs rest on this check, and not on how the holds were found.
fn keeps_every_rule(line: Line, drafts: [Draft], held: [Booking]) -> Bool {
  claim if result and held.size == drafts.size {
    safety.is_safe(line, held) and replan.keep_turnarounds(drafts, held)
  }

  claim if result and held.size == drafts.size {
    every at, draft in drafts {
      safety.keeps_its_terms(draft.booking, held[at])
        and draft.booking.period().from <= held[at].period().from
    }
  }

  prove every booking in held {
    if safety.fits_line(line, booking) { safety.keeps_to_period(booking) }
  } by {
    if safety.fits_line(line, booking) { safety.a_suitable_booking_does_no_harm(line, booking) }
  }

  every at, draft in drafts {
    departure = held[at].period().from
    safety.is_safe_among(line, held, at)
      and safety.keeps_its_terms(draft.booking, held[at])
      and draft.booking.period().from <= departure
      and not (draft.leader is some(leader)
        and departure < held[leader.position].period().to + leader.turnaround_minutes)
  }
}
