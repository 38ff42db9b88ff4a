// A plain model of a whole revision, written from "Delays" in NOTES.md.
//
// Several paths can be equally good, and no rule says which a train gets. So the model lets the
// real search choose, and checks minute by minute that the choice is one of the best.
import ./booking { Booking, Crew, Train }
import ./delays { Draft, Leader }
import ./line { Line }
import ./minutes { Span }
import ./model { Barred, is_clear }
import ./occupancy { Occupancy }
import ./train_search

// Before its turn, a booking has only the track that it's committed to.
data Slot { booking: Booking, has_had_turn: Bool = false, has_new_path: Bool = false }

fn Slot.move_to(edit self, take booking: Booking) {
  @booking = booking
  @has_new_path = true
}

pub type Outcome = revised(List<Booking>) | stranded(Int) | cut_short(List<Int>)

pub fn outcome_of(line: Line, drafts: [Draft], now: Int) -> Outcome {
  var slots = drafts.map(draft => Slot { booking: draft.booking })
  early = model.short_turnarounds(drafts, drafts.map(draft => draft.booking))
    .filter(((_, follower)) => has_started(drafts[follower], now))
  if not early.is_empty() {
    return :cut_short(Set.of(early.flat_map(((leader, follower)) => [leader, follower])).keys())
  }

  order = in_order(drafts)
  if fits(line, drafts) {
    take_free_track(line, drafts, now, edit slots, order)
  } else if go_by_priority(line, drafts, now, edit slots, order) is some(stranded) {
    return :stranded(stranded)
  }

  :revised(slots.map(slot => slot.booking))
}

pub fn fits(line: Line, drafts: [Draft]) -> Bool {
  bookings = drafts.map(draft => draft.booking)
  model.are_apart(line, bookings) and model.short_turnarounds(drafts, bookings).is_empty()
}

// Nothing gives way, and each late booking that hasn't ended gets the best that's left, until none
// of them can do better.
fn take_free_track(line: Line, drafts: [Draft], now: Int, edit slots: List<Slot>, order: [Int]) {
  for edit slot in slots { slot.has_had_turn = true }
  late = order.filter(
    at => drafts[at].is_late and (is_on_line(drafts[at], now) or not has_started(drafts[at], now))
  )
  expect take_turns(line, drafts, now, edit slots, late, hurries_first: false) is none
  drop_waits(line, drafts, now, edit slots, order, further_turns: late)
}

// Returns the booking that's stranded, if there is one.
fn go_by_priority(
  line: Line,
  drafts: [Draft],
  now: Int,
  edit slots: List<Slot>,
  order: [Int],
) -> Int? {
  if first_to_clash(line, drafts, now) is some(at) { return at }

  var on_line = order.filter(at => is_on_line(drafts[at], now))
  if try_orders(line, drafts, now, edit slots, edit on_line, hurries_first: false)
      is some(stranded) {
    if try_orders(line, drafts, now, edit slots, edit on_line, hurries_first: true) is not none {
      return stranded
    }
  }

  not_started = order.filter(at => not has_started(drafts[at], now))
  turns = Set.of(not_started.flat_map(at => with_leaders(drafts, now, at))).keys()
  expect take_turns(line, drafts, now, edit slots, turns, hurries_first: false) is none
  drop_waits(line, drafts, now, edit slots, order, further_turns: [])
  none
}

// Whether every order of the bookings on the line that's tried strands one, unless it's hurried.
pub fn needs_hurrying(line: Line, drafts: [Draft], now: Int) -> Bool {
  if fits(line, drafts) or first_to_clash(line, drafts, now) is not none { return false }
  var slots = drafts.map(draft => Slot { booking: draft.booking })
  var on_line = in_order(drafts).filter(at => is_on_line(drafts[at], now))
  try_orders(line, drafts, now, edit slots, edit on_line, hurries_first: false) is not none
}

fn in_order(drafts: [Draft]) -> List<Int> {
  List.filled_by(drafts.size, at => at).sorted_by(at => precedence(drafts[at]))
}

// A booking that hasn't started, after those in its chain that haven't either.
fn with_leaders(drafts: [Draft], now: Int, at: Int) -> List<Int> {
  if has_started(drafts[at], now) { return [] }
  leader = drafts[at].leader else return [at]
  with_leaders(drafts, now, leader.position) + [at]
}

// Crews, then loaded trains and then empty ones, each in the order that they start.
pub fn precedence(draft: Draft) -> (Bool, Bool, Int) {
  booking = draft.booking
  (
    booking is :train(_),
    booking is :train(train) and train.load is :empty,
    model.period_of(booking).from,
  )
}

pub fn has_started(draft: Draft, now: Int) -> Bool {
  model.events_of(draft.booking).any((_, minute) => minute < now)
}

pub fn is_on_line(draft: Draft, now: Int) -> Bool {
  has_started(draft, now) and model.events_of(draft.booking).any((_, minute) => minute > now)
}

// The first late booking that's already bound to come too close to another.
fn first_to_clash(line: Line, drafts: [Draft], now: Int) -> Int? {
  var taken: Barred = Set()
  for at in List.filled_by(drafts.size, at => at).sorted_by(at => drafts[at].is_late) {
    used = model.commitments(drafts[at].booking, now)
    if used.any(spot => taken.has(spot)) { return at }
    model.bar(edit taken, line, used)
  }

  none
}

// Moves each booking that's stranded to the front, until an order works or comes round again. In
// the second case, it returns the last to be stranded.
fn try_orders(
  line: Line,
  drafts: [Draft],
  now: Int,
  edit slots: List<Slot>,
  edit order: List<Int>,
  hurries_first: Bool,
) -> Int? {
  at_first = copy slots
  var tried = List<List<Int>>()
  loop {
    stranded = try take_turns(line, drafts, now, edit slots, order, hurries_first)
    slots = copy at_first
    tried.push(order)
    order = order.sorted_by(at => at != stranded)
    if tried.has(order) { return stranded }
  }
}

// Returns the first booking that has no way on, if there is one.
fn take_turns(
  line: Line,
  drafts: [Draft],
  now: Int,
  edit slots: List<Slot>,
  order: [Int],
  hurries_first: Bool,
) -> Int? {
  for at in order {
    slots[at].has_had_turn = true
    taken = barred_to(line, slots, now, at)
    is_early = model.short_turnarounds(drafts, slots.map(slot => slot.booking))
      .any(((_, follower)) => follower == at)
    if is_clear(taken, drafts[at].booking) and not drafts[at].is_late and not is_early {
      if hurries_first and at == order[0] and better_path(line, slots, now, at) is some(better) {
        slots[at].move_to(better)
      }

      continue
    }

    moved: Booking = match drafts[at].booking {
      :train(planned) => {
        train = after_turnaround(planned, drafts[at].leader, slots)
        :train(best_path(line, slots, now, at, train, horizon(line, taken, train)) else return at)
      }
      :crew(crew) => :crew(first_clear_period(taken, crew))
    }

    slots[at].move_to(moved)
  }

  none
}

fn after_turnaround(take train: Train, leader: Leader?, slots: [Slot]) -> Train {
  Leader { position, turnaround_minutes } = leader else return train
  arrival = model.period_of(slots[position].booking).to
  while train.legs[0].enters - arrival < turnaround_minutes {
    for edit leg in train.legs {
      leg.enters += 1
      leg.leaves += 1
    }
  }

  train
}

// Each round looks near the bookings that the round before it moved. After the first, a train is
// moved only onto track that another has freed by dropping a wait. If a round moves nothing, the
// trains with further turns take any better path, which frees track in the same way.
fn drop_waits(
  line: Line,
  drafts: [Draft],
  now: Int,
  edit slots: List<Slot>,
  order: [Int],
  further_turns: [Int],
) {
  var old_times = order.filter(at => slots[at].has_new_path).map(at => drafts[at].planned)
  var freed: Barred = Set(), is_first_round = true
  while not old_times.is_empty() {
    before = copy slots
    affected = order.filter(at => {
      not slots[at].has_new_path
        and old_times.any(times => is_near(line, times, drafts[at].planned))
    })

    for at in affected {
      better = better_path(line, slots, now, at) else continue
      if not is_first_round and is_clear(freed, better) { continue }
      model.bar(edit freed, line, model.whereabouts(slots[at].booking))
      slots[at].move_to(better)
    }

    if slots == before {
      for at in further_turns {
        (:train(way_on), :train(train)) = (drafts[at].booking, before[at].booking) else continue
        best =
          best_path(line, slots, now, at, way_on, train.arrival()) else panic("its path is clear")
        if model.journey_of(best) == model.journey_of(train) { continue }
        model.bar(edit freed, line, model.whereabouts(:train(train)))
        slots[at].move_to(:train(best))
      }
    }

    moved = order.filter(at => slots[at] != before[at])
    old_times = moved.map(at => model.period_of(before[at].booking))
    is_first_round = false
  }
}

fn better_path(line: Line, slots: [Slot], now: Int, at: Int) -> Booking? {
  :train(train) = slots[at].booking else return none
  was = model.journey_of(train)
  best = best_path(line, slots, now, at, train, was.arrival) else panic("its own path is clear")
  if model.journey_of(best).is_better_than(was) { :train(best) } else { none }
}

fn is_near(line: Line, a: Span, b: Span) -> Bool {
  max(a.from, b.from) - min(a.to, b.to) < line.margin_minutes
}

fn barred_to(line: Line, slots: [Slot], now: Int, position: Int) -> Barred {
  var taken: Barred = Set()
  for at, Slot { booking, has_had_turn, .. } in slots {
    if at == position { continue }
    used = if has_had_turn { model.whereabouts(booking) } else { model.commitments(booking, now) }

    model.bar(edit taken, line, used)
  }

  taken
}

fn first_clear_period(taken: Barred, take crew: Crew) -> Crew {
  while not is_clear(taken, :crew(crew)) {
    crew.period = Span { from: crew.period.from + 1, to: crew.period.to + 1 }
  }

  crew
}

// A train that can arrive at all can do so by then, since it has the line to itself for long
// enough.
fn horizon(line: Line, taken: Barred, train: Train) -> Int {
  journey = model.journey_of(train)
  all_clear = max(journey.arrival, taken.map(((_, minute)) => minute + 1).max() else 0)
  all_clear + line.stop_penalty_minutes + journey.arrival - journey.departure
}

fn best_path(
  line: Line,
  slots: [Slot],
  now: Int,
  position: Int,
  train: Train,
  deadline: Int,
) -> Train? {
  var occupancy = Occupancy(line)
  for at, slot in slots {
    if at == position { continue }
    occupancy.reserve(slot.booking, if slot.has_had_turn { none } else { now })
  }

  taken = barred_to(line, slots, now, position)
  chosen = train_search.best_path(line, occupancy, train, now, deadline)
  expect chosen.map(model.journey_of) == model.best_journey(line, taken, train, now, deadline)
  if chosen is some(path) { expect is_clear(taken, :train(path)) }
  chosen
}
