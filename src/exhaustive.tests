// Finds a safe way on for the bookings that have started, if there is any at all.
//
// Unlike the real code, it doesn't give them turns. It has every train go as soon as it can, finds
// two bookings that come too close, and tries letting each of them go first.
import ./booking { Booking, Train }
import ./delays { Draft }
import ./line { Line }
import ./model { Place }

// This many minutes after one of the unknown times. Unknown 0 is the start of the clock.
data Time { unknown: Int = 0, plus: Int }

fn Time.later_by(self, minutes: Int) -> Time { Time { ..self, plus: @plus + minutes } }

data NoLater { first: Time, second: Time }
data Stay { position: Int, place: Place, from: Time, to: Time }
data Puzzle { unknowns: Int = 1, rules: List<NoLater> = [], stays: List<Stay> = [] }

// Returns a booking for each draft.
pub fn safe_plan(line: Line, drafts: [Draft], now: Int) -> List<Booking>? {
  (puzzle, times) = try choose_stops(line, drafts, now, Puzzle {}, position: 0, leg: 0)
  List.filled_by(drafts.size, position => {
    var booking = copy drafts[position].booking
    if edit booking is :train(train) {
      in_sections =
        puzzle.stays.filter(stay => stay.position == position and stay.place is :section(_))
      for i, stay in in_sections {
        train.legs[i].enters = stay.from.given(times)
        train.legs[i].leaves = stay.to.given(times)
      }
    }

    booking
  })
}

// Adds each leg from this one on, both with and without a stop before it.
fn choose_stops(
  line: Line,
  drafts: [Draft],
  now: Int,
  puzzle: Puzzle,
  position: Int,
  leg: Int,
) -> (Puzzle, List<Int>)? {
  _ = try earliest_times(puzzle)
  draft = drafts.get(position) else return (puzzle, try choose_orders(line, puzzle))
  match draft.booking {
    :crew(crew) => {
      var next = copy puzzle
      (from, to) = (Time { plus: crew.period.from }, Time { plus: crew.period.to })
      for place in Set.of(model.whereabouts(draft.booking).map(((place, _)) => place)) {
        next.stays.push(Stay { position, place, from, to })
      }

      choose_stops(line, drafts, now, next, position + 1, 0)
    }
    :train(train) if leg == train.legs.size =>
      choose_stops(line, drafts, now, puzzle, position + 1, 0)
    :train(train) => {
      for stops in [false, true] {
        next = puzzle.with_leg(line, train, now, position, leg, stops) else continue
        return choose_stops(line, drafts, now, next, position, leg + 1) else continue
      }

      none
    }
  }
}

// Returns none if the train may not stop there.
fn Puzzle.with_leg(
  self,
  line: Line,
  train: Train,
  now: Int,
  position: Int,
  index: Int,
  stops: Bool,
) -> Puzzle? {
  route = model.sections_in_order(train.load, train.legs.size)
  (leg, section) = (train.legs[index], line.sections[route[index]])
  enters = if leg.enters < now {
    Time { plus: leg.enters }
  } else {
    Time { unknown: @unknowns, plus: 0 }
  }

  var next = copy self, minutes = leg.lost_minutes
  minutes += if train.load is :loaded { section.loaded_minutes } else { section.empty_minutes }

  if stops {
    siding = min(try route.get(index - 1), route[index])
    if not model.can_stand_in(line.sidings[siding], train) { return none }
    if train.load is :loaded { minutes += line.stop_penalty_minutes }
    arrives = @stays[@stays.size - 1].to
    next.add_rule(arrives.later_by(1), enters)
    next.stays.push(Stay { position, place: :siding(siding), from: arrives, to: enters })
  } else if index > 0 {
    arrives = @stays[@stays.size - 1].to
    next.add_rule(arrives, enters)
    next.add_rule(enters, arrives)
  }

  leaves = enters.later_by(minutes)
  next.stays.push(Stay { position, place: :section(route[index]), from: enters, to: leaves })
  if leg.enters >= now {
    next.unknowns += 1
    next.add_rule(Time { plus: max(now, leg.ready) }, enters)
    next.add_rule(Time { plus: leg.earliest_exit }, leaves)
  }

  next
}

fn Puzzle.add_rule(edit self, first: Time, second: Time) { @rules.push(NoLater { first, second }) }

fn Time.given(self, times: [Int]) -> Int { times[@unknown] + @plus }

fn choose_orders(line: Line, puzzle: Puzzle) -> List<Int>? {
  times = try earliest_times(puzzle)
  (a, b) = first_clash(line, puzzle.stays, times) else return times
  for (first, second) in [(a, b), (b, a)] {
    var next = copy puzzle
    next.add_rule(first.to.later_by(line.margin_minutes), second.from)
    return choose_orders(line, next) else continue
  }

  none
}

fn first_clash(line: Line, stays: [Stay], times: [Int]) -> (Stay, Stay)? {
  var last = Map<Place, Stay>()
  for stay in stays.sorted_by(stay => stay.from.given(times)) {
    if last.get(stay.place) is some(before)
        and before.to.given(times) + line.margin_minutes > stay.from.given(times) {
      return (before, stay)
    }

    last[stay.place] = stay
  }

  none
}

// This is the Bellman-Ford algorithm. The rules contradict each other if the times keep moving, or
// if the start of the clock has to.
fn earliest_times(puzzle: Puzzle) -> List<Int>? {
  var times = List.filled(puzzle.unknowns, 0)
  for _ in 0..=puzzle.unknowns {
    before = copy times
    for NoLater { first, second } in puzzle.rules {
      times[second.unknown] = max(times[second.unknown], first.given(times) - second.plus)
    }

    if times[0] != 0 { return none }
    if times == before { return times }
  }

  none
}
