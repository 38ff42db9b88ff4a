// A plain model of the held plan, written from "Delays" in NOTES.md.
//
// Every event's time is an unknown, and every rule is a least gap between two of them. Events are
// put back until no rule is broken. It knows nothing of stretches, or of an order to take them in.
import ./booking { Booking, Train }
import ./delays { Draft }
import ./line { Line }
import ./minutes { Span }
import ./model { Place }

// A booking's position, and which of its events this is.
type Unknown = (Int, Int)

data Gap { first: Unknown, second: Unknown, minutes: Int }
data Stay { place: Place, from: Unknown, to: Unknown }

// `before` is the plan before the report.
pub fn held_plan(line: Line, before: [Booking], drafts: [Draft], now: Int) -> List<Booking>? {
  var planned = Map<Unknown, Int>(), times = Map<Unknown, Int>(), past = Map<Unknown, Int>()
  var gaps = List<Gap>(), stays = List<Stay>()
  for at, draft in drafts {
    for i, minute in times_of(before[at]) { planned[(at, i)] = minute }
    for i, minute in times_of(draft.booking) {
      if minute < now { past[(at, i)] = minute }
      times[(at, i)] = past.get((at, i)) else max(planned[(at, i)], reported_time(draft.booking, i))
    }

    match draft.booking {
      :train(train) => add_train(edit gaps, edit stays, line, before[at], train, now, at)
      :crew(crew) => {
        gaps.append(exactly((at, 0), (at, 1), crew.period.to - crew.period.from))
        for place in Set.of(model.whereabouts(draft.booking).map(((place, _)) => place)) {
          stays.push(Stay { place, from: (at, 0), to: (at, 1) })
        }
      }
    }

    if draft.leader is some(leader) {
      arrival = (leader.position, 2 * line.sections.size - 1)
      gaps.push(Gap { first: arrival, second: (at, 0), minutes: leader.turnaround_minutes })
    }
  }

  for a in stays {
    for b in stays {
      if a.place == b.place and a != b and planned[a.from] <= planned[b.from] {
        gaps.push(Gap { first: a.to, second: b.from, minutes: line.margin_minutes })
      }
    }
  }

  // If the times are still moving after this many rounds, they always will be.
  for _ in 0..=times.size {
    broken = gaps.filter(gap => times[gap.second] - times[gap.first] < gap.minutes)
    if broken.is_empty() {
      return List.filled_by(drafts.size, at => with_times(drafts[at].booking, times, at))
    }

    for Gap { first, second, minutes } in broken {
      if past.has(second) { return none }
      times[second] = max(times[second], times[first] + minutes)
    }
  }

  none
}

fn times_of(booking: Booking) -> List<Int> { model.events_of(booking).values() }

fn reported_time(booking: Booking, event: Int) -> Int {
  :train(train) = booking else return times_of(booking)[event]
  leg = train.legs[event / 2]
  if event % 2 == 0 { leg.ready } else { leg.earliest_exit }
}

fn exactly(first: Unknown, second: Unknown, minutes: Int) -> List<Gap> {
  [Gap { first, second, minutes }, Gap { first: second, second: first, minutes: -minutes }]
}

fn add_train(
  edit gaps: List<Gap>,
  edit stays: List<Stay>,
  line: Line,
  before: Booking,
  train: Train,
  now: Int,
  at: Int,
) {
  (planned, way_on) = (times_of(before), times_of(:train(train)))
  route = model.sections_in_order(train.load, train.legs.size)
  for i, section in route {
    (arrives, enters, leaves) = (2 * i - 1, 2 * i, 2 * i + 1)
    stops = i > 0
      and (way_on[arrives] < way_on[enters]
        or (planned[arrives] < planned[enters] and way_on[enters] >= now))
    if stops {
      gaps.push(Gap { first: (at, arrives), second: (at, enters), minutes: 1 })
      place = Place.siding(min(route[i - 1], section))
      stays.push(Stay { place, from: (at, arrives), to: (at, enters) })
    } else if i > 0 {
      gaps.append(exactly((at, arrives), (at, enters), 0))
    }

    usual = line.sections[section]
    running = match train.load {
      :empty => usual.empty_minutes
      :loaded => usual.loaded_minutes + if stops { line.stop_penalty_minutes } else { 0 }
    }

    gaps.append(exactly((at, enters), (at, leaves), running + train.legs[i].lost_minutes))
    stays.push(Stay { place: :section(section), from: (at, enters), to: (at, leaves) })
  }
}

fn with_times(take booking: Booking, times: Map<Unknown, Int>, at: Int) -> Booking {
  match edit booking {
    :crew(crew) => crew.period = Span { from: times[(at, 0)], to: times[(at, 1)] }
    :train(train) => for i in 0..train.legs.size {
      train.legs[i].enters = times[(at, 2 * i)]
      train.legs[i].leaves = times[(at, 2 * i + 1)]
    }
  }

  booking
}

pub fn minutes_lost(before: [Booking], after: [Booking]) -> Int {
  after.sum(booking => model.period_of(booking).to)
    - before.sum(booking => model.period_of(booking).to)
}
