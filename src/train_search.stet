// Finds a train its path through what's already reserved.
//
// Running as far as possible and then waiting doesn't work here, since the next siding may be one
// where the train can't stop. So the search goes forward a leg at a time, keeping every time at
// which the train could run that leg, and then picks one path backward from the earliest arrival.
import ./booking { Leg, Load, Train }
import ./line { Line, max_sidings, Metres, section_track, siding_track }
import ./minutes { Minute, Span }
import ./occupancy { Occupancy }
import ./safety { minutes_needed }

// The path that a train would take if it had the line to itself.
pub fn non_stop(line: Line, load: Load, length_m: Metres, departure: Minute) -> Train {
  blank = Leg { enters: departure, leaves: departure, ready: departure, earliest_exit: departure }
  var train = Train { load, length_m, legs: List.filled(line.sections.size, blank) }
  var enters = departure
  for index in 0..line.sections.size {
    leaves = enters + running_minutes(line, train, index)
    train.legs[index] = Leg { ..blank, enters, leaves }
    enters = leaves
  }

  train
}

// Gives a train the path that arrives first, then has the fewest stops, and then departs last. It
// never departs earlier than it did, and keeps the legs that it entered before `cutoff`. Returns
// none if no path arrives by the deadline.
pub fn best_path(
  line: Line,
  occupancy: Occupancy,
  train: Train,
  cutoff: Minute,
  deadline: Minute,
) -> Train? {
  claim if result is some(found) {
    is_path_for(line, occupancy, train, cutoff, found) and found.arrival() <= deadline
  }

  // The work grows with how far ahead the search looks, and most trains lose little time.
  var slack = 30
  loop {
    bounds = Span { from: train.departure(), to: min(train.arrival() + slack, deadline) }
    if first_to_arrive(line, occupancy, train, cutoff, bounds) is some(found) {
      return depart_last(line, occupancy, train, cutoff, found)
    }

    if bounds.to == deadline { return none }
    slack *= 4
  }
}

// Searches again from just after the departure, until that would cost time or a stop.
fn depart_last(
  line: Line,
  occupancy: Occupancy,
  train: Train,
  cutoff: Minute,
  take path: Train,
) -> Train {
  loop {
    bounds = Span { from: path.departure() + 1, to: path.arrival() }
    later = first_to_arrive(line, occupancy, train, cutoff, bounds) else return path
    if later.stop_count() > path.stop_count() { return path }
    path = later
  }
}

// Of the paths that lie within the bounds, one with the earliest arrival and then the fewest stops.
fn first_to_arrive(
  line: Line,
  occupancy: Occupancy,
  train: Train,
  cutoff: Minute,
  bounds: Span,
) -> Train? {
  claim if result is some(found) {
    is_path_for(line, occupancy, train, cutoff, found) and found.arrival() <= bounds.to
  }

  trace_back(train, try possible_timings(line, occupancy, train, cutoff, bounds), bounds.to)
}

// Whether `found` is the same train on a path that it may take.
pub spec fn is_path_for(
  line: Line,
  occupancy: Occupancy,
  train: Train,
  cutoff: Int,
  found: Train,
) -> Bool {
  found.load == train.load
    and found.length_m == train.length_m
    and found.legs.size == train.legs.size
    and train.legs.size == line.sections.size
    and every index, leg in found.legs {
      planned = train.legs[index]
      stops = found.stops_before(index)
      siding = train.siding_before(index)
      leg == Leg { ..planned, enters: leg.enters, leaves: leg.leaves }
        and may_enter_at(train, index, cutoff, leg.enters)
        and leg.leaves >= planned.earliest_exit
        and (index == 0 or found.legs[index - 1].leaves <= leg.enters)
        and leg.leaves == leg.enters + minutes_needed(line, train, index, stops)
        and occupancy.is_free(2 * train.section_of(index), leg.enters, leg.leaves)
        and (not stops
          or (may_wait(line, train, siding)
            and occupancy.is_free(2 * siding + 1, found.legs[index - 1].leaves, leg.enters)))
    }
}

pub proof fn a_path_is_a_safe_move(
  line: Line,
  occupancy: Occupancy,
  train: Train,
  cutoff: Int,
  found: Train,
) {
  require safety.fits_line(line, :train(train))
    and is_path_for(line, occupancy, train, cutoff, found)
  claim safety.may_become(line, :train(train), cutoff, :train(found))
  claim occupancy.is_clear_of(:train(found), none)

  prove every index, leg in train.legs {
    if leg.enters < cutoff { found.legs[index] == leg }
  }
}

spec fn may_enter_at(train: Train, index: Int, cutoff: Int, minute: Int) -> Bool {
  planned = train.legs[index]
  if planned.enters < cutoff { return minute == planned.enters }
  minute >= cutoff and minute >= if index == 0 { planned.enters } else { planned.ready }
}

// A range of ways to run one leg, which differ only in when they enter its section.
data Timing {
  entry: Span,
  minutes: Int,
  stops: Int,           // How often the train has stopped since it departed.
  waits_from: Minute?,  // If it starts from the siding, the earliest that it may have got there.
}

fn Timing.exit(self) -> Span { @entry.later_by(@minutes) }

// Whether a timing takes the right time, and any wait before it is allowed.
spec fn Timing.starts_well(
  self,
  line: Line,
  occupancy: Occupancy,
  train: Train,
  index: Int,
) -> Bool {
  siding = train.siding_before(index)
  @minutes == minutes_needed(line, train, index, @waits_from is not none) and match @waits_from {
    some(from) => index > 0
      and from < @entry.from
      and may_wait(line, train, siding)
      and occupancy.is_free(2 * siding + 1, from, @entry.to)
    none => true
  }
}

// The timings that are open to the train on each of its legs, or none if a leg has none.
fn possible_timings(
  line: Line,
  occupancy: Occupancy,
  train: Train,
  cutoff: Minute,
  bounds: Span,
) -> List<List<Timing>>? {
  require train.legs.size == line.sections.size
  claim if result is some(found) {
    found.size == train.legs.size and every index, timings in found {
      every timing in timings {
        timing.starts_well(line, occupancy, train, index)
          and timing.entry.from <= timing.entry.to
          and may_enter_at(train, index, cutoff, timing.entry.from)
          and may_enter_at(train, index, cutoff, timing.entry.to)
          and timing.entry.from + timing.minutes >= train.legs[index].earliest_exit
          and occupancy.is_free(
            2 * train.section_of(index),
            timing.entry.from,
            timing.entry.to + timing.minutes,
          )
      }
    }
  }

  var by_leg = List<List<Timing>>(), last_entry = bounds.to
  for index in 0..train.legs.size { last_entry -= running_minutes(line, train, index) }

  for index in 0..train.legs.size {
    window = entry_window(train, index, cutoff, last_entry)
    minutes = running_minutes(line, train, index)
    starts = if index == 0 {
      entry = Span { from: bounds.from, to: last_entry }
      List.filled(1, Timing { entry, minutes, stops: 0, waits_from: none })
    } else {
      onward_timings(line, occupancy, train, index, by_leg[index - 1])
    }

    last_entry += minutes
    exit_window = Span { from: train.legs[index].earliest_exit, to: last_entry }
    timings = clear_timings(occupancy, train.section_of(index), starts, window, exit_window)
    if timings.is_empty() { return none }
    by_leg.push(without_redundant(timings))
  }

  by_leg
}

fn entry_window(train: Train, index: Int, cutoff: Minute, last_entry: Minute) -> Span {
  leg = train.legs[index]
  if leg.enters < cutoff { return Span { from: leg.enters, to: leg.enters } }
  Span { from: if index == 0 { leg.enters } else { max(leg.ready, cutoff) }, to: last_entry }
}

// The ways to go on into a leg from the one before it: straight through, or after a wait.
fn onward_timings(
  line: Line,
  occupancy: Occupancy,
  train: Train,
  index: Int,
  arrivals: [Timing],
) -> List<Timing> {
  require 0 < index < train.legs.size
  claim every timing in result { timing.starts_well(line, occupancy, train, index) }

  minutes = running_minutes(line, train, index)
  siding = train.siding_before(index)
  through = arrivals.map(arrival => Timing {
    entry: arrival.exit(),
    minutes,
    stops: arrival.stops,
    waits_from: none,
  })

  if not may_wait(line, train, siding) { return through }

  var restarts = List<Timing>()
  for arrival in arrivals {
    for opening in occupancy.openings(siding_track(siding), arrival.exit()) {
      restarts.push(Timing {
        entry: Span { from: opening.from + 1, to: opening.to },
        minutes: minutes + stop_penalty(line, train),
        stops: arrival.stops + 1,
        waits_from: opening.from,
      })
    }
  }

  prove every timing in restarts { timing.starts_well(line, occupancy, train, index) }
  through + without_redundant(restarts)
}

// Drops each timing whose exit times are all offered by another, with no more stops. The timings
// must be known to be clear, or be equally long, since otherwise the one that's kept may be the one
// that fails.
fn without_redundant(timings: [Timing]) -> List<Timing> {
  claim every timing in result { timings.has(timing) }

  var kept = List<Timing>()
  var covered_until = List.filled(max_sidings + 1, Int.min_value())  // by number of stops
  for timing in timings.sorted_by(timing => (timing.exit().from, timing.stops)) {
    if covered_until[..=timing.stops].any(minute => timing.exit().to <= minute) { continue }
    covered_until[timing.stops] = timing.exit().to
    kept.push(timing)
  }

  kept
}

// The parts of these timings that enter and leave within the windows, and find the section free.
fn clear_timings(
  occupancy: Occupancy,
  section: Int,
  timings: [Timing],
  window: Span,
  exit_window: Span,
) -> List<Timing> {
  claim every part in result {
    window.from <= part.entry.from <= part.entry.to <= window.to
      and exit_window.from <= part.entry.from + part.minutes
      and occupancy.is_free(2 * section, part.entry.from, part.entry.to + part.minutes)
      and any timing in timings {
        part.minutes == timing.minutes
          and part.waits_from == timing.waits_from
          and timing.entry.from <= part.entry.from
          and part.entry.to <= timing.entry.to
      }
  }

  var clear = List<Timing>()
  for timing in timings {
    from = max(max(timing.entry.from, window.from), exit_window.from - timing.minutes)
    to = min(min(timing.entry.to, window.to), exit_window.to - timing.minutes)
    for opening in occupancy.openings(section_track(section), Span { from, to }) {
      entry = Span { from: opening.from, to: min(to, opening.to - timing.minutes) }
      if entry.from <= entry.to { clear.push(Timing { ..timing, entry }) }
    }
  }

  clear
}

// Whether the leg at this index, with any wait before it, is one of the timing's ways.
spec fn Timing.includes(self, legs: [Leg], index: Int) -> Bool {
  leg = legs[index]
  @entry.from <= leg.enters <= @entry.to
    and leg.leaves == leg.enters + @minutes
    and (index == 0 or @follows(legs[index - 1].leaves, leg.enters))
}

spec fn Timing.follows(self, arrival: Int, enters: Int) -> Bool {
  if @waits_from is some(from) { from <= arrival < enters } else { arrival == enters }
}

// Picks one time from each leg's timings, beginning with the last leg.
fn trace_back(train: Train, by_leg: [List<Timing>], horizon: Minute) -> Train {
  proved require by_leg.size == train.legs.size
  proved require every timings in by_leg {
    every timing in timings {
      timing.entry.from <= timing.entry.to
        and timing.follows(timing.waits_from else timing.entry.from, timing.entry.from)
    }
  }

  claim result.load == train.load and result.length_m == train.length_m
  claim result.legs.size == train.legs.size and result.arrival() <= horizon
  claim every index, leg in result.legs {
    leg == Leg { ..train.legs[index], enters: leg.enters, leaves: leg.leaves }
      and any timing in by_leg[index] { timing.includes(result.legs, index) }
  }

  var arrival = horizon
  for timing in by_leg[by_leg.size - 1] { arrival = min(arrival, timing.exit().from) }

  var legs = copy train.legs, wanted = Span { from: arrival, to: arrival }
  for index in reverse 0..by_leg.size {
    invariant every done in index + 1..legs.size {
      any chosen in by_leg[done] { chosen.includes(legs, done) }
    }

    invariant if index == legs.size {
      wanted.to <= horizon
    } else {
      legs[legs.size - 1].leaves <= horizon and any chosen in by_leg[index] {
        leg = legs[index]
        chosen.entry.from <= leg.enters <= chosen.entry.to
          and leg.leaves == leg.enters + chosen.minutes
          and chosen.follows(wanted.from, leg.enters)
          and chosen.follows(wanted.to, leg.enters)
      }
    }

    timing = best_timing(by_leg[index], wanted)
    leaves = min(timing.exit().to, wanted.to)
    enters = leaves - timing.minutes
    legs[index] = Leg { ..train.legs[index], enters, leaves }
    wanted = match timing.waits_from {
      some(from) => Span { from, to: enters - 1 }
      none => Span { from: enters, to: enters }
    }
  }

  Train { ..train, legs }
}

// Of the timings that can end at a wanted time, the one with the fewest stops. On a tie it's the
// latest, which keeps waits short and leaves `depart_last` little to do.
fn best_timing(timings: [Timing], wanted: Span) -> Timing {
  claim timings.has(result) and result.exit().from <= wanted.to and wanted.from <= result.exit().to

  fitting =
    timings.filter(timing => timing.exit().from <= wanted.to and wanted.from <= timing.exit().to)
  fitting.min_by(timing => (timing.stops, -min(timing.exit().to, wanted.to)))
    else panic("each timing was made from one on the leg before")
}

pub fn may_wait(line: Line, train: Train, siding: Int) -> Bool {
  line.sidings[siding].length_m >= train.length_m
    and not (train.load is :loaded and line.sidings[siding].is_on_forbidden_slope)
}

pub fn stop_penalty(line: Line, train: Train) -> Int {
  if train.load is :loaded { line.stop_penalty_minutes } else { 0 }
}

// How long a leg takes if the train hasn't stopped before it.
pub fn running_minutes(line: Line, train: Train, index: Int) -> Int {
  section = line.sections[train.section_of(index)]
  usual = if train.load is :loaded { section.loaded_minutes } else { section.empty_minutes }
  usual + train.legs[index].lost_minutes
}
