// Finds a train its path through what's already reserved.
//
// Running as far as possible and then waiting doesn't work here, since the next siding may be one
// where the train can't stop. So the search goes forward a leg at a time, keeping every time at
// which the train could run that leg, and then picks one path backward from the earliest arrival.
import ./booking { Leg, Load, Train }
import ./line { Line, max_sidings, Metres, section_track, siding_track }
import ./minutes { Minute, Span }
import ./occupancy { Occupancy }
import ./safety { minutes_needed }

// The path that a train would take if it had the line to itself.
pub fn non_stop(line: Line, load: Load, length_m: Metres, departure: Minute) -> Train {
  blank = Leg { enters: departure, leaves: departure, ready: departure, earliest_exit: departure }
  var train = Train { load, length_m, legs: List.filled(line.sections.size, blank) }
  var enters = departure
  for index in 0..line.sections.size {
    leaves = enters + running_minutes(line, train, index)
    train.legs[index] = Leg { ..blank, enters, leaves }
    enters = leaves
  }

  train
}

// Gives a train the path that arrives first, then has the fewest stops, and then departs last. It
// never departs earlier than it did, and keeps the legs that it entered before `cutoff`. Returns
// none if no path arrives by the deadline.
pub fn best_path(
  line: Line,
  occupancy: Occupancy,
  train: Train,
  cutoff: Minute,
  deadline: Minute,
) -> Train? {
  claim if result is some(found) {
    is_path_for(line, occupancy, train, cutoff, found) and found.arrival() <= deadline
  }

  // The work grows with how far ahead the search looks, and most trains lose little time.
  var slack = 30
  loop {
    bounds = Span { from: train.departure(), to: min(train.arrival() + slack, deadline) }
    if first_to_arrive(line, occupancy, train, cutoff, bounds) is some(found) {
      return depart_last(line, occupancy, train, cutoff, found)
    }

    if bounds.to == deadline { return none }
    slack *= 4
  }
}

// Searches again from just after the departure, until that would cost time or a stop.
fn depart_last(
  line: Line,
  occupancy: Occupancy,
  train: Train,
  cutoff: Minute,
  take path: Train,
) -> Train {
  loop {
    bounds = Span { from: path.departure() + 1, to: path.arrival() }
    later = first_to_arrive(line, occupancy, train, cutoff, bounds) else return path
    if later.stop_count() > path.stop_count() { return path }
    path = later
  }
}

// Of the paths that lie within the bounds, one with the earliest arrival and then the fewest stops.
fn first_to_arrive(
  line: Line,
  occupancy: Occupancy,
  train: Train,
  cutoff: Minute,
  bounds: Span,
) -> Train? {
  claim if result is some(found) {
    is_path_for(line, occupancy, train, cutoff, found) and found.arrival() <= bounds.to
  }

  trace_back(train, try possible_runs(line, occupancy, train, cutoff, bounds), bounds.to)
}

// Whether `found` is the same train on a path that it may take.
pub spec fn is_path_for(
  line: Line,
  occupancy: Occupancy,
  train: Train,
  cutoff: Int,
  found: Train,
) -> Bool {
  found.load == train.load
    and found.length_m == train.length_m
    and found.legs.size == train.legs.size
    and train.legs.size == line.sections.size
    and every index, leg in found.legs {
      planned = train.legs[index]
      stops = found.stops_before(index)
      siding = train.siding_before(index)
      leg == Leg { ..planned, enters: leg.enters, leaves: leg.leaves }
        and may_enter_at(train, index, cutoff, leg.enters)
        and leg.leaves >= planned.earliest_exit
        and (index == 0 or found.legs[index - 1].leaves <= leg.enters)
        and leg.leaves == leg.enters + minutes_needed(line, train, index, stops)
        and occupancy.is_free(2 * train.section_of(index), leg.enters, leg.leaves)
        and (not stops
          or (may_wait(line, train, siding)
            and occupancy.is_free(2 * siding + 1, found.legs[index - 1].leaves, leg.enters)))
    }
}

pub proof fn a_path_is_a_safe_move(
  line: Line,
  occupancy: Occupancy,
  train: Train,
  cutoff: Int,
  found: Train,
) {
  require safety.fits_line(line, :train(train))
    and is_path_for(line, occupancy, train, cutoff, found)
  claim safety.may_become(line, :train(train), cutoff, :train(found))
  claim occupancy.is_clear_of(:train(found), none)

  prove every index, leg in train.legs {
    if leg.enters < cutoff { found.legs[index] == leg }
  }
}

spec fn may_enter_at(train: Train, index: Int, cutoff: Int, minute: Int) -> Bool {
  planned = train.legs[index]
  if planned.enters < cutoff { return minute == planned.enters }
  minute >= cutoff and minute >= if index == 0 { planned.enters } else { planned.ready }
}

// A range of ways to run one leg, which differ only in when they enter its section.
data Run {
  entry: Span,
  minutes: Int,
  stops: Int,           // How often the train has stopped since it departed.
  waits_from: Minute?,  // If it starts from the siding, the earliest that it may have got there.
}

fn Run.exit(self) -> Span { @entry.later_by(@minutes) }

// Whether a run takes the right time, and any wait before it is allowed.
spec fn Run.starts_well(self, line: Line, occupancy: Occupancy, train: Train, index: Int) -> Bool {
  siding = train.siding_before(index)
  @minutes == minutes_needed(line, train, index, @waits_from is not none) and match @waits_from {
    some(from) => index > 0
      and from < @entry.from
      and may_wait(line, train, siding)
      and occupancy.is_free(2 * siding + 1, from, @entry.to)
    none => true
  }
}

// The runs that are open to the train on each of its legs, or none if a leg has none.
fn possible_runs(
  line: Line,
  occupancy: Occupancy,
  train: Train,
  cutoff: Minute,
  bounds: Span,
) -> List<List<Run>>? {
  require train.legs.size == line.sections.size
  claim if result is some(found) {
    found.size == train.legs.size and every index, runs in found {
      every run in runs {
        run.starts_well(line, occupancy, train, index)
          and run.entry.from <= run.entry.to
          and may_enter_at(train, index, cutoff, run.entry.from)
          and may_enter_at(train, index, cutoff, run.entry.to)
          and run.entry.from + run.minutes >= train.legs[index].earliest_exit
          and occupancy.is_free(
            2 * train.section_of(index),
            run.entry.from,
            run.entry.to + run.minutes,
          )
      }
    }
  }

  var by_leg = List<List<Run>>(), last_entry = bounds.to
  for index in 0..train.legs.size { last_entry -= running_minutes(line, train, index) }

  for index in 0..train.legs.size {
    window = entry_window(train, index, cutoff, last_entry)
    minutes = running_minutes(line, train, index)
    starts = if index == 0 {
      entry = Span { from: bounds.from, to: last_entry }
      List.filled(1, Run { entry, minutes, stops: 0, waits_from: none })
    } else {
      onward_runs(line, occupancy, train, index, by_leg[index - 1])
    }

    last_entry += minutes
    exit_window = Span { from: train.legs[index].earliest_exit, to: last_entry }
    runs = clear_runs(occupancy, train.section_of(index), starts, window, exit_window)
    if runs.is_empty() { return none }
    by_leg.push(without_redundant(runs))
  }

  by_leg
}

fn entry_window(train: Train, index: Int, cutoff: Minute, last_entry: Minute) -> Span {
  leg = train.legs[index]
  if leg.enters < cutoff { return Span { from: leg.enters, to: leg.enters } }
  Span { from: if index == 0 { leg.enters } else { max(leg.ready, cutoff) }, to: last_entry }
}

// The ways to go on into a leg from the one before it: straight through, or after a wait.
fn onward_runs(
  line: Line,
  occupancy: Occupancy,
  train: Train,
  index: Int,
  arrivals: [Run],
) -> List<Run> {
  require 0 < index < train.legs.size
  claim every run in result { run.starts_well(line, occupancy, train, index) }

  minutes = running_minutes(line, train, index)
  siding = train.siding_before(index)
  through = arrivals.map(arrival => Run {
    entry: arrival.exit(),
    minutes,
    stops: arrival.stops,
    waits_from: none,
  })

  if not may_wait(line, train, siding) { return through }

  var restarts = List<Run>()
  for arrival in arrivals {
    for opening in occupancy.openings(siding_track(siding), arrival.exit()) {
      restarts.push(Run {
        entry: Span { from: opening.from + 1, to: opening.to },
        minutes: minutes + stop_penalty(line, train),
        stops: arrival.stops + 1,
        waits_from: opening.from,
      })
    }
  }

  prove every run in restarts { run.starts_well(line, occupancy, train, index) }
  through + without_redundant(restarts)
}

// Drops each run whose exit times are all offered by another, with no more stops. The runs must be
// known to be clear, or be equally long, since otherwise the one that's kept may be the one that
// fails.
fn without_redundant(runs: [Run]) -> List<Run> {
  claim every run in result { runs.has(run) }

  var kept = List<Run>()
  var covered_until = List.filled(max_sidings + 1, Int.min_value())  // by number of stops
  for run in runs.sorted_by(run => (run.exit().from, run.stops)) {
    if covered_until[..=run.stops].any(minute => run.exit().to <= minute) { continue }
    covered_until[run.stops] = run.exit().to
    kept.push(run)
  }

  kept
}

// The parts of these runs that enter and leave within the windows, and find the section free.
fn clear_runs(
  occupancy: Occupancy,
  section: Int,
  runs: [Run],
  window: Span,
  exit_window: Span,
) -> List<Run> {
  claim every part in result {
    window.from <= part.entry.from <= part.entry.to <= window.to
      and exit_window.from <= part.entry.from + part.minutes
      and occupancy.is_free(2 * section, part.entry.from, part.entry.to + part.minutes)
      and any run in runs {
        part.minutes == run.minutes
          and part.waits_from == run.waits_from
          and run.entry.from <= part.entry.from
          and part.entry.to <= run.entry.to
      }
  }

  var clear = List<Run>()
  for run in runs {
    from = max(max(run.entry.from, window.from), exit_window.from - run.minutes)
    to = min(min(run.entry.to, window.to), exit_window.to - run.minutes)
    for opening in occupancy.openings(section_track(section), Span { from, to }) {
      entry = Span { from: opening.from, to: min(to, opening.to - run.minutes) }
      if entry.from <= entry.to { clear.push(Run { ..run, entry }) }
    }
  }

  clear
}

// Whether the leg at this index, with any wait before it, is one of the run's ways.
spec fn Run.includes(self, legs: [Leg], index: Int) -> Bool {
  leg = legs[index]
  @entry.from <= leg.enters <= @entry.to
    and leg.leaves == leg.enters + @minutes
    and (index == 0 or @follows(legs[index - 1].leaves, leg.enters))
}

spec fn Run.follows(self, arrival: Int, enters: Int) -> Bool {
  if @waits_from is some(from) { from <= arrival < enters } else { arrival == enters }
}

// Picks one time from each leg's runs, beginning with the last leg.
fn trace_back(train: Train, by_leg: [List<Run>], horizon: Minute) -> Train {
  proved require by_leg.size == train.legs.size
  proved require every runs in by_leg {
    every run in runs {
      run.entry.from <= run.entry.to
        and run.follows(run.waits_from else run.entry.from, run.entry.from)
    }
  }

  claim result.load == train.load and result.length_m == train.length_m
  claim result.legs.size == train.legs.size and result.arrival() <= horizon
  claim every index, leg in result.legs {
    leg == Leg { ..train.legs[index], enters: leg.enters, leaves: leg.leaves }
      and any run in by_leg[index] { run.includes(result.legs, index) }
  }

  var arrival = horizon
  for run in by_leg[by_leg.size - 1] { arrival = min(arrival, run.exit().from) }

  var legs = copy train.legs, wanted = Span { from: arrival, to: arrival }
  for index in reverse 0..by_leg.size {
    invariant every done in index + 1..legs.size {
      any chosen in by_leg[done] { chosen.includes(legs, done) }
    }

    invariant if index == legs.size {
      wanted.to <= horizon
    } else {
      legs[legs.size - 1].leaves <= horizon and any chosen in by_leg[index] {
        leg = legs[index]
        chosen.entry.from <= leg.enters <= chosen.entry.to
          and leg.leaves == leg.enters + chosen.minutes
          and chosen.follows(wanted.from, leg.enters)
          and chosen.follows(wanted.to, leg.enters)
      }
    }

    run = best_run(by_leg[index], wanted)
    leaves = min(run.exit().to, wanted.to)
    enters = leaves - run.minutes
    legs[index] = Leg { ..train.legs[index], enters, leaves }
    wanted = match run.waits_from {
      some(from) => Span { from, to: enters - 1 }
      none => Span { from: enters, to: enters }
    }
  }

  Train { ..train, legs }
}

// Of the runs that can end at a wanted time, the one with the fewest stops. On a tie it's the
// latest, which keeps waits short and leaves `depart_last` little to do.
fn best_run(runs: [Run], wanted: Span) -> Run {
  claim runs.has(result) and result.exit().from <= wanted.to and wanted.from <= result.exit().to

  fitting = runs.filter(run => run.exit().from <= wanted.to and wanted.from <= run.exit().to)
  fitting.min_by(run => (run.stops, -min(run.exit().to, wanted.to)))
    else panic("each run was made from one on the leg before")
}

pub fn may_wait(line: Line, train: Train, siding: Int) -> Bool {
  line.sidings[siding].length_m >= train.length_m
    and not (train.load is :loaded and line.sidings[siding].is_on_forbidden_slope)
}

pub fn stop_penalty(line: Line, train: Train) -> Int {
  if train.load is :loaded { line.stop_penalty_minutes } else { 0 }
}

// How long a leg takes if the train hasn't stopped before it.
pub fn running_minutes(line: Line, train: Train, index: Int) -> Int {
  section = line.sections[train.section_of(index)]
  usual = if train.load is :loaded { section.loaded_minutes } else { section.empty_minutes }
  usual + train.legs[index].lost_minutes
}
