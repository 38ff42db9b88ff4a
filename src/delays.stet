// What a reported delay does to the booking that it's about, before any other is considered.
import ./booking { Booking, Crew, Leg, Train, TurnaroundMinutes }
import ./line { Line }
import ./minutes { Minute, minutes_per_day, Span }
import ./safety
import ./train_search

pub type DelayMinutes = Int where 1 <= it <= 7 * minutes_per_day

// How long after its planned time an event can still be reported late.
pub const max_overdue_minutes = minutes_per_day

// A train departs from a place or arrives at one, and a crew starts or finishes. Places are
// numbered from the mine.
pub type Event = departure(Size) | arrival(Size) | start | finish

pub type DelayError = no_such_event | too_old | cannot_wait_there

// A booking that's about to be planned again. A late one is on its way on: from its event, it makes
// only its planned stops. What it began before the minute of the report has happened, and can't be
// changed.
pub data Draft {
  booking: Booking,
  is_late: Bool,
  planned: Span,  // Its period before the report.
  leader: Leader? = none,
}

// The train that a draft follows, by its position among the drafts.
pub data Leader { position: Int, turnaround_minutes: TurnaroundMinutes }

pub fn on_time(booking: Booking) -> Draft {
  Draft { booking, is_late: false, planned: booking.period() }
}

pub fn apply(
  line: Line,
  booking: Booking,
  event: Event,
  minutes: DelayMinutes,
  now: Minute,
) -> Draft {
  claim if succeeds {
    time_of(booking, event) is some(minute)
      and has_earliest_time(result.booking, event, minute + minutes)
  }

  // Being late never lets a booking have done anything sooner than was planned.
  claim every other: Event {
    if succeeds and time_of(booking, other) is some(minute) {
      has_earliest_time(result.booking, other, min(minute, now))
    }
  }

  // It's refused for these reasons, and no others.
  claim not safety.fits_line(line, booking) or match time_of(booking, event) {
    none => fails DelayError.no_such_event
    some(minute) => if is_forbidden_wait(line, booking, event) {
      fails DelayError.cannot_wait_there
    } else if now - minute > 24 * 60 {
      fails DelayError.too_old
    } else {
      succeeds
    }
  }

  claim if succeeds { result.is_late }
  claim if succeeds { booking.period().from <= result.booking.period().from }
  claim if succeeds and safety.fits_line(line, booking) {
    safety.fits_line(line, result.booking) and safety.keeps_its_terms(booking, result.booking)
  }

  // The event moves by exactly these minutes, and nothing before it moves at all.
  claim if succeeds
      and safety.fits_line(line, booking)
      and time_of(booking, event) is some(minute) {
    time_of(result.booking, event) is some(moved)
      and moved == minute + minutes
      and safety.agree_before(minute, booking, result.booking)
  }

  // Only a late departure adds a stop, and only at that place.
  claim if succeeds and safety.fits_line(line, booking) {
    every siding: Int {
      result.booking.stops_in(siding) is none
        or booking.stops_in(siding) is not none
        or (event is :departure(place) and place == siding + 1)
    }
  }

  // Only a late arrival loses running time, and only in the section before that place.
  claim if succeeds and booking is :train(was) {
    result.booking is :train(train) and every place in 0..line.sections.size + 1 {
      lost_before(train, place)
        == lost_before(was, place) + if event == :arrival(place) { minutes } else { 0 }
    }
  }

  (late, planned) = match (booking, event) {
    (:train(train), :departure(place)) =>
      depart_late(line, with_past_as_earliest(train, now), place, minutes)
    (:train(train), :arrival(place)) =>
      arrive_late(line, with_past_as_earliest(train, now), place, minutes)
    (:crew(crew), :start) => (with_period(crew, crew.period.later_by(minutes)), crew.period.from)
    (:crew(crew), :finish) =>
      (with_period(crew, Span { ..crew.period, to: crew.period.to + minutes }), crew.period.to)
    (:train(_), :start | :finish) | (:crew(_), :departure(_) | :arrival(_)) =>
      fail DelayError.no_such_event
  }

  if planned < now - max_overdue_minutes { fail DelayError.too_old }
  Draft { booking: late, is_late: true, planned: booking.period() }
}

// Records a late train's past as its earliest times, so that the store refuses any move that puts
// it sooner.
fn with_past_as_earliest(take train: Train, now: Minute) -> Train {
  claim safety.keeps_its_terms(:train(old train), :train(result))
  claim every index, leg in result.legs {
    leg == Leg { ..(old train).legs[index], ready: leg.ready, earliest_exit: leg.earliest_exit }
      and min(leg.enters, now) <= leg.ready
      and min(leg.leaves, now) <= leg.earliest_exit
  }

  claim every minute: Int {
    safety.agree_before(minute, :train(old train), :train(result))
  }

  claim every line: Line {
    if safety.fits_line(line, :train(old train)) { safety.fits_line(line, :train(result)) }
  }

  for edit leg in train.legs {
    leg.ready = max(leg.ready, min(leg.enters, now))
    leg.earliest_exit = max(leg.earliest_exit, min(leg.leaves, now))
  }

  train
}

// Keeps the train at a place for longer. Also returns when it should have left.
fn depart_late(line: Line, train: Train, place: Size, minutes: DelayMinutes) -> (Booking, Minute) {
  claim if succeeds and safety.fits_line(line, :train(train)) {
    safety.fits_line(line, result.0)
      and safety.keeps_its_terms(:train(train), result.0)
      and safety.agree_before(result.1, :train(train), result.0)
  }

  index = legs_before(train, place)
  leg = train.legs.get(index) else fail DelayError.no_such_event

  is_new_stop = index > 0 and not train.stops_before(index)
  if is_new_stop and not train_search.may_wait(line, train, train.siding_before(index)) {
    fail DelayError.cannot_wait_there
  }

  penalty = if is_new_stop { train_search.stop_penalty(line, train) } else { 0 }
  enters = leg.enters + minutes
  late = Leg { ..leg, enters, leaves: leg.leaves + minutes + penalty, ready: enters }
  (:train(with_late_leg(line, train, index, late)), leg.enters)
}

// Keeps the train in the section before a place for longer. Also returns when it should have
// arrived.
fn arrive_late(line: Line, train: Train, place: Size, minutes: DelayMinutes) -> (Booking, Minute) {
  claim if succeeds and safety.fits_line(line, :train(train)) {
    safety.fits_line(line, result.0)
      and safety.keeps_its_terms(:train(train), result.0)
      and safety.agree_before(result.1, :train(train), result.0)
  }

  index = legs_before(train, place) - 1
  leg = train.legs.get(index) else fail DelayError.no_such_event

  leaves = leg.leaves + minutes
  late = Leg { ..leg, leaves, earliest_exit: leaves, lost_minutes: leg.lost_minutes + minutes }
  (:train(with_late_leg(line, train, index, late)), leg.leaves)
}

fn legs_before(train: Train, place: Size) -> Int {
  if train.load is :loaded { place } else { train.legs.size - place }
}

// After the late leg, the train makes up what it can at its planned stops.
fn with_late_leg(line: Line, train: Train, index: Int, late: Leg) -> Train {
  claim result == Train { ..train, legs: result.legs } and result.legs.size == train.legs.size
  claim result.legs[index] == late and every at, leg in result.legs {
    (at >= index or leg == train.legs[at])
      and (at <= index or leg == Leg { ..train.legs[at], enters: leg.enters, leaves: leg.leaves })
  }

  claim if safety.fits_line(line, :train(train)) {
    arrives = train.legs.get(index - 1)?.leaves else late.enters
    not is_workable(line, train, index, arrives, late) or safety.fits_line(line, :train(result))
  }

  var legs = copy train.legs
  legs[index] = late
  for next in index + 1..legs.size {
    invariant every done in index + 1..next {
      if safety.fits_line(line, :train(train)) and late.leaves >= train.legs[index].leaves {
        is_workable(line, train, done, legs[done - 1].leaves, legs[done])
      }
    }

    legs[next] = onward_leg(line, train, next, legs[next - 1].leaves)
  }

  Train { ..train, legs }
}

// Whether a train that gets to the leg at `index` at that minute may run it like this, and isn't
// then ahead of its plan.
spec fn is_workable(line: Line, train: Train, index: Int, arrives: Int, leg: Leg) -> Bool {
  planned = train.legs.get(index) else return false
  stops = arrives < leg.enters
  max(arrives, leg.ready) <= leg.enters
    and max(planned.leaves, leg.earliest_exit) <= leg.leaves
    and leg.leaves - leg.lost_minutes
      == leg.enters + safety.minutes_needed(line, train, index, stops) - planned.lost_minutes
    and (not stops or safety.can_stand_in(line.sidings[train.siding_before(index)], train))
}

// A train that reaches this leg late runs through, unless that would put it ahead of its plan. It
// then makes its planned stop, for a minute at least.
fn onward_leg(line: Line, train: Train, index: Int, arrives: Minute) -> Leg {
  require index > 0
  claim result == Leg { ..train.legs[index], enters: result.enters, leaves: result.leaves }
  claim if safety.fits_line(line, :train(train)) and arrives >= train.legs[index - 1].leaves {
    is_workable(line, train, index, arrives, result)
  }

  planned = train.legs[index]
  leaves = arrives + train_search.running_minutes(line, train, index)
  if leaves >= planned.leaves { return Leg { ..planned, enters: arrives, leaves } }

  late = max(arrives + 1 - planned.enters, 0)
  Leg { ..planned, enters: planned.enters + late, leaves: planned.leaves + late }
}

fn with_period(crew: Crew, period: Span) -> Booking { :crew(Crew { ..crew, period }) }

// ## Why a report is never undone

// The leg that begins with this departure, or ends with this arrival.
spec fn leg_with(train: Train, event: Event) -> Leg? {
  match (train.load, event) {
    (:loaded, :departure(place)) => train.legs.get(place)
    (:loaded, :arrival(place)) => train.legs.get(place - 1)
    (:empty, :departure(place)) => train.legs.get(train.legs.size - place)
    (:empty, :arrival(place)) => train.legs.get(train.legs.size - place - 1)
    (_, :start | :finish) => none
  }
}

spec fn lost_before(train: Train, place: Size) -> Int {
  leg_with(train, :arrival(place))?.lost_minutes else 0
}

// Whether this is a departure from a siding that's too short, or a loaded train's from a slope.
spec fn is_forbidden_wait(line: Line, booking: Booking, event: Event) -> Bool {
  booking is :train(train)
    and event is :departure(place)
    and line.sidings.get(place - 1) is some(siding)
    and not safety.can_stand_in(siding, train)
}

// When an event is planned for, if the booking has it.
pub spec fn time_of(booking: Booking, event: Event) -> Minute? {
  match (booking, event) {
    (:train(train), :departure(_)) => leg_with(train, event)?.enters
    (:train(train), :arrival(_)) => leg_with(train, event)?.leaves
    (:crew(crew), :start) => crew.period.from
    (:crew(crew), :finish) => crew.period.to
    else => none
  }
}

// Whether the booking records that the event can't be before this minute.
pub spec fn has_earliest_time(booking: Booking, event: Event, minute: Int) -> Bool {
  match booking {
    :train(train) => leg_with(train, event) is some(leg)
      and minute <= if event is :departure(_) { leg.ready } else { leg.earliest_exit }
    :crew(_) => time_of(booking, event) is some(planned) and minute <= planned
  }
}

// A move that passes the store's checks keeps the event that late, and so does the next.
pub proof fn a_report_outlasts_a_move(
  line: Line,
  before: Booking,
  after: Booking,
  event: Event,
  minute: Int,
) {
  require has_earliest_time(before, event, minute)
  require safety.keeps_its_terms(before, after) and safety.fits_line(line, after)
  claim time_of(after, event) is some(planned) and minute <= planned
  claim has_earliest_time(after, event, minute)
}
