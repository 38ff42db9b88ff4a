// What can be booked, and where it is at each time.
import server/store
import ./line { Metres, Track }
import ./minutes { Minute, minutes_per_day, Span }

pub type Booking = train(Train) | crew(Crew)

// A loaded train runs from the mine to the port, and an empty one runs back.
pub type Load = loaded | empty

// A train's passage through one section.
pub data Leg {
  enters: Minute,
  leaves: Minute,
  ready: Minute,           // No plan may have it enter before this.
  earliest_exit: Minute,   // Nor leave before this.
  lost_minutes: Size = 0,  // What controllers have reported that it loses in the section.
}

pub Leg is store.Row {
  version = 2

  // Version 1 didn't keep the time of a reported arrival, so its planned time stands in for that.
  fn upgrade(take old: LegV1) -> Leg {
    Leg {
      enters: old.enters,
      leaves: old.leaves,
      ready: old.ready,
      earliest_exit: if old.lost_minutes > 0 { old.leaves } else { old.ready },
      lost_minutes: old.lost_minutes,
    }
  }
}

data LegV1 { enters: Minute, leaves: Minute, ready: Minute, lost_minutes: Size = 0 }
pub LegV1 is store.Row

// A train has a leg for each section, in the order that it reaches them.
pub data Train { load: Load, length_m: Metres, legs: List<Leg> } where legs.size >= 1

// A crew has these sections, and the sidings between them, for the whole period.
pub data Crew { first_section: Size, last_section: Size, period: Span }
  where first_section <= last_section

// The time between a leader's arrival and its follower's departure, for loading or unloading.
pub type TurnaroundMinutes = Int where 0 <= it <= 7 * minutes_per_day

pub fn Train.section_of(self, leg: Int) -> Int {
  if @load is :loaded { leg } else { @legs.size - 1 - leg }
}

pub fn Train.siding_before(self, leg: Int) -> Int {
  if @load is :loaded { leg - 1 } else { @legs.size - 1 - leg }
}

pub fn Train.stops_before(self, leg: Int) -> Bool {
  leg > 0 and @legs[leg - 1].leaves < @legs[leg].enters
}

pub fn Train.stop_count(self) -> Int {
  List.filled_by(@legs.size, leg => leg).count(leg => @stops_before(leg))
}

// From when the train reaches a siding until it goes on, which is at once if it runs through.
pub fn Train.visit_to(self, siding: Int) -> Span {
  next_leg = if @load is :loaded { siding + 1 } else { @legs.size - 1 - siding }
  Span { from: @legs[next_leg - 1].leaves, to: @legs[next_leg].enters }
}

pub fn Train.departure(self) -> Minute { @legs[0].enters }
pub fn Train.arrival(self) -> Minute { @legs[@legs.size - 1].leaves }

// The same run at a later time. The earliest times that reports have set stay as they are.
pub fn Train.later_by(self, minutes: Size) -> Train {
  claim result.is_later_than(self, minutes)

  legs = @legs.map(leg => Leg { ..leg, enters: leg.enters + minutes, leaves: leg.leaves + minutes })
  Train { ..self, legs }
}

pub spec fn Train.is_later_than(self, was: Train, minutes: Int) -> Bool {
  self == Train { ..was, legs: @legs }
    and @legs.size == was.legs.size
    and every index, leg in @legs {
      leg == Leg { ..was.legs[index], enters: leg.enters, leaves: leg.leaves }
        and leg.enters == was.legs[index].enters + minutes
        and leg.leaves == was.legs[index].leaves + minutes
    }
}

// From when the booking takes its first track until it leaves its last.
pub fn Booking.period(self) -> Span {
  match self {
    :train(train) => Span { from: train.departure(), to: train.arrival() }
    :crew(crew) => crew.period
  }
}

// What it means for a booking to be on a track at some minute.
pub spec fn Booking.occupies(self, track: Int, minute: Int) -> Bool {
  match self {
    :crew(crew) => 2 * crew.first_section <= track <= 2 * crew.last_section
      and crew.period.from <= minute <= crew.period.to
    :train(train) => {
      // How many tracks it has passed before this one.
      passed = if train.load is :loaded { track } else { 2 * (train.legs.size - 1) - track }
      if not (0 <= passed < 2 * train.legs.size - 1) { return false }
      leg = train.legs[passed / 2]
      if passed % 2 == 0 { return leg.enters <= minute <= leg.leaves }
      next = train.legs[passed / 2 + 1]
      leg.leaves < next.enters and leg.leaves <= minute <= next.enters
    }
  }
}

// When a train comes into a siding, if it stops there.
pub spec fn Booking.stops_in(self, siding: Int) -> Minute? {
  :train(train) = self else return none
  if not (0 <= siding < train.legs.size - 1) { return none }
  visit = train.visit_to(siding)
  if visit.from < visit.to { visit.from } else { none }
}

// Whether it's there at that minute however it's planned from `cutoff` on.
pub spec fn Booking.is_committed_to(self, track: Int, minute: Int, cutoff: Int) -> Bool {
  is_wait = self is :train(_) and track % 2 == 1
  @occupies(track, minute)
    and (minute < cutoff or (@occupies(track, cutoff - 1) and (minute == cutoff or not is_wait)))
}

// When the booking occupies a track, if it does.
pub fn Booking.time_on(self, track: Track) -> Span? {
  require track >= 0
  claim every minute: Int {
    @occupies(track, minute) == (result is some(span) and span.from <= minute <= span.to)
  }

  match self {
    :train(train) => train.time_on(track)
    :crew(crew) => crew.time_on(track)
  }
}

// The part of that time which can no longer be planned otherwise at `cutoff`. A leg or a crew's
// work goes on to its end once it has begun, but a wait can still be cut short.
pub fn Booking.time_begun_on(self, track: Track, cutoff: Minute) -> Span? {
  claim every minute: Int {
    @is_committed_to(track, minute, cutoff)
      == (result is some(begun) and begun.from <= minute <= begun.to)
  }

  span = try @time_on(track)
  if span.from >= cutoff { return none }
  is_wait = self is :train(_) and line.is_siding(track)
  if is_wait { Span { ..span, to: min(span.to, cutoff) } } else { span }
}

// A train that runs through a passing place stays on the main line, and leaves the siding free.
pub fn Train.time_on(self, track: Track) -> Span? {
  if not line.is_siding(track) {
    leg = @legs[@section_of(track / 2)]  // Legs and sections map to each other the same way.
    return Span { from: leg.enters, to: leg.leaves }
  }

  visit = @visit_to(track / 2)
  if visit.from < visit.to { visit } else { none }
}

pub fn Crew.time_on(self, track: Track) -> Span? {
  is_taken = line.section_track(@first_section) <= track <= line.section_track(@last_section)
  if is_taken { @period } else { none }
}
