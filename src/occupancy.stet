// When each track is taken, kept in order so that a search finds its free times quickly.
import ./booking { Booking }
import ./line { Line, MarginMinutes, Track }
import ./minutes { end_of_time, Minute, Span }

// The times at which one track is taken.
type Calendar { spans: List<Span> = [] }
  claim every span in @spans { span.from <= span.to }
  claim every j in 0..@spans.size {
    every i in 0..j { @spans[i].to < @spans[j].from }
  }

spec fn Calendar.is_free(self, from: Int, to: Int, margin: Int) -> Bool {
  every taken in @spans { taken.to + margin <= from or to + margin <= taken.from }
}

spec fn Calendar.is_reserved(self, minute: Int) -> Bool {
  any span in @spans { span.from <= minute <= span.to }
}

// The position of the first span that doesn't end in good time for `minute`.
fn Calendar.first_reaching(self, minute: Int, margin: MarginMinutes) -> Int {
  claim 0 <= result <= @spans.size
  claim every i in 0..@spans.size { (i < result) == (@spans[i].to + margin <= minute) }

  @spans.partition_point(taken => taken.to + margin <= minute)
}

fn Calendar.obstacle(self, span: Span, margin: MarginMinutes) -> Span? {
  claim (result is none) == @is_free(span.from, span.to, margin)

  next = try @spans.get(@first_reaching(span.from, margin))
  if span.to + margin <= next.from { none } else { next }
}

// This asks only that spans don't overlap, since old ones may have been booked under a smaller
// margin.
fn Calendar.add(edit self, span: Span) {
  require span.from <= span.to and @obstacle(span, 1) is none

  claim @spans.has(span) and every taken in old @spans { @spans.has(taken) }
  claim every minute: Int {
    @is_reserved(minute) == ((old self).is_reserved(minute) or span.from <= minute <= span.to)
  }

  @spans.insert(@first_reaching(span.from, 1), span)
}

fn Calendar.remove(edit self, span: Span) {
  claim every minute: Int {
    @is_reserved(minute)
      == ((old self).is_reserved(minute) and not (span.from <= minute <= span.to))
  }

  removed = @spans.remove(@first_reaching(span.from, 1))
  if removed != span { panic("only what was reserved is released") }
}

pub type Occupancy { pub readonly margin: MarginMinutes, calendars: List<Calendar> }

// Whether this time is at least the margin away from every reservation of the track.
pub spec fn Occupancy.is_free(self, track: Int, from: Int, to: Int) -> Bool {
  0 <= track < @calendars.size and @calendars[track].is_free(from, to, @margin)
}

pub spec fn Occupancy.is_reserved(self, track: Int, minute: Int) -> Bool {
  0 <= track < @calendars.size and @calendars[track].is_reserved(minute)
}

pub spec fn Occupancy.is_for(self, line: Line) -> Bool {
  @margin == line.margin_minutes and @calendars.size == 2 * line.sections.size - 1
}

// Whether the booking is at least the margin away from everything that's reserved.
pub spec fn Occupancy.is_clear_of(self, booking: Booking, cutoff: Minute?) -> Bool {
  every track: Int, first: Int, second: Int {
    if takes(booking, track, first, cutoff) and @is_reserved(track, second) {
      first + @margin <= second or second + @margin <= first
    }
  }
}

pub spec fn takes(booking: Booking, track: Int, minute: Int, cutoff: Minute?) -> Bool {
  match cutoff {
    some(known) => booking.is_committed_to(track, minute, known)
    none => booking.occupies(track, minute)
  }
}

pub fn Occupancy.new(line: Line) -> Occupancy {
  claim result.is_for(line)
    and every track: Int, minute: Int { not result.is_reserved(track, minute) }

  Occupancy { margin: line.margin_minutes, calendars: List.filled(line.track_count(), Calendar {}) }
}

pub fn Occupancy.of(line: Line, bookings: [Booking]) -> Occupancy {
  claim result.is_for(line)
  claim every booking in bookings {
    every track in 0..line.track_count() {
      every minute: Int {
        if booking.occupies(track, minute) { result.is_reserved(track, minute) }
      }
    }
  }

  claim every track: Int, minute: Int {
    if result.is_reserved(track, minute) {
      any booking in bookings { booking.occupies(track, minute) }
    }
  }

  var occupancy = Occupancy(line)
  for booking in bookings { occupancy.reserve(booking) }
  occupancy
}

// With a cutoff, this and the next two deal only with what the booking has begun by then.
pub fn Occupancy.reserve(edit self, booking: Booking, cutoff: Minute? = none) {
  claim @margin == old @margin and @calendars.size == old @calendars.size
  claim every track in 0..@calendars.size {
    every minute: Int {
      @is_reserved(track, minute)
        == ((old self).is_reserved(track, minute) or takes(booking, track, minute, cutoff))
    }
  }

  claim every track, calendar in old @calendars {
    every span in calendar.spans { @calendars[track].spans.has(span) }
  }

  for track in 0..@calendars.size {
    // allow(slow-guard): the check is one binary search.
    if time_on(booking, track, cutoff) is some(span) { @calendars[track].add(span) }
  }
}

pub fn Occupancy.release(edit self, booking: Booking, cutoff: Minute? = none) {
  claim @margin == old @margin and @calendars.size == old @calendars.size
  claim every track in 0..@calendars.size {
    every minute: Int {
      @is_reserved(track, minute)
        == ((old self).is_reserved(track, minute) and not takes(booking, track, minute, cutoff))
    }
  }

  for track in 0..@calendars.size {
    if time_on(booking, track, cutoff) is some(span) { @calendars[track].remove(span) }
  }
}

pub fn Occupancy.has_room_for(self, booking: Booking, cutoff: Minute? = none) -> Bool {
  claim if result { @is_clear_of(booking, cutoff) }

  every track in 0..@calendars.size {
    not (time_on(booking, track, cutoff) is some(span) and @obstacle(track, span) is not none)
  }
}

fn time_on(booking: Booking, track: Track, cutoff: Minute?) -> Span? {
  claim every minute: Int {
    takes(booking, track, minute, cutoff)
      == (result is some(span) and span.from <= minute <= span.to)
  }

  if cutoff is some(minute) { booking.time_begun_on(track, minute) } else { booking.time_on(track) }
}

// The first reservation of this track that comes within the margin of `span`.
pub fn Occupancy.obstacle(self, track: Track, span: Span) -> Span? {
  claim (result is none) == @is_free(track, span.from, span.to)

  @calendars[track].obstacle(span, @margin)
}

// The free times on a track that are open to a booking which takes it during `entry`. Each lasts
// until the margin before the next reservation, which may be long after `entry`.
pub fn Occupancy.openings(self, track: Track, entry: Span) -> List<Span> {
  claim every opening in result {
    entry.from <= opening.from <= entry.to and @is_free(track, opening.from, opening.to)
  }

  calendar = @calendars[track]
  var openings = List<Span>(), from = entry.from
  for next in calendar.first_reaching(from, @margin)..calendar.spans.size {
    invariant entry.from <= from
    invariant every i in 0..calendar.spans.size {
      (i < next) == (calendar.spans[i].to + @margin <= from)
    }

    if from > entry.to { return openings }
    taken = calendar.spans[next]
    if from < taken.from - @margin { openings.push(Span { from, to: taken.from - @margin }) }
    from = taken.to + @margin
  }

  if from <= entry.to { openings.push(Span { from, to: end_of_time }) }
  openings
}
