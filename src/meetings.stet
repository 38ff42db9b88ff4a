// Where trains pass each other. That follows from their paths, so it isn't stored.
import ./booking { Booking, Load }
import ./line { Line }
import ./minutes { Minute, Span }

// In a crossing, the two trains are going opposite ways.
pub type MeetingKind = crossing | overtaking

// One train runs through a passing place while another waits in its siding. Both are positions in
// the list of bookings.
pub data Meeting {
  kind: MeetingKind,
  siding: Int,
  at: Minute,
  passing: Int,
  waiting: Int,
  wait: Span,
}

// The meetings from `now` on, in order of time.
pub fn upcoming(line: Line, bookings: [Booking], now: Minute) -> List<Meeting> {
  var meetings = List<Meeting>()
  for siding in 0..line.sidings.size { meetings.append(at_siding(bookings, siding)) }
  meetings.retain(meeting => meeting.at >= now)
  meetings.sort_by_int(meeting => meeting.at)
  meetings
}

data Visit { position: Int, load: Load, span: Span }

fn at_siding(bookings: [Booking], siding: Int) -> List<Meeting> {
  var waits = List<Visit>(), passes = List<Visit>()
  for position, booking in bookings {
    :train(train) = booking else continue
    visit = Visit { position, load: train.load, span: train.visit_to(siding) }
    if visit.span.from < visit.span.to { waits.push(visit) } else { passes.push(visit) }
  }

  // A siding holds one train, so only the last to have entered it can be there.
  waits.sort_by_int(wait => wait.span.from)
  passes.filter_map(pass => {
    at = pass.span.from
    wait = try waits[..waits.partition_point(each => each.span.from <= at)].last()
    if wait.span.to < at { return none }
    kind = if wait.load == pass.load { MeetingKind.overtaking } else { MeetingKind.crossing }
    Meeting { kind, siding, at, passing: pass.position, waiting: wait.position, wait: wait.span }
  })
}
