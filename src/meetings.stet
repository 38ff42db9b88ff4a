// Where trains pass each other. That follows from their paths, so it isn't stored.
import ./booking { Booking, Load, Train }
import ./line { Line }
import ./minutes { Minute, Span }
import ./safety

// In a crossing, the two trains are going opposite ways.
pub type MeetingKind = crossing | overtaking

// One train runs through a passing place while another waits in its siding. Both are positions in
// the list of bookings.
pub data Meeting {
  kind: MeetingKind,
  siding: Int,
  at: Minute,
  passing: Int,
  waiting: Int,
  wait: Span,
}

pub spec fn Meeting.happens_in(self, bookings: [Booking]) -> Bool {
  visit_of(bookings, @waiting, @siding) is some(wait)
    and visit_of(bookings, @passing, @siding) is some(pass)
    and wait.span == @wait
    and @wait.from < @wait.to
    and pass.span == Span { from: @at, to: @at }
    and @wait.from <= @at <= @wait.to
    and (@kind is :crossing) == (wait.load != pass.load)
}

// The meetings from `now` on, in order of time.
pub fn upcoming(line: Line, bookings: [Booking], now: Minute) -> List<Meeting> {
  claim if safety.is_safe(line, bookings) {
    every meeting in result { meeting.happens_in(bookings) and meeting.at >= now }
  }

  claim if safety.is_safe(line, bookings) {
    every meeting: Meeting {
      if meeting.happens_in(bookings) and meeting.at >= now { result.has(meeting) }
    }
  }

  claim every j in 0..result.size {
    every i in 0..j { result[i].at <= result[j].at }
  }

  claim has_no_repeats(result)

  prove every siding in 0..line.sidings.size {
    if safety.is_safe(line, bookings) { is_used_in_turn(bookings, siding) }
  } by {
    a_siding_is_used_in_turn(line, bookings, siding)
  }

  var meetings = List<Meeting>()
  for siding in 0..line.sidings.size {
    invariant if safety.is_safe(line, bookings) {
      every meeting in meetings { meeting.happens_in(bookings) }
    }

    invariant every meeting: Meeting {
      if safety.is_safe(line, bookings)
          and meeting.happens_in(bookings)
          and meeting.siding < siding {
        meetings.has(meeting)
      }
    }

    invariant has_no_repeats(meetings) and every meeting in meetings { meeting.siding < siding }

    meetings.append(at_siding(bookings, siding))
  }

  meetings.retain(meeting => meeting.at >= now)
  meetings.sort_by_int(meeting => meeting.at)
  meetings
}

// A controller is told of a crossing for every loaded train and empty one that are out at once.
pub proof fn no_crossing_is_left_out(
  line: Line,
  bookings: [Booking],
  i: Int,
  j: Int,
  loaded: Train,
  empty: Train,
) {
  require safety.is_safe(line, bookings)
  require bookings.get(i) == Booking.train(loaded) and loaded.load is :loaded
  require bookings.get(j) == Booking.train(empty) and empty.load is :empty
  require loaded.departure() <= empty.arrival() and empty.departure() <= loaded.arrival()
  claim any meeting: Meeting {
    meeting.happens_in(bookings)
      and meeting.kind is :crossing
      and ((meeting.passing, meeting.waiting) == (i, j)
        or (meeting.passing, meeting.waiting) == (j, i))
  }

  safety.opposing_trains_cross_at_a_siding(line, loaded, empty)
  if range_list(0, line.sidings.size).find_where(siding => safety.cross_at(loaded, empty, siding))
      is some(siding) {
    (a, b) = (loaded.visit_to(siding), empty.visit_to(siding))
    prove Meeting {
      kind: :crossing,
      siding,
      at: a.from,
      passing: i,
      waiting: j,
      wait: b,
    }.happens_in(bookings)
      or Meeting {
        kind: :crossing,
        siding,
        at: b.from,
        passing: j,
        waiting: i,
        wait: a,
      }.happens_in(bookings)
  }
}

spec fn has_no_repeats(meetings: [Meeting]) -> Bool {
  every j in 0..meetings.size {
    every i in 0..j { meetings[i] != meetings[j] }
  }
}

data Visit { position: Int, load: Load, span: Span }

spec fn visit_of(bookings: [Booking], position: Int, siding: Int) -> Visit? {
  some(:train(train)) = bookings.get(position) else return none
  if not (0 <= siding < train.legs.size - 1) { return none }
  Visit { position, load: train.load, span: train.visit_to(siding) }
}

// No train leaves before it arrives, and no two stand in the siding at once.
spec fn is_used_in_turn(bookings: [Booking], siding: Int) -> Bool {
  every i in 0..bookings.size {
    if visit_of(bookings, i, siding)?.span is some(a) {
      a.from <= a.to and every j in 0..bookings.size {
        if i != j and visit_of(bookings, j, siding)?.span is some(b) {
          a.from == a.to or b.from == b.to or a.to < b.from or b.to < a.from
        }
      }
    }
  }
}

proof fn a_siding_is_used_in_turn(line: Line, bookings: [Booking], siding: Int) {
  require safety.is_safe(line, bookings) and 0 <= siding < line.sidings.size
  claim is_used_in_turn(bookings, siding)

  prove every i, first in bookings {
    every j, second in bookings {
      if i != j
          and visit_of(bookings, i, siding) is some(a)
          and visit_of(bookings, j, siding) is some(b) {
        minute = max(a.span.from, b.span.from)
        not (first.occupies(2 * siding + 1, minute) and second.occupies(2 * siding + 1, minute))
      }
    }
  }
}

fn at_siding(bookings: [Booking], siding: Int) -> List<Meeting> {
  claim every meeting in result {
    meeting.siding == siding
      and if is_used_in_turn(bookings, siding) { meeting.happens_in(bookings) }
  }

  claim if is_used_in_turn(bookings, siding) {
    every meeting: Meeting {
      if meeting.happens_in(bookings) and meeting.siding == siding { result.has(meeting) }
    }
  }

  claim has_no_repeats(result)

  (waits, passes) = visits_to(bookings, siding)
  var meetings = List<Meeting>()
  for done, pass in passes {
    invariant every meeting: Meeting {
      if is_used_in_turn(bookings, siding)
          and meeting.happens_in(bookings)
          and meeting.siding == siding {
        meetings.has(meeting)
          or any i in done..passes.size { passes[i].position == meeting.passing }
      }
    }

    invariant has_no_repeats(meetings) and every meeting in meetings {
      every i in done..passes.size { meeting.passing < passes[i].position }
    }

    at = pass.span.from
    wait = wait_during(waits, at) else continue
    kind = if wait.load == pass.load { MeetingKind.overtaking } else { MeetingKind.crossing }
    meetings.push(Meeting {
      kind,
      siding,
      at,
      passing: pass.position,
      waiting: wait.position,
      wait: wait.span,
    })
  }

  meetings
}

// The trains that wait in the siding, in order of time, and those that run through.
fn visits_to(bookings: [Booking], siding: Int) -> (List<Visit>, List<Visit>) {
  claim every wait in result.0 {
    visit_of(bookings, wait.position, siding) == wait and wait.span.from < wait.span.to
  }

  claim every pass in result.1 {
    visit_of(bookings, pass.position, siding) == pass and pass.span.from >= pass.span.to
  }

  claim every position in 0..bookings.size {
    if visit_of(bookings, position, siding) is some(visit) {
      result.0.has(visit) or result.1.has(visit)
    }
  }

  claim is_in_order(result.0)
  claim every j in 0..result.1.size {
    every i in 0..j { result.1[i].position < result.1[j].position }
  }

  var waits = List<Visit>(), passes = List<Visit>()
  for position, booking in bookings {
    :train(train) = booking else continue
    visit = Visit { position, load: train.load, span: train.visit_to(siding) }
    if visit.span.from < visit.span.to { waits.push(visit) } else { passes.push(visit) }
  }

  waits.sort_by_int(wait => wait.span.from)
  (waits, passes)
}

spec fn is_in_order(waits: [Visit]) -> Bool {
  every j in 0..waits.size {
    every i in 0..j { waits[i].span.from <= waits[j].span.from }
  }
}

// A siding holds one train, so only the last to have entered it can be there.
fn wait_during(waits: [Visit], minute: Minute) -> Visit? {
  proved require is_in_order(waits)
  claim if result is some(wait) { waits.has(wait) and wait.span.from <= minute <= wait.span.to }
  claim every wait in waits {
    if result is none and wait.span.from <= minute {
      any last in waits { wait.span.from <= last.span.from and last.span.to < minute }
    }
  }

  wait = try waits[..waits.partition_point(each => each.span.from <= minute)].last()
  if wait.span.to < minute { none } else { wait }
}
