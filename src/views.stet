// The plan as clients see it, with places by name and times in UTC.
import error
import json { Json }
import time { Timestamp }
import server/http
import ./booking { Load, Train }
import ./line { Line }
import ./meetings { MeetingKind }
import ./minutes { Minute, timestamp }
import ./state { Excerpt, Label, Row, State }

// The number of the place that a request names in `field`.
pub fn place(line: Line, field: Str, name: Str) -> Size {
  error.check_field(field, line.place_names().find_where(each => each == name), "isn't on the line")
}

pub type BookingView = train(TrainView) | maintenance(MaintenanceView)
pub BookingView is Json { tag = :member("kind") }

pub data TrainView {
  id: Text,
  name: Text,
  load: Load,
  length_m: Int,
  departs: Timestamp,
  arrives: Timestamp,
  finish_by: Timestamp?,
  overrun_minutes: Int?,
  follows: Text?,
  turnaround_minutes: Int?,
  followed_by: Text?,
  sidings: List<VisitView>,
}

pub data VisitView { name: Text, arrives: Timestamp, departs: Timestamp, waits_minutes: Int }

pub data MaintenanceView {
  id: Text,
  name: Text,
  from: Text,
  to: Text,
  starts: Timestamp,
  ends: Timestamp,
  finish_by: Timestamp?,
  overrun_minutes: Int?,
}

pub fn of_booking(state: State, line: Line, id: Str, row: Row) -> BookingView {
  (finish_by, overrun_minutes) = (row.finish_by.map(timestamp), row.overrun_minutes())
  link = state.links.get(id)
  match row.booking {
    :train(train) => :train(TrainView {
      id,
      name: row.name,
      load: train.load,
      length_m: train.length_m,
      departs: timestamp(train.departure()),
      arrives: timestamp(train.arrival()),
      finish_by,
      overrun_minutes,
      follows: link?.leader,
      turnaround_minutes: link?.turnaround_minutes,
      followed_by: state.follower_of(id),
      sidings: List.filled_by(
        line.sidings.size,
        leg => of_visit(line, train, train.siding_before(leg + 1)),
      ),
    })
    :crew(crew) => :maintenance(MaintenanceView {
      id,
      name: row.name,
      from: line.place_names()[crew.first_section],
      to: line.place_names()[crew.last_section + 1],
      starts: timestamp(crew.period.from),
      ends: timestamp(crew.period.to),
      finish_by,
      overrun_minutes,
    })
  }
}

fn of_visit(line: Line, train: Train, siding: Int) -> VisitView {
  visit = train.visit_to(siding)
  VisitView {
    name: line.sidings[siding].name,
    arrives: timestamp(visit.from),
    departs: timestamp(visit.to),
    waits_minutes: visit.to - visit.from,
  }
}

// This goes with every list of meetings.
pub const notice = "For planning purposes only. This is not an authority to move."

pub data MeetingView {
  siding: Text,
  at: Timestamp,
  kind: MeetingKind,
  passing: Label,
  waiting: Label,
  waits_from: Timestamp,
  waits_until: Timestamp,
}

pub fn of_meetings(line: Line, plan: Excerpt, now: Minute) -> List<MeetingView> {
  meetings.upcoming(line, plan.bookings, now).map(meeting => MeetingView {
    siding: line.sidings[meeting.siding].name,
    at: timestamp(meeting.at),
    kind: meeting.kind,
    passing: plan.labels[meeting.passing],
    waiting: plan.labels[meeting.waiting],
    waits_from: timestamp(meeting.wait.from),
    waits_until: timestamp(meeting.wait.to),
  })
}

data ConflictView is Json { error: Text, message: Text, bookings: List<Label> }

// A 409 in the same form as other errors, which also names some bookings.
pub fn conflict(code: Str, message: Str, bookings: [Label]) -> http.Response {
  http.json(409, json.encode(ConflictView { error: code, message, bookings }))
}
