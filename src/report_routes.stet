// Controllers' reports of delays, from the request to its reply.
import error
import json { Json }
import tasks
import server/http { Request, Response }
import server/saved_state
import server/verbs { Verbs }
import ./access { Controller }
import ./delays { DelayError, DelayMinutes }
import ./line { Line, Name }
import ./minutes { Minute }
import ./reports { Delay, LeftTooSoon, NoWayOn, Report, Revision }
import ./state { database, State }
import ./timetable
import ./turns { in_turn }
import ./views { BookingView, MeetingView, notice }

pub fn add_routes(edit router: http.Router<Text>) {
  // A report may move every open booking.
  router.with(http.Options { cpu: 10s }, group => group.write("POST /delays", report))
}

type SentDelay = departure(TrainDelay) | arrival(TrainDelay) | start(CrewDelay) | finish(CrewDelay)
SentDelay is Json { tag = :member("event") }

data TrainDelay { booking: Text, place: Name, minutes: DelayMinutes }
data CrewDelay { booking: Text, minutes: DelayMinutes }

// That's enough for everything that the longest line can hold at once.
type SentDelays = List<SentDelay> where 1 <= it.size <= 100

data SentReport is Json { delays: SentDelays }

fn SentDelay.on(self, line: Line) -> Delay {
  match self {
    :departure(sent) => Delay {
      booking_id: sent.booking,
      event: :departure(views.place(line, "place", sent.place)),
      minutes: sent.minutes,
    }
    :arrival(sent) => Delay {
      booking_id: sent.booking,
      event: :arrival(views.place(line, "place", sent.place)),
      minutes: sent.minutes,
    }
    :start(sent) => Delay { booking_id: sent.booking, event: :start, minutes: sent.minutes }
    :finish(sent) => Delay { booking_id: sent.booking, event: :finish, minutes: sent.minutes }
  }
}

fn SentReport.delays_in(self, state: State) -> List<Delay> {
  line = timetable.line_of(state)
  @delays.map(delay => delay.on(line))
}

fn report(controller: Controller, request: Request, sent: SentReport) -> Response {
  // Nothing is worked out until the store has seen the request, and could have answered a repeat.
  claim before Report.new(_, _, _) { saved_state.Database.write called }
  claim before Report.held_revision(_) { saved_state.Database.write called }
  claim before Report.revision_without_held_plan(_) { saved_state.Database.write called }

  in_turn(request, controller.caller, turn => {
    now = minutes.at_or_after(Clock.now())
    prepared = prepare(request, sent, now)
    turn.write(
      request,
      controller.caller,
      (state, _) => save_and_reply(edit state, sent, prepared, now),
    )
  })
}

// A long delay in a full plan takes seconds to work out, which is too long for a change. So this
// takes the steps of `reports.revise` beforehand, in reads, which let other requests go on and can
// be stopped. It returns none for a refusal, which is left to the change.
fn prepare(request: Request, sent: SentReport, now: Minute) -> Revision? {
  applied = try database.read(request, state => {
    some(Report(state, sent.delays_in(state), now)) catch _ { none }
  })

  held = database.read(request, _ => applied.held_revision())
  reports.choose(held, limit => tasks.limit_waits(limit, () => {
    database.read(request, _ => applied.revision_without_held_plan())
  })) catch failure {
    match failure {
      NoWayOn(_) | LeftTooSoon(_) => return none
      error.Error(out_of_time) => fail out_of_time
    }
  }
}

data RevisionView is Json { notice: Text, changed: List<BookingView>, meetings: List<MeetingView> }

// This sees the plan as it finally is. That may not be what was prepared for, since an earlier
// change may have been saved after its request gave up waiting for the disk.
fn save_and_reply(
  edit state: State,
  sent: SentReport,
  prepared: Revision?,
  now: Minute,
) -> Response {
  revision = match prepared {
    some(ready) if ready.still_applies_to(state) => ready
    else => reports.revise(state, sent.delays_in(state), now) catch failure {
      match failure {
        NoWayOn(refusal) => return views.conflict("no_safe_plan", no_way_on, refusal.bookings)
        LeftTooSoon(refusal) => return views.conflict("no_safe_plan", left_too_soon, refusal.trains)
        DelayError(reason) => fail explain(reason)
        error.Error(other) => fail other
      }
    }
  }

  reports.save(edit state, revision)
  http.json_of(200, RevisionView {
    notice,
    changed: revision.changed.map(((label, _)) => {
      views.of_booking(state, revision.line, label.id, timetable.stored_row(state, label.id))
    }),
    meetings: views.of_meetings(revision.line, state.ending_from(now), now),
  })
}

const no_way_on = "Nothing was saved, as no safe plan was found for these bookings. Have them held or slowed, and report all of the delays together. A train that is standing in a siding can be reported as a late departure from there."

const left_too_soon = "Nothing was saved, as a train would have left before its turnaround ended. If it left late, or is still there, report its late departure together with these delays."

fn explain(reason: DelayError) -> error.Error {
  match reason {
    :no_such_event => error.bad_request("That booking has no such event.", code: "no_such_event")
    :too_old => error.conflict("That was planned for more than a day ago.", code: "too_old")
    :cannot_wait_there => error.conflict(
      "That train may not wait there. Report a late arrival instead.",
      code: "cannot_wait_there",
    )
  }
}
