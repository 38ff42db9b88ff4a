// Controllers' reports of delays, from the request to its reply.
import error
import json { Json }
import tasks
import server/http { Request, Response }
import server/saved_state
import server/verbs { Verbs }
import ./access { Controller }
import ./delays { DelayError, DelayMinutes }
import ./line { Line, Name }
import ./minutes { Minute }
import ./reports { Delay, LeftTooSoon, NoWayOn, Revision }
import ./state { database, State }
import ./timetable
import ./turns { in_turn, Turn }
import ./views { BookingView, MeetingView, notice }

pub fn add_routes(edit router: http.Router<Text>) {
  // A report may move every open booking.
  router.with(http.Options { cpu: 10s }, group => group.write("POST /delays", report))
}

type SentDelay = departure(TrainDelay) | arrival(TrainDelay) | start(CrewDelay) | finish(CrewDelay)
SentDelay is Json { tag = :member("event") }

data TrainDelay { booking: Text, place: Name, minutes: DelayMinutes }
data CrewDelay { booking: Text, minutes: DelayMinutes }

// That's enough for everything that the longest line can hold at once.
type SentDelays = List<SentDelay> where 1 <= it.size <= 100

data Report is Json { delays: SentDelays }
data RevisionView is Json { notice: Text, changed: List<BookingView>, meetings: List<MeetingView> }

fn SentDelay.on(self, line: Line) -> Delay {
  match self {
    :departure(sent) => Delay {
      booking_id: sent.booking,
      event: :departure(views.place(line, "place", sent.place)),
      minutes: sent.minutes,
    }
    :arrival(sent) => Delay {
      booking_id: sent.booking,
      event: :arrival(views.place(line, "place", sent.place)),
      minutes: sent.minutes,
    }
    :start(sent) => Delay { booking_id: sent.booking, event: :start, minutes: sent.minutes }
    :finish(sent) => Delay { booking_id: sent.booking, event: :finish, minutes: sent.minutes }
  }
}

fn Report.delays_in(self, state: State) -> List<Delay> {
  line = timetable.line_of(state)
  @delays.map(delay => delay.on(line))
}

fn Report.revision_of(self, state: State, now: Minute) -> Revision {
  reports.revise(state, @delays_in(state), now)
}

// How long revising by priority may take before a held plan is saved without comparing the two.
// That leaves time to save a full plan and answer within 10 s.
const comparing_limit = 5s

// Returns none if the report is refused.
fn Report.work_out(self, request: Request, now: Minute) -> Revision? {
  held =
    database.read(request, state => reports.hold(state, @delays_in(state), now) catch _ { none })
  tasks.limit_waits(if held is none { forever } else { comparing_limit }, () => {
    database.read(request, state => some(@revision_of(state, now)) catch _ { none })
  }) catch out_of_time {
    held else fail out_of_time
  }
}

fn report(controller: Controller, request: Request, sent: Report) -> Response {
  // Nothing is worked out until the store has seen the request, and could have answered a repeat.
  claim before reports.hold(_, _, _) { saved_state.Database.write called }
  claim before reports.revise(_, _, _) { saved_state.Database.write called }

  in_turn(request, controller.caller, turn => save_report(turn, controller, request, sent))
}

fn save_report(turn: Turn, controller: Controller, request: Request, sent: Report) -> Response {
  // A long delay in a full plan takes seconds to work out, which is too long for a change. Any
  // refusal is left to the change, which sees the plan as it finally is.
  now = minutes.at_or_after(Clock.now())
  prepared = sent.work_out(request, now)

  turn.write(request, controller.caller, (state, _) => {
    // An earlier change may have been saved after its request gave up waiting for the disk.
    revision = match prepared {
      some(ready) if ready.still_applies_to(state) => ready
      else => sent.revision_of(state, now) catch failure {
        match failure {
          NoWayOn(refusal) => return views.conflict("no_safe_plan", no_safe_plan, refusal.bookings)
          LeftTooSoon(refusal) =>
            return views.conflict("no_safe_plan", left_too_soon, refusal.trains)
          DelayError(reason) => fail explain(reason)
          error.Error(other) => fail other
        }
      }
    }

    reports.save(edit state, revision)
    http.json_of(200, RevisionView {
      notice,
      changed: revision.changed.map(
        ((label, _)) => views.of_booking(
          state,
          revision.line,
          label.id,
          timetable.stored_row(state, label.id),
        )
      ),
      meetings: views.of_meetings(revision.line, state.ending_from(now), now),
    })
  })
}

const no_safe_plan = "Nothing was saved, as no safe plan was found for these bookings. Have them held or slowed, and report all of the delays together. A train that is standing in a siding can be reported as a late departure from there."

const left_too_soon = "Nothing was saved, as a train would have left before its turnaround ended. If it left late, or is still there, report its late departure together with these delays."

fn explain(reason: DelayError) -> error.Error {
  match reason {
    :no_such_event => error.bad_request("That booking has no such event.", code: "no_such_event")
    :too_old => error.conflict("That was planned for more than a day ago.", code: "too_old")
    :cannot_wait_there => error.conflict(
      "That train may not wait there. Report a late arrival instead.",
      code: "cannot_wait_there",
    )
  }
}
