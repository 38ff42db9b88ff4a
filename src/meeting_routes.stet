// The list of meeting places, and the reports of delays that revise it.
import error
import json { Json }
import server/http { Request, Response, SignedIn }
import server/verbs { Verbs }
import ./access { Controller }
import ./delays { DelayError, DelayMinutes }
import ./line { Line, Name }
import ./minutes
import ./state { database }
import ./timetable { Delay, Obstructed }
import ./views { BookingView, MeetingView }

pub fn add_routes(edit router: http.Router<Text>) {
  router.read("GET /meetings", list)
  router.write("POST /delays", report)
}

const notice = "For planning purposes only. This is not an authority to move."

data MeetingList is Json { notice: Text, meetings: List<MeetingView> }

fn list(_: SignedIn<Text>, request: Request) -> MeetingList {
  now = minutes.at_or_after(Clock.now())
  database.read(request, state => {
    meetings = views.of_meetings(timetable.line_of(state), state.ending_from(now), now)
    MeetingList { notice, meetings }
  })
}

type SentDelay = departure(TrainDelay) | arrival(TrainDelay) | start(CrewDelay) | finish(CrewDelay)
SentDelay is Json { tag = :member("event") }

data TrainDelay { booking: Text, place: Name, minutes: DelayMinutes }
data CrewDelay { booking: Text, minutes: DelayMinutes }

// That's enough for everything that the longest line can hold at once.
type SentDelays = List<SentDelay> where 1 <= it.size <= 100

data Report is Json { delays: SentDelays }
data Revision is Json { notice: Text, changed: List<BookingView>, meetings: List<MeetingView> }

fn SentDelay.on(self, line: Line) -> Delay {
  match self {
    :departure(sent) => Delay {
      booking_id: sent.booking,
      event: :departure(views.place(line, "place", sent.place)),
      minutes: sent.minutes,
    }
    :arrival(sent) => Delay {
      booking_id: sent.booking,
      event: :arrival(views.place(line, "place", sent.place)),
      minutes: sent.minutes,
    }
    :start(sent) => Delay { booking_id: sent.booking, event: :start, minutes: sent.minutes }
    :finish(sent) => Delay { booking_id: sent.booking, event: :finish, minutes: sent.minutes }
  }
}

fn report(controller: Controller, request: Request, sent: Report) -> Response {
  database.write(request, controller.caller, (state, tx) => {
    now = minutes.at_or_after(tx.now)
    line = timetable.line_of(state)
    reported = sent.delays.map(delay => delay.on(line))
    changed = timetable.report_delays(edit state, reported, now) catch failure {
      match failure {
        Obstructed(refusal) => return views.conflict("no_safe_plan", no_safe_plan, refusal.by)
        DelayError(reason) => fail explain(reason)
        error.Error(other) => fail other
      }
    }

    http.json_of(200, Revision {
      notice,
      changed: changed.map(((label, booking)) => views.of_booking(line, label, booking)),
      meetings: views.of_meetings(line, state.ending_from(now), now),
    })
  })
}

const no_safe_plan = "Nothing was saved, as no safe plan was found for these bookings. Have them held or slowed, and report all of the delays together."

fn explain(reason: DelayError) -> error.Error {
  match reason {
    :no_such_event => error.bad_request("That booking has no such event.", code: "no_such_event")
    :too_old => error.conflict("That was planned for more than a day ago.", code: "too_old")
    :cannot_wait_there => error.conflict(
      "That train may not wait there. Report a late arrival instead.",
      code: "cannot_wait_there",
    )
  }
}
