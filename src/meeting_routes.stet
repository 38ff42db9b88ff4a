// The list of meeting places.
import json { Json }
import server/http { Request, SignedIn }
import server/verbs { Verbs }
import ./minutes
import ./state { database }
import ./timetable
import ./views { MeetingView, notice }

pub fn add_routes(edit router: http.Router<Text>) { router.read("GET /meetings", list) }

data MeetingList is Json { notice: Text, meetings: List<MeetingView> }

fn list(_: SignedIn<Text>, request: Request) -> MeetingList {
  now = minutes.at_or_after(Clock.now())
  database.read(request, state => {
    meetings = views.of_meetings(timetable.line_of(state), state.ending_from(now), now)
    MeetingList { notice, meetings }
  })
}
