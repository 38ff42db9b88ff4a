// Finds a crew its period.
import ./booking { Crew }
import ./line
import ./minutes { Minute, Span }
import ./occupancy { Occupancy }

// Moves a crew's period later, by as little as it takes for all of its track to be free. Returns
// none if it would then end after the deadline.
pub fn earliest_period(occupancy: Occupancy, crew: Crew, deadline: Minute) -> Crew? {
  claim if result is some(found) {
    found == Crew { ..crew, period: found.period }
      and found.period.to - found.period.from == crew.period.to - crew.period.from
      and crew.period.from <= found.period.from
      and found.period.to <= deadline
      and is_free(occupancy, crew, found.period.from, found.period.to)
  }

  // It passes over no time that would have done.
  claim every later: Int {
    if later >= 0
        and crew.period.to + later <= deadline
        and is_free(occupancy, crew, crew.period.from + later, crew.period.to + later) {
      result is some(found) and found.period.from <= crew.period.from + later
    }
  }

  var period = crew.period
  while period.to <= deadline {
    taken = obstacle(occupancy, crew, period) else return Crew { ..crew, period }
    period = period.later_by(taken.to + occupancy.margin - period.from)
  }

  none
}

spec fn is_free(occupancy: Occupancy, crew: Crew, from: Int, to: Int) -> Bool {
  every track in 2 * crew.first_section..2 * crew.last_section + 1 {
    occupancy.is_free(track, from, to)
  }
}

fn obstacle(occupancy: Occupancy, crew: Crew, period: Span) -> Span? {
  for track in line.section_track(crew.first_section)..line.section_track(crew.last_section) + 1 {
    if occupancy.obstacle(track, period) is some(taken) { return taken }
  }

  none
}
