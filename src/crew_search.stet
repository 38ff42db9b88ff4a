// Finds a crew its period.
import ./booking { Crew }
import ./line
import ./minutes { Minute, Span }
import ./occupancy { Occupancy }

// Moves a crew's period later, by as little as it takes for all of its track to be free. Returns
// none if it would then end after the deadline.
pub fn earliest_period(occupancy: Occupancy, crew: Crew, deadline: Minute) -> Crew? {
  var period = crew.period
  while period.to <= deadline {
    taken = obstacle(occupancy, crew, period) else return Crew { ..crew, period }
    period = period.later_by(taken.to + occupancy.margin - period.from)
  }

  none
}

fn obstacle(occupancy: Occupancy, crew: Crew, period: Span) -> Span? {
  for track in line.section_track(crew.first_section)..line.section_track(crew.last_section) + 1 {
    if occupancy.obstacle(track, period) is some(taken) { return taken }
  }

  none
}
