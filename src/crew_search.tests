import ./booking { Booking }
import ./safety
import ./samples { non_stop_at, sample_line }

test "a crew starts once a train has cleared its last section" {
  occupancy = Occupancy.of(sample_line(), [non_stop_at(:loaded, 0)])
  crew = Crew { first_section: 1, last_section: 2, period: Span { from: 0, to: 60 } }
  expect earliest_period(occupancy, crew, 155)?.period == Span { from: 95, to: 155 }
  expect earliest_period(occupancy, crew, 154) is none
}

type SectionNumber = Int where 0 <= it <= 3
type Few = Int where 1 <= it <= 40

test "each crew gets the first minute that the safety rules allow" (
  wishes: [(SectionNumber, SectionNumber, Few, Few); 8],
) {
  sample = sample_line()
  var booked = List<Booking>()
  for (a, b, from, length) in wishes {
    var crew = Crew {
      first_section: min(a, b),
      last_section: max(a, b),
      period: Span { from, to: from + length },
    }

    found = earliest_period(Occupancy.of(sample, booked), crew, minutes.end_of_time)
    while not booked.all(other => safety.keep_apart(sample, :crew(crew), other)) {
      crew.period = crew.period.later_by(1)
    }

    expect found == crew
    booked.push(:crew(crew))
  }
}
