import ./samples { crew_at, sample_line }

fn openings_of(occupancy: Occupancy, from: Int, to: Int) -> List<(Int, Int)> {
  occupancy.openings(0, Span { from, to }).map(span => (span.from, span.to))
}

test "openings keep the margin on both sides" {
  occupancy = Occupancy.of(sample_line(), [
    crew_at(0, 0, 100, 110),
    crew_at(0, 0, 20, 30),
    crew_at(0, 0, 38, 50),
  ])
  expect openings_of(occupancy, 0, 200) == [(0, 15), (55, 95), (115, end_of_time)]
  expect openings_of(occupancy, 60, 60) == [(60, 95)]
  expect openings_of(occupancy, 16, 54) == []
}

test "a released track is free again" {
  var occupancy = Occupancy.of(sample_line(), [crew_at(0, 0, 20, 30), crew_at(0, 1, 38, 50)])
  occupancy.release(crew_at(0, 1, 38, 50))
  expect openings_of(occupancy, 0, 200) == [(0, 15), (35, end_of_time)]
}
