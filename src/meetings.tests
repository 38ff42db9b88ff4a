import ./samples { crew_at, non_stop_at, sample_line, train_at }

test "a train that waits for two others has two meetings, until each has happened" {
  bookings = [
    non_stop_at(:empty, 125),
    train_at(:empty, 2_000, [(15, 35), (35, 55), (190, 210), (215, 235)]),
    non_stop_at(:loaded, 0),
    non_stop_at(:loaded, 500),
    crew_at(0, 3, 300, 400),
  ]
  wait = Span { from: 55, to: 190 }
  crossing = Meeting { kind: :crossing, siding: 1, at: 60, passing: 2, waiting: 1, wait }
  overtaking = Meeting { kind: :overtaking, siding: 1, at: 165, passing: 0, waiting: 1, wait }
  expect upcoming(sample_line(), bookings, 60) == [crossing, overtaking]
  expect upcoming(sample_line(), bookings, 61) == [overtaking]
}
