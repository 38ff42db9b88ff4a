// The line and the bookings that the examples in the other tests use.
import ./booking { Booking, Crew, Leg, Load, Train }
import ./delays { DelayMinutes, Draft, Event }
import ./line { Line, Metres, Section, Siding }
import ./minutes { Minute, Span }

// Mine, Ash, Birch, Cedar, port. Ash is on a forbidden slope, and Cedar is short. Each section
// takes a loaded train 30 minutes, and an empty one 20.
pub fn sample_line() -> Line {
  Line {
    sections: List.filled(4, Section { loaded_minutes: 30, empty_minutes: 20 }),
    sidings: [
      Siding { name: "Ash", length_m: 3_000, is_on_forbidden_slope: true },
      Siding { name: "Birch", length_m: 3_000, is_on_forbidden_slope: false },
      Siding { name: "Cedar", length_m: 1_500, is_on_forbidden_slope: false },
    ],
    margin_minutes: 5,
    stop_penalty_minutes: 8,
  }
}

// The line of README.md's example, where Ash is on a forbidden slope.
pub fn readme_line(slope: Str? = "Ash") -> Line {
  line_with([(30, 20), (30, 20), (30, 20)], slope, penalty: 8)
}

// A line with these loaded and empty minutes, whose sidings are all of 3,000 m.
pub fn line_with(minutes: [(Int, Int)], slope: Str?, penalty: Int, margin: Int = 5) -> Line {
  Line {
    sections: minutes.map(((loaded_minutes, empty_minutes)) => Section {
      loaded_minutes,
      empty_minutes,
    }),
    sidings: ["Ash", "Birch", "Cedar"][..minutes.size - 1].map(name => Siding {
      name,
      length_m: 3_000,
      is_on_forbidden_slope: slope == some(name),
    }),
    margin_minutes: margin,
    stop_penalty_minutes: penalty,
  }
}

// A train with the times at which it enters and leaves each section.
pub fn train_at(load: Load, length_m: Metres, times: [(Int, Int)]) -> Booking {
  ready = times[0].0
  legs = times.map(((enters, leaves)) => Leg { enters, leaves, ready, earliest_exit: ready })
  :train(Train { load, length_m, legs })
}

pub fn non_stop_at(load: Load, departure: Int, length_m: Metres = 2_000) -> Booking {
  running = if load is :loaded { 30 } else { 20 }
  train_at(
    load,
    length_m,
    List.filled_by(4, i => (departure + i * running, departure + (i + 1) * running)),
  )
}

pub fn crew_at(first_section: Size, last_section: Size, from: Int, to: Int) -> Booking {
  :crew(Crew { first_section, last_section, period: Span { from, to } })
}

// When a train enters and leaves each section, as `train_at` takes them.
pub fn leg_times(booking: Booking) -> List<(Int, Int)> {
  :train(train) = booking else panic("it's a crew")
  train.legs.map(leg => (leg.enters, leg.leaves))
}

// An empty train waits at Birch for a loaded one.
pub fn crossing() -> List<Booking> {
  [non_stop_at(:loaded, 0), train_at(:empty, 2_000, [(15, 35), (35, 55), (65, 85), (85, 105)])]
}

// Drafts of these bookings on the sample line, when the first of them is reported late.
pub fn with_first_late(
  bookings: [Booking],
  event: Event,
  minutes: DelayMinutes,
  now: Minute,
) -> List<Draft> {
  var drafts = bookings.map(delays.on_time)
  drafts[0] = delays.apply(sample_line(), bookings[0], event, minutes, now)
  drafts
}
