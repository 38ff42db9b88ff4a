// The line that the examples in the other tests use.
import ./line { Line, Section, Siding }

// Mine, Ash, Birch, Cedar, port. Ash is on a forbidden slope, and Cedar is short. Each section
// takes a loaded train 30 minutes, and an empty one 20.
pub fn sample_line() -> Line {
  Line {
    sections: List.filled(4, Section { loaded_minutes: 30, empty_minutes: 20 }),
    sidings: [
      Siding { name: "Ash", length_m: 3_000, is_on_forbidden_slope: true },
      Siding { name: "Birch", length_m: 3_000, is_on_forbidden_slope: false },
      Siding { name: "Cedar", length_m: 1_500, is_on_forbidden_slope: false },
    ],
    margin_minutes: 5,
    stop_penalty_minutes: 8,
  }
}
