// Drops the waits that a revision has made needless, once every booking has been placed.
part of replan

// What bookings have left behind them, by being moved.
type Vacated {
  unsearched: List<Span>,     // Old periods near which nobody has yet looked for waits.
  freed: List<Booking> = [],  // The paths that trains have given up for better ones.
}

// The old times of the bookings that were late or displaced.
fn Plan.vacated(self, drafts: [Draft]) -> Vacated {
  Vacated { unsearched: @moved.keys().map(at => drafts[at].planned) }
}

fn Vacated.add(edit self, take path: Booking) {
  @unsearched.push(path.period())
  @freed.push(path)
}

// A train that kept its path may be waiting for a booking that no longer comes at that time, and
// another may be waiting for that train. Each is moved once at most, so this comes to an end.
//
// After the first round, a new path has to use track that has been freed. Otherwise one report
// could spread through the whole plan, by the waits that canceled bookings have left.
fn Plan.drop_needless_waits(
  edit self,
  line: Line,
  drafts: [Draft],
  order: [Int],
  edit vacated: Vacated,
) {
  claim if (old self).keeps_terms(drafts) { @keeps_terms(drafts) }
  claim if (old self).puts_nothing_back(drafts) { @puts_nothing_back(drafts) }
  claim if (old self).is_complete(line, drafts) { @is_complete(line, drafts) }
  claim if (old self).is_complete(line, drafts) and (old self).keeps_turnarounds(drafts) {
    @keeps_turnarounds(drafts)
  }

  while not vacated.unsearched.is_empty() {
    old_times = replace(edit vacated.unsearched, [])
    is_first_round = vacated.freed.is_empty()
    for position in order {
      if not may_be_waiting_for(line, drafts[position], old_times, @now) { continue }
      is_moved = @improve(line, drafts, position, better => {
        is_first_round or vacated.freed.any(path => not safety.keep_apart(line, better, path))
      })

      if is_moved { vacated.add(drafts[position].booking) }
    }
  }
}

// Whether this is a train that stops, hasn't arrived, and is out near the old times of another.
fn may_be_waiting_for(line: Line, draft: Draft, old_times: [Span], now: Minute) -> Bool {
  Draft { booking, planned, .. } = draft
  booking is :train(train)
    and now < planned.to
    and old_times.any(times => not times.is_apart_from(planned, line.margin_minutes))
    and train.stop_count() > 0
}
