// Drops the waits that a revision has made needless, once every booking has been placed.
part of replan

// A train that kept its path may be waiting for a booking that no longer comes at that time, and
// another may be waiting for that train. Each is moved once at most, so this comes to an end. But
// whenever no wait is left to drop, those with further turns try again for a better path.
fn Plan.drop_needless_waits(
  edit self,
  line: Line,
  drafts: [Draft],
  order: [Int],
  further_turns: [Int],
) {
  claim if (old self).keeps_terms(drafts) { @keeps_terms(drafts) }
  claim if (old self).puts_nothing_back(drafts) { @puts_nothing_back(drafts) }
  claim if (old self).is_complete(line, drafts) { @is_complete(line, drafts) }
  claim if (old self).is_complete(line, drafts) and (old self).keeps_turnarounds(drafts) {
    further_turns.size > 0 or @keeps_turnarounds(drafts)
  }

  var old_times = @moved.keys().map(at => drafts[at].planned), freed = List<Booking>()
  while not old_times.is_empty() {
    earlier = freed.size
    for position in order {
      if may_be_waiting_for(line, drafts[position], old_times)
          and @drop_wait(line, drafts, position, freed, is_first_round: earlier == 0) {
        freed.push(drafts[position].booking)
      }
    }

    if freed.size == earlier {
      for position in further_turns {
        path = @booking_at(drafts, position)
        if @take_best_path(line, drafts, position) { freed.push(path) }
      }
    }

    old_times = freed[earlier..].map(path => path.period())
  }
}

// Returns whether the train was moved. After the first round, its new path has to use track that a
// dropped wait has freed. Otherwise one report could spread through the whole plan, by the waits
// that canceled bookings have left.
fn Plan.drop_wait(
  edit self,
  line: Line,
  drafts: [Draft],
  position: Int,
  freed: [Booking],
  is_first_round: Bool,
) -> Bool {
  claim if (old self).keeps_terms(drafts) { @keeps_terms(drafts) }
  claim if (old self).puts_nothing_back(drafts) { @puts_nothing_back(drafts) }
  claim if (old self).is_complete(line, drafts) { @is_complete(line, drafts) }
  claim if (old self).is_complete(line, drafts) and (old self).keeps_turnarounds(drafts) {
    @keeps_turnarounds(drafts)
  }

  if @moved.has(position) { return false }
  Draft { booking, cutoff, .. } = drafts[position]
  @occupancy.release(booking)
  spec rest = @occupancy
  if better_path(line, @occupancy, booking, cutoff) is some(better)
      and (is_first_round or freed.any(path => not safety.keep_apart(line, better, path))) {
    @moved[position] = better
  }

  @occupancy.reserve(@booking_at(drafts, position))
  prove if (old self).is_complete(line, drafts) { @is_consistent(line, drafts) } by {
    resettling_is_safe(line, drafts, old self, position, rest, self)
  }

  @moved.has(position)
}

// Whether this is a train that stops, hasn't arrived, and is out near the old times of another.
fn may_be_waiting_for(line: Line, draft: Draft, old_times: [Span]) -> Bool {
  Draft { booking, planned, cutoff, .. } = draft
  booking is :train(train)
    and cutoff < planned.to
    and old_times.any(times => not times.is_apart_from(planned, line.margin_minutes))
    and train.stop_count() > 0
}
