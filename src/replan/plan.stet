// A plan that's being revised, which each way of replanning builds up a booking at a time.
part of replan

// The occupancy has all of each booking that's been placed, and what the others have begun by
// `now`, the minute of the report.
type Plan {
  now: Minute,
  occupancy: Occupancy,
  moved: Map<Int, Booking> = Map(),
  placed: ProofOnly<List<Int>> = proof_only([]),
}

spec fn Plan.keeps_terms(self, drafts: [Draft]) -> Bool {
  every at, draft in drafts {
    if @moved.get(at) is some(booking) { safety.keeps_its_terms(draft.booking, booking) }
  }
}

spec fn Plan.puts_nothing_back(self, drafts: [Draft]) -> Bool {
  every at, draft in drafts {
    @current(drafts, at).period().to <= draft.booking.period().to
  }
}

fn Plan.booking_at(self, drafts: [Draft], position: Int) -> Booking {
  @moved.get(position) else drafts[position].booking
}

// Gives a train that has been placed, and has kept its path, a better one if that's wanted. Returns
// whether it did.
fn Plan.improve(
  edit self,
  line: Line,
  drafts: [Draft],
  position: Int,
  is_wanted: pure fn(Booking) -> Bool,
) -> Bool {
  claim if (old self).keeps_terms(drafts) { @keeps_terms(drafts) }
  claim if (old self).puts_nothing_back(drafts) { @puts_nothing_back(drafts) }
  claim if (old self).is_consistent(line, drafts) and (old self).is_settled(drafts, position) {
    @is_consistent(line, drafts)
  }

  claim if (old self).is_complete(line, drafts) and (old self).keeps_turnarounds(drafts) {
    @keeps_turnarounds(drafts)
  }

  claim every other: Int {
    other == position or @moved.get(other) == (old @moved).get(other)
  }

  booking = drafts[position].booking
  if @moved.has(position) { return false }
  @occupancy.release(booking)
  spec rest = @occupancy
  if better_path(line, @occupancy, booking, @now) is some(better) and is_wanted(better) {
    @moved[position] = better
  }

  @occupancy.reserve(@booking_at(drafts, position))
  prove if (old self).is_consistent(line, drafts) and (old self).is_settled(drafts, position) {
    @is_consistent(line, drafts)
  } by {
    resettling_is_safe(line, drafts, old self, position, rest, self)
  }

  @moved.has(position)
}

// For a train whose own path is free, one that arrives sooner, or as soon with fewer stops.
fn better_path(line: Line, occupancy: Occupancy, booking: Booking, now: Minute) -> Booking? {
  claim if result is some(better) {
    safety.keeps_its_terms(booking, better) and better.period().to <= booking.period().to
  }

  claim if result is some(better) and safety.fits_line(line, booking) {
    safety.may_become(line, booking, now, better) and occupancy.is_clear_of(better, none)
  }

  :train(train) = booking else return none
  best = train_search.best_path(line, occupancy, train, now, train.arrival())
    else panic("the train's own path is still free")
  proof {
    if safety.fits_line(line, booking) {
      train_search.a_path_is_a_safe_move(line, occupancy, train, now, best)
    }
  }

  if (best.arrival(), best.stop_count()) < (train.arrival(), train.stop_count()) {
    :train(best)
  } else {
    none
  }
}
