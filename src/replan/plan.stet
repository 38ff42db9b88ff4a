// A plan that's being revised, which each way of replanning builds up a booking at a time.
part of replan

// The occupancy has all of each booking that's been placed, and what the others have begun.
type Plan {
  occupancy: Occupancy,
  moved: Map<Int, Booking> = Map(),
  placed: ProofOnly<List<Int>> = proof_only([]),
}

spec fn Plan.keeps_terms(self, drafts: [Draft]) -> Bool {
  every at, draft in drafts {
    if @moved.get(at) is some(booking) { safety.keeps_its_terms(draft.booking, booking) }
  }
}

spec fn Plan.puts_nothing_back(self, drafts: [Draft]) -> Bool {
  every at, draft in drafts {
    @current(drafts, at).period().to <= draft.booking.period().to
  }
}

fn Plan.booking_at(self, drafts: [Draft], position: Int) -> Booking {
  @moved.get(position) else drafts[position].booking
}

// For a train whose own path is free, one that arrives sooner, or as soon with fewer stops.
fn better_path(line: Line, occupancy: Occupancy, booking: Booking, cutoff: Minute) -> Booking? {
  claim if result is some(better) {
    safety.keeps_its_terms(booking, better) and better.period().to <= booking.period().to
  }

  claim if result is some(better) and safety.fits_line(line, booking) {
    safety.may_become(line, booking, cutoff, better) and occupancy.is_clear_of(better, none)
  }

  :train(train) = booking else return none
  best = train_search.best_path(line, occupancy, train, cutoff, train.arrival())
    else panic("the train's own path is still free")
  proof {
    if safety.fits_line(line, booking) {
      train_search.a_path_is_a_safe_move(line, occupancy, train, cutoff, best)
    }
  }

  if (best.arrival(), best.stop_count()) < (train.arrival(), train.stop_count()) {
    :train(best)
  } else {
    none
  }
}
