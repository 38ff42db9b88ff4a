// Places a report that fits the plan. Nothing gives way, and the late bookings only take track
// that's free.
part of replan

// Every booking has its track from the start, so a late one can do no worse than its way on.
fn place_in_free_track(line: Line, drafts: [Draft], order: [Int], now: Minute) -> Plan {
  claim result.now == now
  claim result.keeps_terms(drafts) and result.puts_nothing_back(drafts)
  claim if fit_together(line, drafts) { result.is_complete(line, drafts) }

  var plan = Plan {
    now,
    occupancy: Occupancy.of(line, drafts.map(draft => draft.booking)),
    placed: proof_only(List.filled_by(drafts.size, at => at)),
  }

  late = order.filter(at => drafts[at].is_late and now < drafts[at].booking.period().to)
  for position in late {
    invariant if fit_together(line, drafts) { plan.is_complete(line, drafts) }

    _ = plan.take_best_path(line, drafts, position)
  }

  // A dropped wait may free a better path for a late train, which may make another wait needless.
  var vacated = plan.vacated(drafts)
  while not vacated.unsearched.is_empty() {
    plan.drop_needless_waits(line, drafts, order, edit vacated)
    for position in late {
      path = plan.booking_at(drafts, position)
      if plan.take_best_path(line, drafts, position) { vacated.add(path) }
    }
  }

  plan
}

// Returns whether it took a path. After its first, it takes only a better one, so the turns end.
fn Plan.take_best_path(edit self, line: Line, drafts: [Draft], position: Int) -> Bool {
  claim if (old self).keeps_terms(drafts) { @keeps_terms(drafts) }
  claim if (old self).puts_nothing_back(drafts) { @puts_nothing_back(drafts) }
  claim if (old self).is_complete(line, drafts) { @is_complete(line, drafts) }

  current = @booking_at(drafts, position)
  @occupancy.release(current)
  spec rest = @occupancy
  best = search.earliest(line, @occupancy, drafts[position].booking, @now, current.period().to)
    else panic("the booking's own path is still free")
  is_taken = not @moved.has(position) or cost(best) < cost(current)
  if is_taken { @moved[position] = best }

  @occupancy.reserve(@booking_at(drafts, position))
  prove if (old self).is_complete(line, drafts) { @is_consistent(line, drafts) } by {
    resettling_is_safe(line, drafts, old self, position, rest, self)
  }

  is_taken
}

// The best path arrives first, then has the fewest stops, and then departs last.
fn cost(booking: Booking) -> (Minute, Int, Int) {
  stops = if booking is :train(train) { train.stop_count() } else { 0 }
  (booking.period().to, stops, -booking.period().from)
}
