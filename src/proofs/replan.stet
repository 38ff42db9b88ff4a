// Why a revised plan is safe. At every step, the track that each booking has is reserved, and is
// the margin away from that of every other.
part of replan

spec fn Plan.is_consistent(self, line: Line, drafts: [Draft]) -> Bool {
  are_sound(line, drafts)
    and @occupancy.is_for(line)
    and @has_allowed_moves(line, drafts)
    and @is_covered_by(@occupancy, drafts, none)
    and @keeps_apart(line, drafts)
}

spec fn Plan.current(self, drafts: [Draft], at: Int) -> Booking {
  @moved.get(at) else drafts[at].booking
}

spec fn Plan.is_settled(self, drafts: [Draft], at: Int) -> Bool {
  @placed.has(at) or drafts[at].booking.period().to <= @now
}

spec fn Plan.is_complete(self, line: Line, drafts: [Draft]) -> Bool {
  @is_consistent(line, drafts) and every at in 0..drafts.size { @is_settled(drafts, at) }
}

// Whether the booking at this position has the track at that minute, as the plan stands.
spec fn Plan.gives(self, drafts: [Draft], at: Int, track: Int, minute: Int) -> Bool {
  if @is_settled(drafts, at) { return @current(drafts, at).occupies(track, minute) }
  drafts[at].booking.is_committed_to(track, minute, @now)
}

spec fn Plan.has_allowed_moves(self, line: Line, drafts: [Draft]) -> Bool {
  every at, draft in drafts {
    safety.may_become(line, draft.booking, @now, @current(drafts, at))
      and (@is_settled(drafts, at) or not @moved.has(at))
  }
}

spec fn Plan.is_covered_by(self, occupancy: Occupancy, drafts: [Draft], except: Int?) -> Bool {
  every at in 0..drafts.size {
    every track: Int, minute: Int {
      if except != at and @gives(drafts, at, track, minute) { occupancy.is_reserved(track, minute) }
    }
  }
}

spec fn Plan.keeps_apart(self, line: Line, drafts: [Draft]) -> Bool {
  every i in 0..drafts.size {
    every j in 0..drafts.size {
      every track: Int, first: Int, second: Int {
        if i != j and @gives(drafts, i, track, first) and @gives(drafts, j, track, second) {
          first + line.margin_minutes <= second or second + line.margin_minutes <= first
        }
      }
    }
  }
}

// The same before there's a plan, for those of the first `on_time` drafts that aren't late, and
// those of the first `late` that are.
spec fn has_commitments(
  occupancy: Occupancy,
  line: Line,
  drafts: [Draft],
  now: Int,
  on_time: Int,
  late: Int,
) -> Bool {
  occupancy.is_for(line)
    and (every at, draft in drafts {
      every track: Int, minute: Int {
        if at < (if draft.is_late { late } else { on_time })
            and draft.booking.is_committed_to(track, minute, now) {
          occupancy.is_reserved(track, minute)
        }
      }
    })
    and every i, a in drafts {
      every j, b in drafts {
        every track: Int, first: Int, second: Int {
          if i != j
              and (i < late or not a.is_late)
              and (j < late or not b.is_late)
              and a.booking.is_committed_to(track, first, now)
              and b.booking.is_committed_to(track, second, now) {
            first + line.margin_minutes <= second or second + line.margin_minutes <= first
          }
        }
      }
    }
}

proof fn a_new_plan_is_consistent(line: Line, drafts: [Draft], plan: Plan) {
  require are_sound(line, drafts) and plan.moved.is_empty() and plan.placed.size == 0
  require has_commitments(plan.occupancy, line, drafts, plan.now, drafts.size, drafts.size)
  claim plan.is_consistent(line, drafts)

  // A booking that has ended is committed to all of its track.
  prove every at, draft in drafts {
    every track: Int, minute: Int {
      plan.gives(drafts, at, track, minute)
        == draft.booking.is_committed_to(track, minute, plan.now)
    }
  } by {
    safety.a_suitable_booking_does_no_harm(line, draft.booking)
  }
}

proof fn a_complete_plan_is_safe(line: Line, drafts: [Draft], plan: Plan, bookings: [Booking]) {
  require plan.is_complete(line, drafts) and bookings.size == drafts.size
  require every at, booking in bookings { booking == plan.current(drafts, at) }
  claim safety.is_safe(line, bookings)
}

// One booking has been released, which left `rest`, and then reserved where there was room.
spec fn Plan.resettles(
  self,
  line: Line,
  drafts: [Draft],
  before: Plan,
  position: Int,
  rest: Occupancy,
) -> Bool {
  draft = drafts.get(position) else return false
  booking = @current(drafts, position)
  @now == before.now
    and rest.is_for(line)
    and @occupancy.is_for(line)
    and @is_settled(drafts, position)
    and safety.may_become(line, draft.booking, @now, booking)
    and (rest.is_clear_of(booking, none)
      or (before.is_settled(drafts, position) and booking == before.current(drafts, position)))
    and (every at in 0..drafts.size {
      at == position
        or (@moved.get(at) == before.moved.get(at)
          and @is_settled(drafts, at) == before.is_settled(drafts, at))
    })
    and (every track: Int, minute: Int {
      if before.occupancy.is_reserved(track, minute) {
        rest.is_reserved(track, minute) or before.gives(drafts, position, track, minute)
      }
    })
    and every track: Int, minute: Int {
      if rest.is_reserved(track, minute) or booking.occupies(track, minute) {
        @occupancy.is_reserved(track, minute)
      }
    }
}

proof fn resettling_is_safe(
  line: Line,
  drafts: [Draft],
  before: Plan,
  position: Int,
  rest: Occupancy,
  after: Plan,
) {
  require before.is_consistent(line, drafts)
    and after.resettles(line, drafts, before, position, rest)
  claim after.is_consistent(line, drafts)

  prove before.is_covered_by(rest, drafts, position)
  prove every at in 0..drafts.size {
    every track: Int, minute: Int {
      at == position
        or after.gives(drafts, at, track, minute) == before.gives(drafts, at, track, minute)
    }
  }
}

// ## Why turnarounds are kept
// A follower that has begun has a leader that's finished, and stays put. Any other is placed after
// its leader. From then on, no train leaves sooner or arrives later.

spec fn Plan.keeps_turnaround(self, drafts: [Draft], at: Int) -> Bool {
  leader = drafts.get(at)?.leader else return true
  0 <= leader.position < drafts.size
    and @current(drafts, leader.position).period().to + leader.turnaround_minutes
      <= @current(drafts, at).period().from
}

spec fn Plan.keeps_turnarounds(self, drafts: [Draft]) -> Bool {
  every at in 0..drafts.size { @keeps_turnaround(drafts, at) }
}

spec fn spare_those_begun(drafts: [Draft], now: Minute) -> Bool {
  every draft in drafts {
    not has_begun(draft, now) or has_its_turnaround(drafts, draft)
  }
}

spec fn can_keep_turnarounds(line: Line, drafts: [Draft], now: Minute) -> Bool {
  are_sound(line, drafts) and spare_those_begun(drafts, now)
}

// Whether these are bookings that haven't begun, once each, and after any leader that hasn't
// either.
spec fn has_leaders_first(drafts: [Draft], turns: [Int], now: Minute) -> Bool {
  every turn, at in turns {
    0 <= at < drafts.size
      and not has_begun(drafts[at], now)
      and (every earlier in 0..turn { turns[earlier] != at })
      and if drafts[at].leader is some(leader) {
        drafts.get(leader.position) is some(ahead)
          and (has_begun(ahead, now)
            or any earlier in 0..turn { turns[earlier] == leader.position })
      }
  }
}

proof fn waiting_to_start_is_allowed(
  line: Line,
  booking: Booking,
  later: Booking,
  now: Int,
  found: Booking,
) {
  require safety.fits_line(line, booking) and now <= booking.period().from <= later.period().from
  require booking is :train(was)
    and later is :train(train)
    and train.is_later_than(was, train.departure() - was.departure())
  claim safety.fits_line(line, later)
  claim if safety.may_become(line, later, now, found) {
    safety.may_become(line, booking, now, found)
  }

  safety.a_suitable_booking_does_no_harm(line, booking)
  safety.a_suitable_booking_does_no_harm(line, later)
}
