// Why saving a revision keeps the stored plan safe. A revision sees only the open bookings, but it
// changes nothing that's over a day old, and the rest ended at least the widest margin before that.
part of reports

// Whether the report was made from this stored plan and these delays.
pub spec fn Report.is_about(self, state: State, reported: [Delay]) -> Bool {
  state.line == @line
    and @open.is_all_of(state, open_since(@now))
    and are_drafts_of(@line, @drafts, @open.bookings, @now)
    and have_known_stops(@line, @drafts, state, @open, reported)
    and know_their_leaders(@drafts, state, @open, @open.labels.size)
}

// What the proofs need of a way of finding room, provided that the plan was safe.
spec fn Report.is_safely_revised_as(self, revised: [Booking]) -> Bool {
  if safety.is_safe(@line, @open.bookings) and are_drafts_of(@line, @drafts, @open.bookings, @now) {
    safety.is_safe(@line, revised)
      and replan.keep_turnarounds(@drafts, revised)
      and every at, draft in @drafts {
        safety.keeps_its_terms(draft.booking, revised[at])
          and safety.may_become(@line, draft.booking, @now, revised[at])
      }
  }
}

proof fn a_revision_is_sound(report: Report, revised: [Booking], revision: Revision) {
  require report.is_safely_revised_as(revised)
  require revision.line == report.line
    and revision.open == report.open
    and revision.now == report.now
  require are_differences(revision.changed, report.open, revised, report.open.labels.size)
  claim every state: State, reported: List<Delay> {
    if report.is_about(state, reported) { revision.keeps_the_rules(state, reported, report.now) }
  } by {
    if report.is_about(state, reported) and state.is_safe_at(report.now) {
      stored_bookings_are_safe(state, report.line, report.now, report.open, open_since(report.now))
      a_revision_is_safe_to_save(state, revision, revised)
      a_revision_invents_no_stop(report.line, report.drafts, revised, report.now)
      if state.has_sound_links() {
        a_revision_keeps_links(state, revision, report.drafts, revised)
      }
    }
  }
}

spec fn are_drafts_of(line: Line, drafts: [Draft], bookings: [Booking], now: Int) -> Bool {
  drafts.size == bookings.size and every at, draft in drafts {
    if safety.fits_line(line, bookings[at]) {
      safety.fits_line(line, draft.booking)
        and safety.keeps_its_terms(bookings[at], draft.booking)
        and bookings[at].period().from <= draft.booking.period().from
        and (draft.is_late or draft.booking == bookings[at])
        and safety.agree_before(now - 24 * 60, bookings[at], draft.booking)
    }
  }
}

spec fn have_known_stops(
  line: Line,
  drafts: [Draft],
  state: State,
  open: Excerpt,
  reported: [Delay],
) -> Bool {
  drafts.size == open.labels.size
    and drafts.size == open.bookings.size
    and every at, draft in drafts {
      every siding: Int {
        if safety.fits_line(line, open.bookings[at])
            and draft.booking.stops_in(siding) is not none {
          is_known_stop(state, reported, open.labels[at].id, siding)
        }
      }
    }
}

proof fn a_revision_invents_no_stop(line: Line, drafts: [Draft], revised: [Booking], now: Int) {
  require revised.size == drafts.size and every at, draft in drafts {
    safety.fits_line(line, draft.booking)
      and safety.keeps_its_terms(draft.booking, revised[at])
      and safety.agree_before(now, draft.booking, revised[at])
  }

  claim every at, draft in drafts {
    every siding: Int {
      if revised[at].stops_in(siding) is some(minute) and minute < now {
        draft.booking.stops_in(siding) is not none
      }
    }
  } by {
    if revised[at].stops_in(siding) is some(minute) {
      prove revised[at].occupies(2 * siding + 1, minute)
    }
  }
}

// Whether these are what has changed among the first `count` bookings.
spec fn are_differences(
  changed: [(Label, Booking)],
  open: Excerpt,
  revised: [Booking],
  count: Int,
) -> Bool {
  count <= open.labels.size
    and count <= open.bookings.size
    and count <= revised.size
    and (every (label, booking) in changed {
      any at in 0..count { label == open.labels[at] and booking == revised[at] }
    })
    and every at in 0..count {
      revised[at] == open.bookings[at] or changes(changed, open.labels[at].id)
    }
}

// The prover can do without this step, by a long search. It's kept since it lists what's relied on.
proof fn a_revision_is_safe_to_save(state: State, revision: Revision, revised: [Booking]) {
  require state.is_safe_at(revision.now) and state.line == revision.line
  require revision.open.is_all_of(state, open_since(revision.now))
  require safety.is_safe(revision.line, revised) and revised.size == revision.open.bookings.size
  require every at, booking in revision.open.bookings {
    safety.agree_before(revision.now - 24 * 60, booking, revised[at])
  }

  require are_differences(revision.changed, revision.open, revised, revised.size)
  claim revision.is_safe_for(state)
}

// Whether the first `count` of the changed bookings have been saved, and nothing else has.
spec fn has_saved(before: State, after: State, changed: [(Label, Booking)], count: Int) -> Bool {
  count <= changed.size and every id: Text {
    (any at in 0..count {
      changed[at].0.id == id and after.booking_of(id) == changed[at].1
    })
      or (after.booking_of(id) == before.booking_of(id)
        and every at in 0..count { changed[at].0.id != id })
  }
}

proof fn saving_is_safe(before: State, after: State, revision: Revision) {
  require revision.is_safe_for(before) and after.line == before.line
  require has_saved(before, after, revision.changed, revision.changed.size)
  claim if before.is_safe_at(revision.now) { after.is_safe_at(revision.now) }

  safe_changes_keep_a_plan_safe(before, after, revision.line, revision.now)
}

// ## Why links are kept
// If a leader is open then so is its follower, and replanning keeps their turnaround. If it isn't,
// it stays put, and its follower leaves no sooner than it was to.

// Whether each of the first `count` drafts has its leader, if that's open.
spec fn know_their_leaders(drafts: [Draft], state: State, open: Excerpt, count: Int) -> Bool {
  count <= open.labels.size and every at in 0..count {
    if state.links.row(open.labels[at].id) is some(link) and open.has(link.leader) {
      drafts.get(at)?.leader is some(leader)
        and leader.turnaround_minutes == link.turnaround_minutes
        and open.labels.get(leader.position) is some(label)
        and label.id == link.leader
    }
  }
}

proof fn a_revision_keeps_links(
  state: State,
  revision: Revision,
  drafts: [Draft],
  revised: [Booking],
) {
  require state.has_sound_links() and revision.open.is_all_of(state, open_since(revision.now))
  require revised.size == revision.open.bookings.size and replan.keep_turnarounds(drafts, revised)
  require know_their_leaders(drafts, state, revision.open, revised.size)
  require every at, booking in revision.open.bookings {
    safety.keeps_its_terms(booking, revised[at])
      and safety.fits_line(revision.line, revised[at])
      and booking.period().from <= revised[at].period().from
  }

  require are_differences(revision.changed, revision.open, revised, revised.size)
  claim revision.keeps_links_of(state)

  prove every booking in revised { booking.period().from <= booking.period().to }
}

proof fn saving_keeps_links(before: State, after: State, revision: Revision) {
  require revision.keeps_links_of(before) and identical(after.links, before.links)
  require has_saved(before, after, revision.changed, revision.changed.size)
  claim if before.has_sound_links() { after.has_sound_links() }
}
