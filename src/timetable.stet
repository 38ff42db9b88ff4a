// What admins and planners can do to the stored plan, and why it may be refused.
import error
import ./booking { Booking, Train }
import ./line { Line, Metres, NewName }
import ./minutes { end_of_time, Minute }
import ./safety
import ./search
import ./state { Label, Link, Row, safe_changes_keep_a_plan_safe, State }

// A delay may move every open booking in one change, which other writers wait for.
const max_open_bookings = 2_000

pub fn line_of(state: State) -> Line {
  state.line else fail error.conflict("An admin has to describe the line first.", code: "no_line")
}

// An open booking wouldn't fit the new line.
pub data WouldBreak { booking: Label }

pub fn set_line(edit state: State, line: Line, now: Minute) {
  claim if (old state).is_safe_at(now) { state.is_safe_at(now) }
  claim identical(state.bookings, old state.bookings) and identical(state.links, old state.links)

  error.check(
    not state.gains_bad_name_from(line),
    "A siding's new name may not have a control character.",
  )

  // Bookings refer to places by position, and that includes the finished ones.
  if state.bookings.size() > 0 and line.place_names() != line_of(state).place_names() {
    fail error.conflict(
      "Sidings can't be added, removed or renamed while there are bookings.",
      code: "line_in_use",
    )
  }

  if state.first_unsafe(line, state.open_ids(now)) is some(booking) { fail WouldBreak { booking } }

  state.line = line
}

pub fn turnaround_end(state: State, link: Link) -> Minute {
  error.found(state.bookings.get(link.leader)).booking.period().to + link.turnaround_minutes
}

// Books the earliest path or period that's no earlier than `wish`, and moves no other booking. A
// follower's wish has to start at the end of its turnaround, or later.
pub fn book(
  edit state: State,
  id: Str,
  name: NewName,
  wish: Booking,
  finish_by: Minute?,
  now: Minute,
  follows: Link? = none,
) -> Row {
  claim if (old state).is_safe_at(now) { state.is_safe_at(now) }
  claim if (old state).has_sound_links() { state.has_sound_links() }
  claim if succeeds {
    state.bookings.row(id) == result and result.finish_by == finish_by
  }

  claim if succeeds and (old state).has_sound_links() { state.links.row(id) == follows }
  claim state.links.differs_only_at(old state.links, id)

  claim every other: Text {
    if (old state).booking_of(other) is some(kept) { state.booking_of(other) == kept }
  }

  if follows is some(link) { check_link(state, link, wish) }
  if state.open_ids(now).size >= max_open_bookings {
    fail error.conflict(
      "The plan already has {max_open_bookings} open bookings.",
      code: "plan_full",
    )
  }

  line = line_of(state)
  others = state.ending_from(wish.period().from - line.margin_minutes).bookings
  booking = search.fit_among(line, others, wish, now, finish_by else end_of_time)
    else fail error.conflict("There's no room for it before finish_by.", code: "no_path")
  row = Row { name, booking, finish_by }
  state.bookings.insert(id, row)
  if follows is some(link) { state.links.insert(id, link) }
  prove state.has_safe(line, id)
  proof safety.a_suitable_booking_does_no_harm(line, row.booking)
  proof safe_changes_keep_a_plan_safe(old state, state, line, now)
  row
}

// The train that a new booking would follow has a follower.
pub data AlreadyFollowed { by: Label }

fn check_link(state: State, link: Link, wish: Booking) {
  leader = error.found(state.bookings.get(link.leader)).booking
  error.check(
    leader is :train(first) and wish is :train(second) and first.load != second.load,
    "follows must be a train of the opposite load.",
  )

  if state.follower_of(link.leader) is some(follower) {
    fail AlreadyFollowed { by: Label { id: follower, name: stored_row(state, follower).name } }
  }

  if wish.period().from < turnaround_end(state, link) { panic("a follower waits for its leader") }
}

// The train to be canceled has a follower that hasn't started.
pub data StillFollowed { by: Label }

// A booking that's under way can't be canceled, or its track would be offered while it's still
// there. Nor can a leader whose follower is still waiting for its wagons.
pub fn cancel(edit state: State, id: Str, now: Minute) {
  claim if (old state).is_safe_at(now) { state.is_safe_at(now) }
  claim every other: Text {
    other == id or state.booking_of(other) == (old state).booking_of(other)
  }

  claim if (old state).has_sound_links() { state.has_sound_links() }

  // A train that hasn't started never loses its leader, and no other link is touched.
  claim every other: Text {
    other == id
      or state.links.row(other) == (old state).links.row(other)
      or ((old state).links.row(other)?.leader == id
        and state.booking_of(other) is some(follower)
        and follower.period().from < now)
  }

  period = error.found(state.bookings.get(id)).booking.period()
  if period.from < now < period.to + line_of(state).margin_minutes {
    fail error.conflict("That booking is on the line now.", code: "under_way")
  }

  if state.follower_of(id) is some(follower) {
    row = stored_row(state, follower)
    if row.booking.period().from >= now {
      fail StillFollowed { by: Label { id: follower, name: row.name } }
    }

    state.links.remove(follower)
  }

  state.links.remove(id)
  state.bookings.remove(id)
}

// The train keeps its path, so it can't be made longer than a siding where it waits.
pub fn change_length(edit state: State, id: Str, length_m: Metres, now: Minute) -> Row {
  claim if (old state).is_safe_at(now) { state.is_safe_at(now) }
  claim if (old state).has_sound_links() { state.has_sound_links() }

  // The train gets this length, and nothing else changes.
  claim if succeeds {
    (old state).bookings.row(id) is some(booked)
      and booked.booking is :train(planned)
      and result == Row { ..booked, booking: :train(Train { ..planned, length_m }) }
      and state.bookings.row(id) == result
  } else {
    identical(state.bookings, old state.bookings)
  }

  claim state.bookings.differs_only_at(old state.bookings, id)
  claim identical(state.links, old state.links) and state.line == old state.line
  claim if (old state).is_safe_at(now) { succeeds == may_have_length(old state, id, length_m, now) }

  was = error.found(state.bookings.get(id))
  :train(train) = was.booking else fail error.bad_request("Only a train has a length.")
  if train.departure() < now {
    fail error.conflict("That train has already started.", code: "already_started")
  }

  row = Row { ..was, booking: :train(Train { ..train, length_m }) }
  if not safety.suits_line(line_of(state), row.booking) {
    fail error.conflict(
      "That train is planned to wait in a siding that's too short for that length.",
      code: "siding_too_short",
    )
  }

  state.bookings.put(id, row)
  row
}

// Whether it's a train whose run is still to come, and each siding where it waits holds that
// length.
spec fn may_have_length(state: State, id: Str, length_m: Int, now: Int) -> Bool {
  state.booking_of(id) is some(booking)
    and booking is :train(_)
    and now <= booking.period().from <= booking.period().to
    and state.line is some(line)
    and every position, siding in line.sidings {
      booking.stops_in(position) is none or length_m <= siding.length_m
    }
}

pub fn stored_row(state: State, id: Str) -> Row {
  state.bookings.get(id) else panic("revisions and links have only stored bookings")
}
