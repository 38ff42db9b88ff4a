// What a controller's report does to the stored plan, and why it may be refused. Its delays are
// applied to their own bookings, room is found for them in up to two ways, and one of those
// revisions is chosen and saved. The steps are in that order here, and src/report_routes.stet takes
// a request through them.
import error
import ./booking { Booking }
import ./delays { DelayMinutes, Draft, Event, Leader }
import ./held_plan
import ./line { Line, Metres }
import ./minutes { Minute }
import ./replan
import ./safety
import ./state {
  Excerpt, Label, open_since, Row, safe_changes_keep_a_plan_safe, State, stored_bookings_are_safe,
}
import ./timetable { line_of, stored_row }

part proofs/reports

pub data Delay { booking_id: Text, event: Event, minutes: DelayMinutes }

// Takes a report through every step but saving, with no limit on time.
pub fn revise(state: State, reported: [Delay], now: Minute) -> Revision {
  claim if succeeds and state.is_safe_at(now) { result.is_safe_for(state) }
  claim if succeeds and state.is_safe_at(now) { result.keeps_lengths_of(state) }
  claim if succeeds and state.is_safe_at(now) and state.has_sound_links() {
    result.keeps_links_of(state)
  }

  claim if succeeds and state.is_safe_at(now) { result.invents_no_stop(state, reported, now) }

  claim if (Report(state, reported, now).held_revision() catch _ { none }) is some(held) {
    succeeds and result.minutes_lost <= held.minutes_lost
  }

  report = Report(state, reported, now)
  choose(report.held_revision(), _ => report.revision_without_held_plan())
}

// ## Applying the delays

// The open bookings as they stood at `now`, and a draft of each with its delay applied.
pub type Report { line: Line, open: Excerpt, now: Minute, drafts: List<Draft> }

pub fn Report.new(state: State, reported: [Delay], now: Minute) -> Report {
  claim if succeeds { result.now == now and result.is_about(state, reported) }

  line = line_of(state)
  open = state.open_bookings(now)
  drafts = with_leaders(state, open, drafts_of(state, line, open, reported, now))
  Report { line, open, now, drafts }
}

fn drafts_of(
  state: State,
  line: Line,
  open: Excerpt,
  reported: [Delay],
  now: Minute,
) -> List<Draft> {
  claim if succeeds { are_drafts_of(line, result, open.bookings, now) }
  claim if succeeds and open.is_part_of(state, open_since(now)) {
    have_known_stops(line, result, state, open, reported)
  }

  var drafts = open.bookings.map(delays.on_time)
  for delay in reported {
    if not state.bookings.has(delay.booking_id) { fail error.not_found() }
    at = open.labels.find_where(label => label.id == delay.booking_id)
      else fail delays.DelayError.too_old
    error.check(not drafts[at].is_late, "A report may have only one delay for each booking.")
    drafts[at] = delays.apply(line, open.bookings[at], delay.event, delay.minutes, now)
  }

  drafts
}

// A leader that's no longer open can't move, so its follower needn't know of it.
fn with_leaders(state: State, open: Excerpt, take drafts: List<Draft>) -> List<Draft> {
  claim result.size == (old drafts).size
    and every at, draft in result { draft == Draft { ..(old drafts)[at], leader: draft.leader } }

  claim know_their_leaders(result, state, open, open.labels.size)

  for at, follower in open.labels {
    link = state.links.get(follower.id) else continue
    position = open.labels.find_where(label => label.id == link.leader) else continue
    drafts[at].leader = Leader { position, turnaround_minutes: link.turnaround_minutes }
  }

  drafts
}

// ## Finding room for them

// The bookings that a report changes, and the plan that this was worked out from.
pub type Revision {
  pub readonly line: Line,
  open: Excerpt,
  now: Minute,
  pub readonly changed: List<(Label, Booking)>,
  pub readonly minutes_lost: Int,  // The new ends minus the old, over all bookings.
}

// Returns none if the report fits, or has no held plan.
pub fn Report.held_revision(self) -> Revision? {
  claim if result is some(held) { held.is_sound_for(self) }
  claim before held_plan.find(line, _, drafts, _) { not replan.fit_together(line, drafts) }

  if replan.does_report_fit(@line, @drafts) { return none }
  @revision(try held_plan.find(@line, @open.bookings, @drafts, @now))
}

// A report leaves the first of these with no safe way on. It would run into the others.
pub data NoWayOn { bookings: List<Label> }

// A report would cut short the turnaround of a follower that has started. This names both trains.
pub data LeftTooSoon { trains: List<Label> }

// A report that fits takes only free track, and any other is revised by priority.
pub fn Report.revision_without_held_plan(self) -> Revision {
  claim if succeeds { result.is_sound_for(self) }

  revised = replan.without_held_plan(@line, @drafts, @now) catch refusal {
    match refusal {
      replan.Stranded(stranded) => fail NoWayOn {
        bookings: @labels_at(@involved_with(stranded.position)),
      }
      replan.CutShort(cut) => fail LeftTooSoon { trains: @labels_at(cut.positions) }
    }
  }

  @revision(revised)
}

fn Report.labels_at(self, positions: [Int]) -> List<Label> { positions.map(at => @open.labels[at]) }

// The stranded booking, and then each one on the line that it would run into if nothing were done.
fn Report.involved_with(self, stranded: Int) -> List<Int> {
  var positions: List<Int> = [stranded]
  for at, other in @drafts {
    if at == stranded or not replan.has_begun(other, @now) { continue }
    if not safety.keep_apart(@line, @drafts[stranded].booking, other.booking) { positions.push(at) }
  }

  positions
}

// `revised` has a booking for each draft.
fn Report.revision(self, revised: [Booking]) -> Revision {
  claim if @is_safely_revised_as(revised) { result.is_sound_for(self) } by {
    a_revision_is_sound(self, revised, result)
  }

  Revision {
    line: @line,
    open: @open,
    now: @now,
    changed: differences(@open, revised),
    minutes_lost: revised.sum(it => it.period().to) - @open.bookings.sum(it => it.period().to),
  }
}

fn differences(open: Excerpt, revised: [Booking]) -> List<(Label, Booking)> {
  claim are_differences(result, open, revised, open.labels.size)

  var changed = List<(Label, Booking)>()
  for at, label in open.labels {
    if revised[at] != open.bookings[at] { changed.push((label, revised[at])) }
  }

  changed
}

// ## Choosing a revision

// How long revising by priority may take before a held plan is saved without comparing the two.
// That leaves time to save a full plan and answer within 10 s.
const comparing_limit = 5s

// The held plan is chosen if the other revision is refused, takes too long or loses more minutes.
// `other` works that out, and may fail once the time that it's given has passed.
pub fn choose<E>(take held: Revision?, other: fn(Duration) -> Revision fails E) -> Revision
    fails E {
  claim if old held is some(fallback) { succeeds and result.minutes_lost <= fallback.minutes_lost }

  fallback = held else return other(forever)
  by_priority = other(comparing_limit) catch _ { return fallback }
  if fallback.minutes_lost < by_priority.minutes_lost { fallback } else { by_priority }
}

// ## Saving it

// Links needn't be compared, since one comes and goes only with a booking that it joins.
pub fn Revision.still_applies_to(self, state: State) -> Bool {
  state.line == @line and state.open_bookings(@now) == @open
}

pub fn save(edit state: State, revision: Revision) {
  claim if (old state).is_safe_at(revision.now) and revision.is_safe_for(old state) {
    state.is_safe_at(revision.now)
  }

  claim every id: Text {
    if (old state).booking_of(id) is not none { state.booking_of(id) is not none }
  }

  claim every id: Text { state.finish_by_of(id) == (old state).finish_by_of(id) }
  claim if revision.keeps_lengths_of(old state) {
    every id: Text {
      length_of(state.booking_of(id)) == length_of((old state).booking_of(id))
    }
  }

  claim identical(state.links, old state.links)
  claim if (old state).has_sound_links() and revision.keeps_links_of(old state) {
    state.has_sound_links()
  }

  for (label, booking) in revision.changed {
    state.bookings.put(label.id, Row { ..stored_row(state, label.id), booking })
  }

  proof {
    if revision.is_safe_for(old state) { saving_is_safe(old state, state, revision) }
    if revision.keeps_links_of(old state) { saving_keeps_links(old state, state, revision) }
  }
}

// ## What's claimed of a revision

// Whether it keeps the rules for any stored plan and delays that the report could be made from.
pub spec fn Revision.is_sound_for(self, report: Report) -> Bool {
  every state: State, reported: List<Delay> {
    if report.is_about(state, reported) { @keeps_the_rules(state, reported, report.now) }
  }
}

// Whether the plan is still safe with the changed bookings in place of the stored ones.
pub spec fn Revision.is_safe_for(self, state: State) -> Bool {
  state.line == @line and every (label, booking) in @changed {
    safety.fits_line(@line, booking)
      and (every (other_label, other) in @changed {
        other_label.id == label.id or safety.never_close(@line, booking, other)
      })
      and every id: Text {
        if state.booking_of(id) is some(other) {
          changes(@changed, id) or safety.never_close(@line, booking, other)
        }
      }
  }
}

// Whether every link still joins its trains with the changed bookings in place of the stored ones.
pub spec fn Revision.keeps_links_of(self, state: State) -> Bool {
  every id: Text, leader: Booking, follower: Booking {
    if state.links.row(id) is some(link)
        and @leaves(state, link.leader, leader)
        and @leaves(state, id, follower) {
      link.joins(leader, follower)
    }
  }
}

// Whether each changed booking is as long as the stored one.
pub spec fn Revision.keeps_lengths_of(self, state: State) -> Bool {
  every (label, booking) in @changed { length_of(booking) == length_of(state.booking_of(label.id)) }
}

spec fn length_of(booking: Booking?) -> Metres? {
  if booking is some(:train(train)) { train.length_m } else { none }
}

// Whether this is what the booking with that id would be, once the revision is saved.
spec fn Revision.leaves(self, state: State, id: Str, booking: Booking) -> Bool {
  if not changes(@changed, id) { return state.booking_of(id) == booking }
  any (label, moved) in @changed { label.id == id and moved == booking }
}

spec fn changes(changed: [(Label, Booking)], id: Str) -> Bool {
  any (label, _) in changed { label.id == id }
}

// Whether no train is said to have made a stop that nobody planned or reported.
spec fn Revision.invents_no_stop(self, state: State, reported: [Delay], now: Int) -> Bool {
  every (label, booking) in @changed {
    every siding: Int {
      if booking.stops_in(siding) is some(minute) and minute < now {
        is_known_stop(state, reported, label.id, siding)
      }
    }
  }
}

spec fn Revision.keeps_the_rules(self, state: State, reported: [Delay], now: Int) -> Bool {
  if state.is_safe_at(now) {
    @is_safe_for(state)
      and @keeps_lengths_of(state)
      and @invents_no_stop(state, reported, now)
      and (not state.has_sound_links() or @keeps_links_of(state))
  }
}

spec fn is_known_stop(state: State, reported: [Delay], id: Str, siding: Int) -> Bool {
  (state.booking_of(id) is some(planned) and planned.stops_in(siding) is not none)
    or any delay in reported {
      delay.booking_id == id and delay.event is :departure(place) and place == siding + 1
    }
}
