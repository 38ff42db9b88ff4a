// The stored data, and the rules that every change to it has to pass.
import server/saved_state { Tx }
import server/store
import ./access { may_act_as, Role }
import ./booking { Booking, Train, TurnaroundMinutes }
import ./delays
import ./line { Line, max_margin_minutes, Name }
import ./minutes { Minute, minutes_per_day }
import ./safety

pub data Row { name: Name, booking: Booking, finish_by: Minute? = none }

// The minutes by which the booking now ends after its `finish_by`, if it has one.
pub fn Row.overrun_minutes(self) -> Int? { max(@booking.period().to - try @finish_by, 0) }

pub data RowIndexes { end: store.Index<Int> }

pub RowIndexes is store.Indexes<Text, Row> {
  fn add_keys(edit self, _id: Text, row: Row) { @end.add(row.booking.period().to) }
}

// A train's tie to the one that it follows, stored under the follower's id. The leader's end of it
// is found by the index, so the two ends can't disagree.
pub data Link { leader: Text, turnaround_minutes: TurnaroundMinutes }

pub data LinkIndexes { leader: store.Index<Text> }

pub LinkIndexes is store.Indexes<Text, Link> {
  fn add_keys(edit self, _follower: Text, link: Link) { @leader.add_unique(link.leader) }
}

pub type State {
  pub line: Line? = none,
  pub bookings: store.Table<Text, Row, store.InMemory, RowIndexes> = store.Table(),
  pub links: store.Table<Text, Link, store.InMemory, LinkIndexes> = store.Table(),
}

pub State is store.Tables

pub const database = saved_state.Database<State>.new()

// Some of the stored bookings. The planning code refers to each by its position.
pub data Excerpt { labels: List<Label> = [], bookings: List<Booking> = [] }

pub data Label { id: Text, name: Text }

pub spec fn State.booking_of(self, id: Str) -> Booking? { @bookings.row(id)?.booking }
pub spec fn State.finish_by_of(self, id: Str) -> Minute? { @bookings.row(id)?.finish_by }

pub spec fn Excerpt.has(self, id: Str) -> Bool {
  any label in @labels { label.id == id }
}

// Whether it has only stored bookings that end at or after `minute`, and none of them twice.
pub spec fn Excerpt.is_part_of(self, state: State, minute: Int) -> Bool {
  @labels.size == @bookings.size
    and (every at, label in @labels {
      state.booking_of(label.id) == @bookings[at] and @bookings[at].period().to >= minute
    })
    and every j in 0..@labels.size {
      every i in 0..j { @labels[i].id != @labels[j].id }
    }
}

pub spec fn Excerpt.is_all_of(self, state: State, minute: Int) -> Bool {
  @is_part_of(state, minute) and every id: Text {
    if state.booking_of(id) is some(booking) and booking.period().to >= minute { @has(id) }
  }
}

// The bookings that end at or after `minute`.
pub fn State.ending_from(self, minute: Minute) -> Excerpt {
  claim result.is_all_of(self, minute)

  rows = @bookings.all_by(it => it.end).from(minute).to_map()
  var excerpt = Excerpt {}
  for id, row in rows {
    invariant excerpt.is_part_of(self, minute)
    invariant every label in excerpt.labels { not _rest.has(label.id) }
    invariant every other: Text {
      if rows.has(other) { _rest.has(other) or excerpt.has(other) }
    }

    excerpt.labels.push(Label { id, name: row.name })
    excerpt.bookings.push(row.booking)
  }

  excerpt
}

// A booking stays open for a time after it should have ended, since it may be running late. A
// report can change what was planned a day ago, and that has to keep the margin from what came
// before.
const open_minutes = delays.max_overdue_minutes + max_margin_minutes

// The earliest that an open booking can end, which README.md puts at 26 hours ago. The claims use
// this and not `open_minutes`, so that a slip in the code's limit fails a proof instead of changing
// what's claimed.
pub spec fn open_since(now: Int) -> Int { now - 26 * 60 }

pub spec fn is_open(booking: Booking, now: Int) -> Bool { booking.period().to >= open_since(now) }

// Whether this booking, if it's stored, keeps every rule by itself and with each of the others.
pub spec fn State.has_safe(self, line: Line, id: Str) -> Bool {
  booking = @booking_of(id) else return true
  safety.fits_line(line, booking) and every other_id: Text {
    if other_id != id and @booking_of(other_id) is some(other) and safety.keeps_to_period(other) {
      safety.never_close(line, booking, other)
    }
  }
}

// The rules of SPEC.md, for the stored plan. A booking that's no longer open may have been made for
// an earlier description of the line.
pub spec fn State.is_safe_at(self, now: Int) -> Bool {
  every id: Text {
    if @booking_of(id) is some(booking) {
      safety.keeps_to_period(booking)
        and @line is some(line)
        and (not is_open(booking, now) or @has_safe(line, id))
    }
  }
}

// Whether these are trains of opposite loads, and the second leaves once the turnaround has ended.
pub spec fn Link.joins(self, leader: Booking?, follower: Booking?) -> Bool {
  leader is some(:train(first))
    and follower is some(:train(second))
    and first.load != second.load
    and first.arrival() + @turnaround_minutes <= second.departure() <= second.arrival()
}

// Whether every link joins two stored trains, and is its leader's only one.
pub spec fn State.has_sound_links(self) -> Bool {
  every id: Text {
    if @links.row(id) is some(link) {
      link.joins(@booking_of(link.leader), @booking_of(id)) and every other_id: Text {
        if other_id != id and @links.row(other_id) is some(other) { other.leader != link.leader }
      }
    }
  }
}

pub proof fn a_new_plan_is_safe(now: Minute) {
  claim State {}.is_safe_at(now) and State {}.has_sound_links()
}

pub proof fn a_plan_stays_safe_as_time_passes(state: State, now: Minute, later: Minute) {
  require state.is_safe_at(now) and now <= later
  claim state.is_safe_at(later)
}

// So the claims about revisions and meetings, which need a safe list, apply to what's fetched.
pub proof fn stored_bookings_are_safe(
  state: State,
  line: Line,
  now: Int,
  excerpt: Excerpt,
  minute: Int,
) {
  require state.is_safe_at(now) and state.line == line
  require excerpt.is_part_of(state, minute) and minute >= open_since(now)
  claim safety.is_safe(line, excerpt.bookings)
}

pub fn State.open_ids(self, now: Minute) -> Set<Text> {
  claim every id: Text {
    if @booking_of(id) is some(booking) and is_open(booking, now) { result.has(id) }
  }

  Set.of(@bookings.all_by(it => it.end).from(now - open_minutes).keys())
}

pub fn State.open_bookings(self, now: Minute) -> Excerpt { @ending_from(now - open_minutes) }

// The first of these bookings that breaks a safety rule on `line`, by itself or with a stored one.
pub fn State.first_unsafe(self, line: Line, ids: Set<Text>) -> Label? {
  claim if result is none {
    every id in ids { @has_safe(line, id) }
  }

  start = try @earliest_minute(ids)
  nearby = @ending_from(start - line.margin_minutes)
  for position, label in nearby.labels {
    invariant every at in 0..position {
      if ids.has(nearby.labels[at].id) { @has_safe(line, nearby.labels[at].id) }
    }

    if ids.has(label.id) and not safety.is_safe_among(line, nearby.bookings, position) {
      return label
    }
  }

  none
}

// This looks at both ends of each period, since a faulty booking may end before it starts.
fn State.earliest_minute(self, ids: Set<Text>) -> Minute? {
  claim every id in ids {
    if @booking_of(id) is some(booking) {
      result is some(minute) and minute <= booking.period().from and minute <= booking.period().to
    }
  }

  ids
    .filter_map(
      id => @bookings.read(id, row => min(row.booking.period().from, row.booking.period().to))
    )
    .min()
}

pub fn State.follower_of(self, id: Str) -> Text? {
  claim every other: Text {
    (result == some(other)) == (@links.row(other) is some(link) and link.leader == id)
  }

  @links.find(it => it.leader, id)?.0
}

// This id, and then that of every train after it in its chain.
pub fn State.chain_from(self, id: Str) -> List<Text> {
  var chain: List<Text> = [id]
  while @follower_of(chain[chain.size - 1]) is some(follower) { chain.push(follower) }
  chain
}

// ## The rules for every change

pub State is saved_state.Stored {
  keeps_members = true

  fn rules(before: State, after: State, edit tx: Tx) {
    // A new table won't compile until it's listed here.
    State { line, bookings: _, links: _ } = after

    tx.guard_rule(
      "only an admin changes the line",
      line == before.line or may_act_as(tx.role, :admin),
    )

    tx.guard_rule(
      "planners book, cancel and change lengths, and controllers move bookings",
      after.has_role_after(before, tx.role),
    )

    tx.guard_rule("a move keeps what was booked and reported", after.keeps_terms_after(before))
    tx.guard_rule(
      "changing a length alters no other booking",
      after.changes_length_alone_after(before),
    )
    tx.guard_rule(
      "a link comes with its follower, and goes only with a train",
      after.alters_no_link_after(before),
    )

    tx.guard_rule("every link keeps its turnaround", after.keeps_links_after(before))
    tx.guard_rule("a new name has no control character", after.has_plain_names_after(before))
    tx.guard_rule(
      "every booking keeps the safety rules",
      after.is_safe_after(before, minutes.at_or_after(tx.now)),
    )
  }
}

// What a change has done to one booking. A train has a new length only if nothing else in its row
// has changed, and any other edit counts as a move.
type BookingChange = booked | canceled | new_length | moved(read Row, read Row)

fn BookingChange.of(old_row: Row?, new_row: Row?) -> BookingChange {
  was = old_row else return :booked
  row = new_row else return :canceled
  (:train(booked), :train(train)) = (was.booking, row.booking) else return :moved(was, row)
  is_new_length = train.length_m != booked.length_m
    and row == Row { ..was, booking: :train(Train { ..booked, length_m: train.length_m }) }
  if is_new_length { :new_length } else { :moved(was, row) }
}

table role_needed_for(change: BookingChange) -> Role {
  :booked or :canceled or :new_length => :planner
  :moved(_, _)                        => :controller
}

fn State.has_role_after(self, before: State, role: Int) -> Bool {
  @bookings.all_changes(before.bookings, (_, old_row, new_row) => {
    may_act_as(role, role_needed_for(BookingChange.of(old_row, new_row)))
  })
}

fn State.keeps_terms_after(self, before: State) -> Bool {
  @bookings.all_changes(before.bookings, (_, old_row, new_row) => {
    :moved(was, row) = BookingChange.of(old_row, new_row) else return true
    safety.keeps_its_terms(was.booking, row.booking) and row.finish_by == was.finish_by
  })
}

fn State.changes_length_alone_after(self, before: State) -> Bool {
  @bookings.all_changes(before.bookings, (id, old_row, new_row) => {
    BookingChange.of(old_row, new_row) is not :new_length
      or @bookings.all_changes(before.bookings, (other_id, _, _) => other_id == id)
  })
}

// A link may be added only with its follower, and removed only with one of its trains.
fn State.alters_no_link_after(self, before: State) -> Bool {
  @links.all_changes(before.links, (id, old_link, new_link) => {
    was = old_link else return not before.bookings.has(id)
    new_link is none and not (@bookings.has(id) and @bookings.has(was.leader))
  })
}

// Tests each link that a change has saved, and those at both ends of each booking that it touched.
fn State.keeps_links_after(self, before: State) -> Bool {
  @links.all_changes(before.links, (id, _, _) => @keeps_link(id))
    and @bookings.all_changes(before.bookings, (id, _, _) => {
      @keeps_link(id)
        and @links.all_with_key(it => it.leader, id).keys().all(next => @keeps_link(next))
    })
}

// Whether this booking's link, if it has one, joins two stored trains of opposite loads that leave
// time for the turnaround.
fn State.keeps_link(self, id: Str) -> Bool {
  link = @links.get(id) else return true
  :train(leader) = @bookings.get(link.leader)?.booking else return false
  :train(follower) = @bookings.get(id)?.booking else return false
  leader.load != follower.load
    and leader.arrival() + link.turnaround_minutes <= follower.departure()
}

fn State.has_plain_names_after(self, before: State) -> Bool {
  if @line is some(line) and before.gains_bad_name_from(line) { return false }
  @bookings.all_changes(before.bookings, (_, old_row, new_row) => {
    row = new_row else return true
    not row.name.has_controls() or old_row?.name == row.name
  })
}

// Whether a siding would get a name with a control character, which no stored siding has.
pub fn State.gains_bad_name_from(self, line: Line) -> Bool {
  line.sidings.any(siding => {
    siding.name.has_controls() and not (@line is some(was) and was.place_names().has(siding.name))
  })
}

// Whether a change has kept the plan safe. `before` is the state at the start of that same change.
fn State.is_safe_after(self, before: State, now: Minute) -> Bool {
  claim if result and @bookings.has_same_origin(before.bookings) and before.is_safe_at(now) {
    @is_safe_at(now)
  }

  line = @line else return @bookings.size() == 0

  var saved = Set<Text>()
  _ = @bookings.all_changes(before.bookings, (id, _, new_row) => {
    if new_row is not none { saved.add(id) }
    true
  })

  // A proof can't see what that call gathers, so this checks it.
  if not @bookings.all_changes(before.bookings, (id, _, row) => row is none or saved.has(id)) {
    panic("every saved row was gathered")
  }

  // A new line bears on every open booking. Otherwise only those that were saved need a test.
  affected = if @line == before.line { saved } else { saved.union(@open_ids(now)) }
  if @first_unsafe(line, affected) is not none { return false }
  proof {
    if @bookings.has_same_origin(before.bookings) {
      safe_changes_keep_a_plan_safe(before, self, line, now)
    }
  }

  true
}

// It's enough to test the bookings that have changed, and under a new line those that are open.
pub proof fn safe_changes_keep_a_plan_safe(before: State, after: State, line: Line, now: Minute) {
  require after.line == line
  require every id: Text {
    if after.booking_of(id) is some(booking) {
      after.has_safe(line, id)
        or (before.booking_of(id) == booking and (before.line == line or not is_open(booking, now)))
    }
  }

  claim if before.is_safe_at(now) { after.is_safe_at(now) }

  if not before.is_safe_at(now) { return }
  prove every id: Text {
    if after.booking_of(id) is some(booking) { safety.keeps_to_period(booking) }
  } by {
    if after.booking_of(id) is some(booking) and after.has_safe(line, id) {
      safety.a_suitable_booking_does_no_harm(line, booking)
    }
  }
}
