// The stored data, and the rules that every change to it has to pass.
import server/saved_state { Tx }
import server/store
import ./access { may_act_as }
import ./booking { Booking }
import ./delays
import ./line { Line, max_margin_minutes, Name }
import ./minutes { Minute, minutes_per_day }
import ./safety

pub data Row { name: Name, booking: Booking }

pub data RowIndexes { end: store.Index<Int> }

pub RowIndexes is store.Indexes<Text, Row> {
  fn add_keys(edit self, _id: Text, row: Row) { @end.add(row.booking.period().to) }
}

pub type State {
  pub line: Line? = none,
  pub bookings: store.Table<Text, Row, store.InMemory, RowIndexes> = store.Table(),
}

pub State is store.Tables

pub const database = saved_state.Database<State>.new()

// Some of the stored bookings. The planning code refers to each by its position.
pub data Excerpt { labels: List<Label> = [], bookings: List<Booking> = [] }

pub data Label { id: Text, name: Text }

// The bookings that end at or after `minute`.
pub fn State.ending_from(self, minute: Minute) -> Excerpt {
  var excerpt = Excerpt {}
  for entry in @bookings.all_by(it => it.end).from(minute) {
    row = entry.value()
    excerpt.labels.push(Label { id: entry.key(), name: row.name })
    excerpt.bookings.push(row.booking)
  }

  excerpt
}

// A booking stays open for a time after it should have ended, since it may be running late.
const open_minutes = delays.max_overdue_minutes + max_margin_minutes

pub fn State.open_ids(self, now: Minute) -> Set<Text> {
  Set.of(@bookings.all_by(it => it.end).from(now - open_minutes).keys())
}

pub fn State.open_bookings(self, now: Minute) -> Excerpt { @ending_from(now - open_minutes) }

// The first of these bookings that breaks a safety rule on `line`, by itself or with a stored one.
pub fn State.first_unsafe(self, line: Line, ids: Set<Text>) -> Label? {
  start = try ids.filter_map(id => @bookings.read(id, row => row.booking.period().from)).min()
  nearby = @ending_from(start - line.margin_minutes)
  for position, label in nearby.labels {
    if ids.has(label.id) and not safety.is_safe_among(line, nearby.bookings, position) {
      return label
    }
  }

  none
}

pub State is saved_state.Stored {
  keeps_members = true

  fn rules(before: State, after: State, edit tx: Tx) {
    State { line, bookings } = after  // A new table won't compile until it's listed here.
    tx.guard_rule(
      "only an admin changes the line",
      line == before.line or may_act_as(tx.role, :admin),
    )

    has_role = bookings.all_changes(before.bookings, (_, old_row, new_row) => {
      is_move = old_row is not none and new_row is not none
      may_act_as(tx.role, if is_move { :controller } else { :planner })
    })

    tx.guard_rule("planners add and remove bookings, and controllers move them", has_role)

    remembers_reports = bookings.all_changes(before.bookings, (_, old_row, new_row) => {
      (some(was), some(row)) = (old_row, new_row) else return true
      safety.remembers_reports(was.booking, row.booking)
    })

    tx.guard_rule("no move forgets a reported delay", remembers_reports)

    // A new line bears on every open booking. Otherwise only those that were saved need a test.
    var affected = if line == before.line {
      Set<Text>()
    } else {
      after.open_ids(minutes.at_or_after(tx.now))
    }

    _ = bookings.all_changes(before.bookings, (id, _, new_row) => {
      if new_row is not none { affected.add(id) }
      true
    })

    is_safe = if line is some(known) {
      after.first_unsafe(known, affected) is none
    } else {
      bookings.size() == 0
    }

    tx.guard_rule("every booking keeps the safety rules", is_safe)
  }
}
