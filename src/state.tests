// These break each rule in `State.rules` on purpose. The routes never do, so nothing else would
// notice if one were weakened.
import random
import ./access { Role }
import ./draws
import ./model
import ./samples { crew_at, non_stop_at, sample_line, train_at }

// Whether someone in this role may make the edit, when a loaded train "a" runs from 0 to 120.
fn is_allowed(role: Role, make_edit: fn(edit State)) -> Bool {
  is_allowed_with(non_stop_at(:loaded, 0), role, make_edit)
}

fn is_allowed_with(a: Booking, role: Role, make_edit: fn(edit State)) -> Bool {
  is_row_allowed_with(Row { name: "x", booking: a }, role, make_edit)
}

fn is_row_allowed_with(a: Row, role: Role, make_edit: fn(edit State)) -> Bool {
  var before = State { line: sample_line() }
  before.bookings.put("a", a)
  passes_rules(before, role, make_edit)
}

fn passes_rules(before: State, role: Role, make_edit: fn(edit State)) -> Bool {
  var after = copy before, tx = saved_state.fake_tx("someone", Moment.epoch(), role.number)
  make_edit(edit after)
  saved_state.run_rules(before, after, edit tx)
  tx.broken_rule is none
}

fn State.put(edit self, id: Str, booking: Booking) { @bookings.put(id, Row { name: "x", booking }) }

test "not even an admin can save an unsafe booking" {
  expect is_allowed(:admin, state => state.put("b", crew_at(3, 3, 125, 130)))
  expect not is_allowed(:admin, state => state.put("b", crew_at(3, 3, 124, 130)))

  on_the_slope = train_at(:loaded, 2_000, [(0, 30), (40, 78), (78, 108), (108, 138)])
  expect not is_allowed(:admin, state => state.put("a", on_the_slope))
  expect not is_allowed(
    :admin,
    state => for id in ["b", "c"] { state.put(id, non_stop_at(:empty, 900)) },
  )
}

test "a booking that ends before it starts isn't overlooked" {
  expect not is_allowed(:admin, state => state.put("b", crew_at(3, 3, 900, 800)))
}

test "each kind of change needs its role" {
  role = each(Role.all)
  expect is_allowed(role, state => state.put("b", non_stop_at(:loaded, 900)))
    == (role != :controller)
  expect is_allowed(role, state => state.bookings.remove("a")) == (role != :controller)
  expect is_allowed(role, state => state.put("a", non_stop_at(:loaded, 900))) == (role != :planner)
}

test "only an admin changes the line, and only so that its bookings still fit" {
  role = each(Role.all)
  expect is_allowed(role, state => state.line = Line { ..sample_line(), margin_minutes: 9 })
    == (role == :admin)

  var slower = sample_line()
  slower.sections[1].loaded_minutes = 31
  expect not is_allowed(role, state => state.line = slower)
  expect not is_allowed(role, state => state.line = none)
}

test "not even an admin can take back a reported delay" {
  event = each(delays.Event.departure(2), :arrival(2), :start, :finish)
  booking = if event is :start | :finish { crew_at(0, 1, 20, 50) } else { non_stop_at(:loaded, 0) }
  late = delays.apply(sample_line(), booking, event, 10, now: 0).booking
  expect is_allowed_with(booking, :admin, state => state.put("a", late))
  expect not is_allowed_with(late, :admin, state => state.put("a", booking))
}

test "not even an admin can make a booking fit by asking for less" {
  (booked, less) = each(
    (non_stop_at(:loaded, 0, 2_000), non_stop_at(:loaded, 10, 1_000)),
    (crew_at(0, 1, 20, 50), crew_at(1, 1, 30, 60)),
    (crew_at(0, 1, 20, 50), crew_at(0, 0, 30, 60)),
    (crew_at(0, 1, 20, 50), crew_at(0, 1, 30, 59)),
    (
      delays.apply(sample_line(), non_stop_at(:loaded, 0), :arrival(1), 10, now: 0).booking,
      non_stop_at(:loaded, 100),
    ),
  )
  expect not is_allowed_with(booked, :admin, state => state.put("a", less))
}

test "not even an admin can change a booking's finish_by" {
  row = Row { name: "x", booking: non_stop_at(:loaded, 0), finish_by: each(none, 200) }
  finish_by: Minute? = each(none, 200, 201)
  moved = Row { ..row, booking: non_stop_at(:loaded, 100), finish_by }
  expect is_row_allowed_with(row, :admin, state => state.bookings.put("a", moved))
    == (finish_by == row.finish_by)
}

test "only a planner or an admin changes a length" {
  (role, length_m) = (each(Role.all), each(1_999, 2_001))
  expect is_allowed(role, state => state.put("a", non_stop_at(:loaded, 0, length_m)))
    == (role != :controller)
}

test "not even an admin can change anything else together with a length" {
  longer = Row { name: "x", booking: non_stop_at(:loaded, 0, 2_500) }
  :train(train) = longer.booking else panic("it's a train")
  var reported = copy train
  reported.legs[1].ready = 30
  altered = each(
    Row { ..longer, name: "y" },
    Row { ..longer, finish_by: 200 },
    Row { ..longer, booking: non_stop_at(:loaded, 1, 2_500) },
    Row { ..longer, booking: :train(reported) },
  )
  expect not is_allowed(:admin, state => state.bookings.put("a", altered))
}

test "not even an admin can alter another booking together with a length" {
  var before = State { line: sample_line() }
  before.put("a", non_stop_at(:loaded, 0))
  before.put("b", non_stop_at(:loaded, 200))
  (other, changes_length) = (each(0..4), each(false, true))
  expect changes_length != passes_rules(before, :admin, state => {
    if changes_length { state.put("a", non_stop_at(:loaded, 0, 2_500)) }
    match other {
      0 => state.put("b", non_stop_at(:loaded, 210))
      1 => state.put("b", non_stop_at(:loaded, 200, 2_500))
      2 => state.put("c", non_stop_at(:loaded, 400))
      else => state.bookings.remove("b")
    }
  })
}

test "not even an admin can make a train longer than a siding where it waits" {
  times = [(0, 20), (30, 50), (50, 70), (70, 90)]  // It waits at Cedar.
  length_m = each(1_500, 1_501)
  expect (length_m == 1_500) == is_allowed_with(train_at(:empty, 1_000, times), :admin, state => {
    state.put("a", train_at(:empty, length_m, times))
  })
}

// The same for an admin, when an empty train "b" follows "a" with a turnaround of 30, from 160.
fn is_allowed_with_link(make_edit: fn(edit State)) -> Bool {
  var before = State { line: sample_line() }
  before.put("a", non_stop_at(:loaded, 0))
  before.put("b", non_stop_at(:empty, 160))
  before.link("b", "a", 30)
  passes_rules(before, :admin, make_edit)
}

fn State.link(edit self, id: Str, leader: Str, turnaround_minutes: TurnaroundMinutes) {
  @links.put(id, Link { leader, turnaround_minutes })
}

test "a new link joins two stored trains of opposite loads, with time for the turnaround" {
  (leader, follower, minutes, is_sound) = each(
    ("a", non_stop_at(:empty, 200), 80, true),
    ("a", non_stop_at(:empty, 200), 81, false),
    ("a", non_stop_at(:loaded, 200), 0, false),
    ("a", crew_at(0, 0, 200, 210), 0, false),
    ("b", non_stop_at(:empty, 200), 0, false),
    ("gone", non_stop_at(:empty, 200), 0, false),
  )
  expect is_sound == is_allowed(:planner, state => {
    state.put("b", follower)
    state.link("b", leader, minutes)
  })

  expect not is_allowed(:planner, state => state.link("gone", "a", 0))
}

test "not even an admin can move a leader into its follower's turnaround" {
  expect is_allowed_with_link(state => state.put("a", non_stop_at(:loaded, 10)))
  expect not is_allowed_with_link(state => state.put("a", non_stop_at(:loaded, 11)))
}

test "a link goes when either of its trains does, and is otherwise never altered" {
  id = each("a", "b")
  expect not is_allowed_with_link(state => state.bookings.remove(id))
  expect is_allowed_with_link(state => {
    state.bookings.remove(id)
    state.links.remove("b")
  })

  expect not is_allowed_with_link(state => state.links.remove("b"))
  expect not is_allowed_with_link(state => state.link("b", "a", 29))
}

test "a train that's already booked can't be given a leader" {
  expect not is_allowed_with(non_stop_at(:loaded, 200), :admin, state => {
    state.put("b", non_stop_at(:empty, 0))
    state.link("a", "b", 0)
  })
}

test "the store takes only one link for a leader" {
  var state = State {}
  state.link("b", "a", 0)
  expect state.links.has_conflict("c", Link { leader: "a", turnaround_minutes: 0 })
}

test "a change is saved exactly when the model finds its bookings apart" (seed: u64) {
  var rng = random.new(seed)
  railway = model.random_line(edit rng)
  var before = State { line: railway }
  for at, booking in draws.random_plan(edit rng, railway)[..3] { before.put("old {at}", booking) }

  // These were planned without regard to the stored ones, or to each other.
  candidates = draws.random_plan(edit rng, railway) + draws.random_plan(edit rng, railway)
  for _ in 0..10 {
    var after = copy before, tx = saved_state.fake_tx("someone", Moment.epoch(), Role.admin.number)
    for i in 0..1 + rng.below(2) { after.put("new {i}", candidates[rng.below(candidates.size)]) }
    saved_state.run_rules(before, after, edit tx)
    bookings = after.bookings.all().values().map(row => row.booking)
    expect (tx.broken_rule is none) == model.are_apart(railway, bookings)
  }
}

test "only a name that's already stored may have a control character" {
  old_row = Row { name: "a\nb", booking: non_stop_at(:loaded, 0) }
  later = Row { ..old_row, booking: non_stop_at(:loaded, 900) }
  expect is_row_allowed_with(old_row, :admin, state => state.bookings.put("a", later))
  expect not is_row_allowed_with(old_row, :admin, state => state.bookings.put("b", later))
  expect not is_allowed(:admin, state => state.bookings.put("a", old_row))

  var old_line = sample_line()
  old_line.sidings[0].name = "a\nb"
  wider = Line { ..old_line, margin_minutes: 9 }
  expect passes_rules(State { line: old_line }, :admin, state => state.line = wider)
  expect not is_allowed(:admin, state => state.line = old_line)
  expect not passes_rules(State {}, :admin, state => state.line = old_line)
}
