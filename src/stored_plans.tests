// Stored plans and reports about them, for the tests of src/timetable.stet and src/reports.stet.
import random
import ./booking { Booking, Load }
import ./delays { Event, Leader }
import ./draws
import ./line { Line }
import ./minutes { Minute }
import ./model
import ./reports { Delay }
import ./samples { non_stop_at, sample_line }
import ./state { Link, Row, State }
import ./timetable { book }

pub fn stored(state: State) -> Map<Text, Booking> {
  Map.of(state.bookings.all().to_list(), ((id, row)) => (id, row.booking))
}

pub fn planned_events(state: State, id: Str) -> Map<Event, Minute> {
  model.events_of((state.bookings.get(id) else panic("it's booked")).booking)
}

pub fn keeps_turnarounds(state: State, plan: Map<Text, Booking>) -> Bool {
  state.links.all().to_list().all(((id, link)) => {
    model.period_of(plan[id]).from - model.period_of(plan[link.leader]).to
      >= link.turnaround_minutes
  })
}

// "a" runs from 0 to 120, "b" follows it from 150 to 230, and "c" follows that from 260 to 380.
pub fn chain_of_three() -> State {
  var state = State { line: sample_line() }
  for (id, load, from) in [("a", Load.loaded, 0), ("b", :empty, 150), ("c", :loaded, 260)] {
    _ = book(edit state, id, "x", non_stop_at(load, from), none, now: 0)
  }

  state.links.put("b", Link { leader: "a", turnaround_minutes: 30 })
  state.links.put("c", Link { leader: "b", turnaround_minutes: 30 })
  state
}

pub fn random_state(edit rng: random.Rng, railway: Line) -> State {
  var state = State { line: railway }
  for at, booking in draws.random_plan(edit rng, railway) {
    state.bookings.put("{at}", Row { name: "x", booking })
  }

  state
}

pub fn add_random_links(edit rng: random.Rng, edit state: State) {
  (ids, plan) = (stored(state).keys(), stored(state).values())
  for at, leader in draws.random_leaders(edit rng, plan) {
    Leader { position, turnaround_minutes } = leader else continue
    state.links.put(ids[at], Link { leader: ids[position], turnaround_minutes })
  }
}

// Each delay is about some event of a booking, whether that's past, under way or still to come.
pub fn random_report(edit rng: random.Rng, state: State) -> List<Delay> {
  var ids = state.bookings.all().keys()
  rng.shuffle(edit ids)
  ids.first_items(1 + rng.below(3)).map(id => {
    events = planned_events(state, id).keys()
    Delay { booking_id: id, event: events[rng.below(events.size)], minutes: 1 + rng.below(10) }
  })
}
