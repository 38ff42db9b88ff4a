import random
import ./booking { Load }
import ./minutes { end_of_time }
import ./model
import ./samples { crew_at }
import ./train_search

fn random_wish(edit rng: random.Rng, railway: Line, now: Minute) -> Booking {
  (from, section) = (now + rng.below(60), rng.below(railway.sections.size))
  if rng.below(6) == 0 {
    return crew_at(rng.below(section + 1), section, from, from + 1 + rng.below(20))
  }

  :train(train_search.non_stop(railway, Load.all[rng.below(2)], 1 + rng.below(2), from))
}

fn planned_events(state: State, id: Str) -> Map<Event, Minute> {
  model.events_of((state.bookings.get(id) else panic("it's booked")).booking)
}

// Each delay is about some event of a booking, whether that's past, under way or still to come.
fn random_report(edit rng: random.Rng, state: State) -> List<Delay> {
  var ids = state.bookings.all().keys()
  rng.shuffle(edit ids)
  ids.first_items(1 + rng.below(3)).map(id => {
    events = planned_events(state, id).keys()
    Delay { booking_id: id, event: events[rng.below(events.size)], minutes: 1 + rng.below(10) }
  })
}

test "whatever follows, no event is planned earlier than an accepted report put it" (seed: u64) {
  var rng = random.new(seed), now = 0
  railway = model.random_line(edit rng)
  var state = State { line: railway }, reported = Map<(Text, Event), Minute>()
  for step in 0..80 {
    now += rng.below(3)
    if state.bookings.size() < 8 {
      _ = book(edit state, "{step}", "x", random_wish(edit rng, railway, now), end_of_time, now)
    } else if rng.below(4) == 0 {
      id = state.bookings.all().keys()[rng.below(8)]
      cancel(edit state, id, now) catch _ { continue }
      reported.retain(((booking_id, _), _) => booking_id != id)
    } else {
      report = random_report(edit rng, state)
      revision = revise(state, report, now) catch _ { continue }
      for Delay { booking_id, event, minutes } in report {
        reported[(booking_id, event)] = planned_events(state, booking_id)[event] + minutes
      }

      save(edit state, revision)
    }

    for (id, event), minute in reported { expect planned_events(state, id)[event] >= minute }
  }
}
