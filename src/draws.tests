// Random plans and reports, for the tests that compare the real code with the model.
import random
import ./booking { Booking, Load }
import ./delays { Draft, Event, Leader }
import ./line { Line }
import ./minutes { end_of_time, Minute }
import ./model
import ./occupancy { Occupancy }
import ./samples { crew_at }
import ./search
import ./train_search

// A train or a crew as it would be on an empty line. It starts within `spread` minutes of
// `earliest`.
pub fn random_wish(edit rng: random.Rng, railway: Line, earliest: Minute, spread: Int) -> Booking {
  (from, section) = (earliest + rng.below(spread), rng.below(railway.sections.size))
  if rng.below(6) == 0 {
    return crew_at(rng.below(section + 1), section, from, from + 1 + rng.below(20))
  }

  :train(train_search.non_stop(railway, Load.all[rng.below(2)], 1 + rng.below(2), from))
}

pub fn random_plan(edit rng: random.Rng, railway: Line) -> List<Booking> {
  var booked = List<Booking>()
  for _ in 0..12 {
    wish = random_wish(edit rng, railway, 0, 120)
    booked.push(
      search.earliest(railway, Occupancy.of(railway, booked), wish, 0, end_of_time)
        else panic("there's no deadline")
    )
  }

  booked
}

// A leader for each train that can have one. Most turnarounds have little time to spare.
pub fn random_leaders(edit rng: random.Rng, plan: [Booking]) -> List<Leader?> {
  var leaders = List<Leader?>()
  for booking in plan {
    free = List.filled_by(plan.size, at => at).filter(at => {
      may_follow(booking, plan[at]) and not leaders.any(leader => leader?.position == at)
    })

    leaders.push(rng.choice(free).map(position => {
      gap = model.period_of(booking).from - model.period_of(plan[position]).to
      Leader { position, turnaround_minutes: max(gap - rng.below(3) * rng.below(10), 0) }
    }))
  }

  leaders
}

fn may_follow(follower: Booking, leader: Booking) -> Bool {
  (:train(second), :train(first)) = (follower, leader) else return false
  second.load != first.load and model.period_of(leader).to <= model.period_of(follower).from
}

// The booking may have no such event.
pub fn any_event(edit rng: random.Rng, railway: Line) -> Event {
  place = rng.below(railway.sections.size + 1)
  [Event.departure(place), :arrival(place), :start, :finish][rng.below(4)]
}

// The plan with up to three of its bookings late. Most of those haven't ended.
pub fn random_drafts(
  edit rng: random.Rng,
  railway: Line,
  plan: [Booking],
  now: Minute,
) -> List<Draft> {
  var drafts = plan.map(model.on_time)
  var positions = List.filled_by(plan.size, at => at)
  positions.retain(at => drafts[at].planned.to + 10 > now)
  rng.shuffle(edit positions)
  for at in positions.first_items(1 + rng.below(3)) {
    event = rng.choice(model.events_of(plan[at]).keys()) else panic("it has events")
    drafts[at] = model.after_delay(railway, plan[at], event, 1 + rng.below(20), now) catch _ {
      continue
    }
  }

  drafts
}
