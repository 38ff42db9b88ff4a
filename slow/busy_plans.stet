// Reports short and long delays in full plans of several shapes. No train has started, so each
// report has a held plan, and has to be saved within 10 s.
import random
import web
import /test/support/built
import /test/support/busy { Traffic }
import /test/support/railway { Delay, Revision, Section }

fn random_traffic(edit rng: random.Rng) -> Traffic {
  (usual, slow) = (1 + rng.below(3), 6 + rng.below(7))
  Traffic {
    usual: Section { loaded_minutes: usual, empty_minutes: usual },
    slow: Section { loaded_minutes: slow, empty_minutes: slow * 2 / 3 },
    slow_position: rng.below(41),
    interval: 1m * (slow - 1),
    trains_per_load: 3 + rng.below(3),
  }
}

fn main() {
  server = built.start()
  var api = built.log_in(), rng = random.new(1)
  for _ in 0..8 {
    traffic = random_traffic(edit rng)
    traffic.set_line(api)
    trains = traffic.book(api, 2_000, busy.next_midnight())
    for minutes in [1, 60, 1_440, 10_080] {
      (train, place) = (trains[rng.below(2)], "S{1 + rng.below(40)}")
      _ = railway.revise<Revision>(api, [Delay { booking: train.id, place, minutes }], limit: 10s)
    }

    for train in trains {
      _ = api.request("/bookings/{train.id}", web.Request { method: "DELETE" })
    }
  }

  built.stop(server)
}
