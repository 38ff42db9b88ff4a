// A very busy plan, for the scripts that time a report. Its line has 40 sidings and one slow
// section.
import web
import ./railway { Section, Train }

pub data Traffic {
  usual: Section = Section { loaded_minutes: 1, empty_minutes: 1 },
  slow: Section = Section { loaded_minutes: 8, empty_minutes: 5 },
  slow_position: Int = 1,
  interval: Duration = 7m,
  trains_per_load: Int = 4,  // One train in this many is loaded.
}

pub fn next_midnight() -> Moment { (Clock.now() + 1h).round_up(24h) }

pub fn Traffic.set_line(self, api: web.Client) {
  line = railway.longest_line(margin: 1, penalty: 4, position => {
    if position == @slow_position { @slow } else { @usual }
  })

  railway.set_line(api, line)
}

pub fn Traffic.book(self, api: web.Client, count: Size, from: Moment) -> List<Train> {
  List.filled_by(count, i => {
    railway.book(api, railway.train(i, from + @interval * i, @trains_per_load))
  })
}
