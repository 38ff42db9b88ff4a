// A very busy plan, for the scripts that time a report. Its line has 40 sidings and one slow
// section.
import json { Json }
import web
import ./built { Line, Section, Siding }

pub data Train is Json { id: Text, arrives: Moment }
pub data Revision is Json { changed: List<Train> }

pub data Traffic {
  usual: Section = Section { loaded_minutes: 1, empty_minutes: 1 },
  slow: Section = Section { loaded_minutes: 8, empty_minutes: 5 },
  slow_position: Int = 1,
  interval: Duration = 7m,
  trains_per_load: Int = 4,  // One train in this many is loaded.
}

pub fn next_midnight() -> Moment { (Clock.now() + 1h).round_up(24h) }

pub fn Traffic.set_line(self, api: web.Client) {
  line = json.encode(Line {
    sections: List.filled_by(41, i => if i == @slow_position { @slow } else { @usual }),
    sidings: List.filled_by(40, i => Siding {
      name: "S{i + 1}",
      length_m: 3_000,
      is_on_forbidden_slope: false,
    }),
    margin_minutes: 1,
    stop_penalty_minutes: 4,
  })

  _ = api.request("/line", web.Request { method: "PUT", body: :json(line) })
}

pub fn Traffic.book(self, api: web.Client, count: Size, from: Moment) -> List<Train> {
  List.filled_by(count, i => {
    train = json.object()
      .put("name", "T{i}")
      .put("load", if i % @trains_per_load == 0 { "loaded" } else { "empty" })
      .put("length_m", 2_000)
      .put("not_before", "{from + @interval * i}")
    api.post_json<Train>("/trains", train.finish())
  })
}

// Reports a late arrival. It panics if the answer takes longer than `limit`.
pub fn report(
  api: web.Client,
  train: Train,
  place: Str,
  minutes: Int,
  limit: Duration,
  headers: [(Str, Str)] = [],
) -> web.Response {
  delay = json.object()
    .put("booking", train.id)
    .put("event", "arrival")
    .put("place", place)
    .put("minutes", minutes)
  body = `{"delays":[` + delay.finish() + "]}"
  :response(response) = api.send("/delays", web.Request {
    method: "POST",
    headers,
    body: :bytes("application/json", body),
    timeout: limit,
    max_body: 64 << 20,
  }) else panic("the report got no answer in time")

  response
}
