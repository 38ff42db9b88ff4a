// The requests that the scripts send, and what they read of the replies.
import json { Json }
import web

pub data Section { loaded_minutes: Int, empty_minutes: Int }
pub data Siding { name: Text, length_m: Int = 3_000, is_on_forbidden_slope: Bool = false }

pub data Line is Json {
  sections: List<Section>,
  sidings: List<Siding>,
  margin_minutes: Int,
  stop_penalty_minutes: Int,
}

// A line with the sidings S1 to S40. `section` is given each position from the mine.
pub fn longest_line(margin: Int, penalty: Int, section: fn(Int) -> Section) -> Line {
  Line {
    sections: List.filled_by(41, position => section(position)),
    sidings: List.filled_by(40, position => Siding { name: "S{position + 1}" }),
    margin_minutes: margin,
    stop_penalty_minutes: penalty,
  }
}

pub fn set_line(api: web.Client, line: Line) {
  _ = api.request("/line", web.Request { method: "PUT", body: :json(json.encode(line)) })
}

pub data NewTrain is Json {
  name: Text,
  load: Text,
  length_m: Int = 2_000,
  not_before: Moment? = none,
  follows: Text? = none,
  turnaround_minutes: Int? = none,
}

// The train with this number, when one in every `trains_per_load` is loaded.
pub fn train(number: Int, not_before: Moment?, trains_per_load: Int = 2) -> NewTrain {
  load = if number % trains_per_load == 0 { "loaded" } else { "empty" }
  NewTrain { name: "T{number}", load, not_before }
}

pub data Train is Json { id: Text, length_m: Int, departs: Moment, arrives: Moment }

pub fn book(api: web.Client, new: NewTrain) -> Train {
  api.post_json<Train>("/trains", json.encode(new))
}

pub data Booked is Json { id: Text }
pub data Page is Json { bookings: List<Booked> }

pub data Delay { booking: Text, event: Text = "arrival", place: Text?, minutes: Int }
data Report is Json { delays: List<Delay> }
pub data Revision is Json { changed: List<Train> }

// It panics if the answer takes longer than `limit`.
pub fn report(
  api: web.Client,
  delays: [Delay],
  limit: Duration,
  headers: [(Str, Str)] = [],
) -> web.Response {
  body = json.encode(Report { delays })
  :response(response) = api.send("/delays", web.Request {
    method: "POST",
    headers,
    body: :bytes("application/json", body),
    timeout: limit,
    max_body: 64 << 20,
  }) else panic("the report got no answer in time")

  response
}

// The same, for a report that has to be saved. `T` says what to read of the reply.
pub fn revise<T: Json + Owned>(api: web.Client, delays: [Delay], limit: Duration) -> T {
  reply = report(api, delays, limit)
  if reply.status != 200 { panic("the report was refused") }
  json.decode<T>(reply.body)
}
