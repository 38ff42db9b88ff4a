// What the scenes share. A helper that only one file uses is at the top of that file.
import json
import time
import server/scenarios { anonymous, as_user, checkpoint, move_clock, Reply, TestClient }
import /src/line { Line }
import /src/main { with_server }
import /src/samples { readme_line }

// ## Signing in

pub data Team { admin: TestClient, planner: TestClient, controller: TestClient }

pub fn log_in(name: Str) -> TestClient {
  as_user(name)
    .with_login(anonymous().post("/login", "name={name}&password={name}+has+a+secret", :form))
}

pub fn add_account(admin: TestClient, name: Str, role: Str) -> TestClient {
  body = json.object().put("name", name).put("password", "{name} has a secret").put("role", role)
  expect admin.post("/accounts", body.finish()).status() == 201
  log_in(name)
}

// ## Plans to start from

// Starts a server that has this line, and someone in each role.
pub fn with_railway(railway: Line, scenario: fn(Team)) {
  with_server(() => {
    admin = log_in("root")
    expect admin.put("/line", json.encode(railway)).status() == 200
    planner = add_account(admin, "pat", "planner")
    controller = add_account(admin, "cory", "controller")
    scenario(Team { admin, planner, controller })
  })
}

// On the line of README.md's example, E1 waits at Birch for L1.
pub fn with_crossing(scenario: fn(Team, Reply, Reply)) {
  with_railway(readme_line(), team => {
    loaded = book_train(team.planner, "L1", "10:00")
    empty = book_train(team.planner, "E1", "10:00")
    expect times_of(team, empty) == "10:35, Birch 10:55-11:05, Ash 11:25, 11:45"
    scenario(team, loaded, empty)
  })
}

// E1 was booked first, so L1 waits at Ash for it. Neither has started.
pub fn with_loaded_train_waiting(scenario: fn(Team, Reply, Reply)) {
  with_railway(readme_line(slope: none), team => {
    empty = book_train(team.planner, "E1", "10:00")
    loaded = book_train(team.planner, "L1", "10:00")
    expect times_of(team, empty) == "10:00, Birch 10:20, Ash 10:40, 11:00"
    expect times_of(team, loaded) == "10:05, Ash 10:35-10:45, Birch 11:23, 11:53"
    scenario(team, loaded, empty)
  })
}

// E1 follows L1, and L2 follows E1.
pub fn with_chain(scenario: fn(Team, Reply, Reply, Reply)) {
  with_railway(readme_line(), team => {
    l1 = book_train(team.planner, "L1", "10:00")
    e1 = book_follower(team.planner, "E1", l1, 60)
    scenario(team, l1, e1, book_follower(team.planner, "L2", e1, 45, finish_by: "16:00"))
  })
}

// That chain as `runs` shows it.
pub const booked_chain: List<Text> = [
  "L1 10:00-11:30, before E1",
  "E1 12:30-13:30, 60 after L1, before L2",
  "L2 14:15-15:45, 45 after E1",
]

// The same, once L1 is 20 minutes late.
pub const late_chain: List<Text> = [
  "L1 10:00-11:50, before E1",
  "E1 12:50-13:50, 60 after L1, before L2",
  "L2 14:35-16:05, 45 after E1",
]

// ## Times

pub fn today(time: Str) -> Text { "2027-03-01T{time}:00Z" }

// These helpers take a time of day such as "10:00", or else a whole date and time.
fn in_full(time: Str) -> Text {
  if time.contains("T") { time } else { today(time) }
}

fn time_of_day(time: Str) -> Str { time[11..16] }

pub fn moment(text: Str) -> Moment { time.parse(text) else panic("it's not a time") }

// Moves the clock by whole minutes, to when the server takes it to be this time. It rounds up.
pub fn set_clock(time: Str) {
  move_clock(moment(in_full(time)) - Moment.from_ms(checkpoint().at).round_up(1m))
}

// ## Requests

data TrainRequest is json.Json {
  name: Text,
  load: Text,
  length_m: Int,
  not_before: Text?,
  finish_by: Text?,
  follows: Text?,
  turnaround_minutes: Int?,
}

// Asks for a train, which is empty if its name begins with E, and otherwise loaded.
pub fn book_train(
  client: TestClient,
  name: Str,
  not_before: Str? = none,
  finish_by: Str? = none,
  length_m: Int = 2_400,
  follows: Str? = none,
  turnaround_minutes: Int? = none,
) -> Reply {
  client.post("/trains", json.encode(TrainRequest {
    name,
    load: if name.starts_with("E") { "empty" } else { "loaded" },
    length_m,
    not_before: not_before.map(in_full),
    finish_by: finish_by.map(in_full),
    follows,
    turnaround_minutes,
  }))
}

pub fn book_follower(
  client: TestClient,
  name: Str,
  leader: Reply,
  turnaround_minutes: Int,
  not_before: Str? = none,
  finish_by: Str? = none,
) -> Reply {
  book_train(
    client,
    name,
    not_before,
    finish_by,
    follows: id_of(leader),
    turnaround_minutes: turnaround_minutes,
  )
}

data CrewRequest is json.Json {
  name: Text,
  from: Text,
  to: Text,
  minutes: Int,
  not_before: Text,
  finish_by: Text?,
}

pub fn book_crew(
  client: TestClient,
  from: Str,
  to: Str,
  not_before: Str,
  finish_by: Str? = none,
  minutes: Int = 120,
  name: Str = "Tamping",
) -> Reply {
  client.post("/maintenance", json.encode(CrewRequest {
    name,
    from,
    to,
    minutes,
    not_before: in_full(not_before),
    finish_by: finish_by.map(in_full),
  }))
}

pub fn set_length(client: TestClient, booked: Reply, length_m: Int) -> Reply {
  client.patch(path_of(booked), json.object().put("length_m", length_m).finish())
}

pub fn cancel(team: Team, booked: Reply, query: Str = "") -> Reply {
  team.planner.delete(path_of(booked) + query)
}

pub fn delay(booked: Reply, event: Str, place: Str?, minutes: Int) -> Text {
  fields = json.object().put("booking", id_of(booked)).put("event", event).put("minutes", minutes)
  if place is some(name) { fields.put("place", name).finish() } else { fields.finish() }
}

pub fn report(client: TestClient, delays: [Text]) -> Reply {
  client.post("/delays", `{"delays":[` + delays.join(",") + "]}")
}

// ## Reading replies

pub fn id_of(booked: Reply) -> Text { booked.text_at("id") }
pub fn path_of(booked: Reply) -> Text { "/bookings/{id_of(booked)}" }

// The JSON of each item of a list in a reply.
pub fn items_of(reply: Reply, list: Str) -> List<Text> {
  List.filled_by(reply.int_at("{list}.size"), i => reply.json_at("{list}.{i}"))
}

data Named is json.Json { name: Text }

pub fn names_in(reply: Reply, list: Str) -> List<Text> {
  items_of(reply, list).map(item => json.decode<Named>(item).name)
}

// The code of a 409, and then the name of each booking in it.
pub fn conflict_in(refusal: Reply) -> List<Text> {
  expect refusal.status() == 409
  [refusal.text_at("error")] + names_in(refusal, "bookings")
}

data ShownMeeting is json.Json { siding: Text, at: Text, passing: Named, waiting: Named }

// Each meeting in a reply, as in "E1 waits at Birch for L1 at 11:00".
pub fn meetings_in(reply: Reply) -> List<Text> {
  expect reply.text_at("notice").starts_with("For planning purposes only.")
  items_of(reply, "meetings").map(item => {
    ShownMeeting { siding, at, passing, waiting } = json.decode<ShownMeeting>(item)
    "{waiting.name} waits at {siding} for {passing.name} at {time_of_day(at)}"
  })
}

// What a booking shows of its deadline, as in "11:50:00, 5 over". `at` is its path in the reply.
pub fn deadline_in(reply: Reply, at: Str = "") -> Text {
  "{reply.text_at("{at}finish_by")[11..19]}, {reply.int_at("{at}overrun_minutes")} over"
}

// ## Reading what's stored

pub fn fetch(team: Team, booked: Reply) -> Reply { team.planner.get(path_of(booked)) }

pub fn is_unchanged(team: Team, booked: Reply) -> Bool { fetch(team, booked).body == booked.body }

data ShownVisit is json.Json { name: Text, arrives: Text, departs: Text }

// A train's times as they're now stored, as in "10:00, Ash 10:30, Birch 11:00-11:10, 11:48".
pub fn times_of(team: Team, booked: Reply) -> Text {
  train = fetch(team, booked)
  visits = items_of(train, "sidings").map(item => {
    visit = json.decode<ShownVisit>(item)
    (from, to) = (time_of_day(visit.arrives), time_of_day(visit.departs))
    if from == to { "{visit.name} {from}" } else { "{visit.name} {from}-{to}" }
  })

  (departs, arrives) = (train.text_at("departs"), train.text_at("arrives"))
  "{time_of_day(departs)}, {visits.join(", ")}, {time_of_day(arrives)}"
}

data ShownTrain is json.Json {
  id: Text,
  name: Text,
  departs: Text,
  arrives: Text,
  follows: Text?,
  turnaround_minutes: Int?,
  followed_by: Text?,
}

// Each stored train with its links, as in "E1 12:30-13:30, 60 after L1, before L2".
pub fn runs(team: Team) -> List<Text> {
  listed = items_of(team.planner.get("/bookings?since={today("00:00")}"), "bookings")
  trains = listed.map(item => json.decode<ShownTrain>(item))
  names = Map.of(trains, train => (train.id, train.name))
  List.filled_by(trains.size, at => {
    train = trains[at]
    expect team.planner.get("/bookings/{train.id}").body == listed[at]
    expect not listed[at].contains("null")
    var text = "{train.name} {time_of_day(train.departs)}-{time_of_day(train.arrives)}"
    if train.turnaround_minutes is some(minutes) { text.add(", {minutes}") }
    if train.follows is some(id) { text.add(" after {names[id]}") }
    if train.followed_by is some(id) { text.add(", before {names[id]}") }
    text
  })
}
