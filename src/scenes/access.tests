// Every route, tried by every kind of caller and with generated requests.
import json
import server/access_test { Customer }
import server/request_search
import server/scenarios
import /src/main { with_server }
import /src/samples { sample_line }
import ./helpers {
  add_account, book_crew, book_follower, book_train, delay, log_in, report, set_length,
}

// Everyone works on the one railway, so a "customer" here is just a set of colleagues.
fn set_up_colleagues(name: Str) -> Customer {
  admin = log_in("root")
  _ = admin.put("/line", json.encode(sample_line()))
  planner = add_account(admin, "{name}-planner", "planner")
  controller = add_account(admin, "{name}-controller", "controller")

  loaded = book_train(planner, "L1 of {name}", "10:00")
  _ = book_train(planner, "E1 of {name}", "10:00")
  _ = book_follower(planner, "E2 of {name}", loaded, 30)
  _ = set_length(planner, loaded, 2_200)
  crew = book_crew(planner, "mine", "Birch", "10:00")
  delays = [
    delay(loaded, "departure", "mine", 10),
    delay(loaded, "arrival", "Ash", 10),
    delay(crew, "start", none, 10),
    delay(crew, "finish", none, 10),
  ]
  for late in delays { _ = report(controller, [late]) }

  change = json.object()
    .put("old_password", "{name}-spare has a secret")
    .put("new_password", "known to nobody else")
  _ = add_account(admin, "{name}-spare", "planner").post("/password", change.finish())
  Customer {
    people: [admin, planner, controller],
    refused: [
      (planner, "POST /delays"),
      (planner, "PUT /line"),
      (planner, "/accounts/*"),
      (controller, "POST PUT PATCH DELETE /* except /delays /login /logout /password"),
      (controller, "/accounts/*"),
    ],
  }
}

test "each route refuses strangers and the wrong roles" with scenarios {
  set_time_limit(5m)
  access_test.run(with_server, set_up_colleagues, [:shared("/*")])
}

test "no sequence of requests breaks a rule" (seed: request_search.Seed) with scenarios {
  request_search.run(with_server, seed, set_up_colleagues)
}
