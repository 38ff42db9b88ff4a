// These run the real server on a simulated network, disk and clock, which starts just after 09:00
// on 2027-03-01.
import json
import server/scenarios { TestClient, anonymous, as_user, kill, start }
import ./samples { sample_line }

fn with_server(scenario: fn()) {
  scenarios.run(main, settings: ["ADMIN_NAME=root", "ADMIN_PASSWORD=root has a secret"], scenario)
}

fn log_in(name: Str) -> TestClient {
  as_user(name)
    .with_login(anonymous().post("/login", "name={name}&password={name}+has+a+secret", :form))
}

test "the line is saved, and survives a crash" with scenarios {
  with_server(() => {
    admin = log_in("root")
    expect admin.get("/line").status() == 404
    expect admin.put("/line", json.encode(sample_line())).status() == 200

    kill()
    start([])
    expect admin.get("/line").body == json.encode(sample_line())
    expect anonymous().get("/line").status() == 401
  })
}

test "a line that makes no sense is refused" with scenarios {
  with_server(() => {
    admin = log_in("root")
    mistakes = [
      (`"Birch"`, `"Ash"`),
      (`"Birch"`, `"port"`),
      (`"margin_minutes":5`, `"margin_minutes":0`),
      (`,"is_on_forbidden_slope":true`, ""),
      (`"sections":[`, `"sections":[{"loaded_minutes":1,"empty_minutes":1},`),
    ]
    for (right, wrong) in mistakes {
      expect admin.put("/line", json.encode(sample_line()).replace(right, wrong)).status() == 400
    }
  })
}
