// These run the real server on a simulated network, disk and clock, which starts just after 09:00
// on 2027-03-01.
import json
import tasks
import server/scenarios { TestClient, anonymous, as_user, kill, start }
import ./samples { sample_line }

fn with_server(scenario: fn()) {
  scenarios.run(main, settings: ["ADMIN_NAME=root", "ADMIN_PASSWORD=root has a secret"], scenario)
}

fn log_in(name: Str) -> TestClient {
  as_user(name)
    .with_login(anonymous().post("/login", "name={name}&password={name}+has+a+secret", :form))
}

fn add_account(admin: TestClient, name: Str, role: Str) -> TestClient {
  body = json.object().put("name", name).put("password", "{name} has a secret").put("role", role)
  expect admin.post("/accounts", body.finish()).status() == 201
  log_in(name)
}

data Team { admin: TestClient, planner: TestClient, controller: TestClient }

// Starts a server that has the sample line, and someone in each role.
fn with_railway(scenario: fn(Team)) {
  with_server(() => {
    admin = log_in("root")
    expect admin.put("/line", json.encode(sample_line())).status() == 200
    planner = add_account(admin, "pat", "planner")
    controller = add_account(admin, "cory", "controller")
    scenario(Team { admin, planner, controller })
  })
}

test "the line is saved, and survives a crash" with scenarios {
  with_server(() => {
    admin = log_in("root")
    expect admin.get("/line").status() == 404
    expect admin.put("/line", json.encode(sample_line())).status() == 200

    kill()
    start([])
    expect admin.get("/line").body == json.encode(sample_line())
    expect anonymous().get("/line").status() == 401
  })
}

test "a line that makes no sense is refused" with scenarios {
  with_server(() => {
    admin = log_in("root")
    mistakes = [
      (`"Birch"`, `"Ash"`),
      (`"Birch"`, `"port"`),
      (`"margin_minutes":5`, `"margin_minutes":0`),
      (`,"is_on_forbidden_slope":true`, ""),
      (`"sections":[`, `"sections":[{"loaded_minutes":1,"empty_minutes":1},`),
    ]
    for (right, wrong) in mistakes {
      expect admin.put("/line", json.encode(sample_line()).replace(right, wrong)).status() == 400
    }
  })
}

test "only an admin sets the line or manages accounts" with scenarios {
  with_railway(team => {
    for person in [team.planner, team.controller] {
      expect person.get("/line").status() == 200
      expect person.put("/line", json.encode(sample_line())).status() == 403
      expect person.get("/accounts").status() == 403
      expect person.post("/accounts", `{"name":"x","password":"x has a secret","role":"admin"}`)
          .status()
        == 403
    }

    expect add_account(team.admin, "ada", "admin").get("/accounts").int_at("accounts.size") == 4
  })
}

test "a removed account is shut out" with scenarios {
  with_railway(team => {
    listed = team.admin.get("/accounts")
    expect listed.text_at("accounts.1.role") == "planner"
    expect team.admin.delete("/accounts/{listed.text_at("accounts.1.id")}").status() == 204
    expect team.planner.get("/line").status() == 401
  })
}

test "when two admins remove each other, one remains" with scenarios {
  with_server(() => {
    root = log_in("root")
    admins = [root, add_account(root, "ada", "admin")]
    listed = root.get("/accounts")
    paths = [0, 1].map(i => "/accounts/{listed.text_at("accounts.{i}.id")}")
    expect root.delete(paths[0]).text_at("error") == "own_account"

    simulate(only: [], () => { _ = tasks.map_index(2, i => admins[i].delete(paths[1 - i])) })
    expect admins.count(admin => admin.get("/accounts").status() == 200) == 1
  })
}

test "a new password replaces the old one" with scenarios {
  with_railway(team => {
    change = `{"old_password":"pat has a secret","new_password":"known to nobody else"}`
    expect team.planner.post("/password", change).status() == 200
    expect anonymous().post("/login", `{"name":"pat","password":"pat has a secret"}`).status()
      == 401
    expect anonymous().post("/login", `{"name":"pat","password":"known to nobody else"}`).status()
      == 200
  })
}
