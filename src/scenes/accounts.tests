// Logging in and out, and accounts.
import json
import tasks
import server/scenarios { anonymous }
import /src/main { with_server }
import /src/samples { sample_line }
import ./helpers { add_account, log_in, with_railway }

test "only an admin sets the line or manages accounts" with scenarios {
  with_railway(sample_line(), team => {
    for person in [team.planner, team.controller] {
      expect person.get("/line").status() == 200
      expect person.put("/line", json.encode(sample_line())).status() == 403
      expect person.get("/accounts").status() == 403
      expect person.post("/accounts", `{"name":"x","password":"x has a secret","role":"admin"}`)
          .status()
        == 403
    }

    expect add_account(team.admin, "ada", "admin").get("/accounts").int_at("accounts.size") == 4
  })
}

test "a removed account is shut out" with scenarios {
  with_railway(sample_line(), team => {
    listed = team.admin.get("/accounts")
    expect listed.text_at("accounts.1.role") == "planner"
    expect team.admin.delete("/accounts/{listed.text_at("accounts.1.id")}").status() == 204
    expect team.planner.get("/line").status() == 401
  })
}

test "when two admins remove each other, one remains" with scenarios {
  with_server(() => {
    root = log_in("root")
    admins = [root, add_account(root, "ada", "admin")]
    listed = root.get("/accounts")
    paths = [0, 1].map(i => "/accounts/{listed.text_at("accounts.{i}.id")}")
    expect root.delete(paths[0]).text_at("error") == "own_account"

    simulate(only: [], () => { _ = tasks.map_index(2, i => admins[i].delete(paths[1 - i])) })
    expect admins.count(admin => admin.get("/accounts").status() == 200) == 1
  })
}

test "a new password replaces the old one" with scenarios {
  with_railway(sample_line(), team => {
    change = `{"old_password":"pat has a secret","new_password":"known to nobody else"}`
    expect team.planner.post("/password", change).status() == 200
    expect anonymous().post("/login", `{"name":"pat","password":"pat has a secret"}`).status()
      == 401
    expect anonymous().post("/login", `{"name":"pat","password":"known to nobody else"}`).status()
      == 200
  })
}

test "logging out ends only that session" with scenarios {
  with_railway(sample_line(), team => {
    second = log_in("pat")
    expect team.planner.post("/logout", "").status() == 204
    expect team.planner.get("/line").status() == 401 and second.get("/line").status() == 200
  })
}

test "the health check needs no token" with scenarios {
  with_server(() => { expect anonymous().get("/healthz").status() == 200 })
}
