// Starts the built server and logs in to it, for the scripts in test/ and slow/.
import exec
import json { Json }
import settings
import web

data Login is Json { name: Text, password: Text }
data Session is Json { token: Text }
pub data Booked is Json { id: Text }

pub data Section { loaded_minutes: Int, empty_minutes: Int }
pub data Siding { name: Text, length_m: Int, is_on_forbidden_slope: Bool }

pub data Line is Json {
  sections: List<Section>,
  sidings: List<Siding>,
  margin_minutes: Int,
  stop_penalty_minutes: Int,
}

const password = "only for this test"

// Starts the server, and waits until it says that it's ready.
pub fn start() -> exec.Child {
  program = settings.program("PROGRAM") else panic("PROGRAM isn't set")
  options = exec.Start {
    env: [
      exec.Variable { name: "ADMIN_NAME", value: "root" },
      exec.Variable { name: "ADMIN_PASSWORD", value: password },
    ],
    output: :pipe,
    overrides: exec.any_environment(),
  }

  :started(server) = exec.start(program, options) else panic("the server didn't start")
  if Exec.stream(server, :output)?.next() is none { panic("the server didn't start") }
  server
}

pub fn log_in() -> web.Client {
  url = settings.url("URL") else panic("URL isn't set")
  var api = web.Client { site: web.site(url) }
  token = api.post_json<Session>("/login", json.encode(Login { name: "root", password })).token
  api.auth = web.bearer_from_secret(copy token, url)
  api
}
