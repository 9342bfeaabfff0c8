// What the scripts in this folder share. Each runs in an empty folder, with the built program's
// path in PROGRAM and its address in URL.
import exec
import json
import settings
import tasks
import web

pub fn start() -> exec.Child {
  program = settings.program("PROGRAM") else panic("PROGRAM isn't set")
  options = exec.Start { output: :pipe, error: :inherit, overrides: exec.any_environment() }
  :started(server) = exec.start(program, options) else panic("the server didn't start")
  if Exec.stream(server, :output)?.next() is none { panic("the server didn't start") }
  server
}

pub fn stop(take server: exec.Child) {
  if exec.stop(server, :term, 10s) is not :exited(0) { panic("the server didn't stop cleanly") }
}

fn address() -> Url { settings.url("URL") else panic("URL isn't set") }

pub fn anonymous() -> web.Client { web.Client { site: web.site(address()) } }

const usual_password = "a long password"

pub fn sign_up(name: Str) -> web.Client { signed_in("/join", name, usual_password) }

pub fn log_in(name: Str, password: Str = usual_password) -> web.Client {
  signed_in("/login", name, password)
}

fn signed_in(route: Url, name: Str, password: Str) -> web.Client {
  credentials = json.object().put("name", name).put("password", password).finish()
  token = json.parse(anonymous().post(route, :json(credentials)).body).at("token").text()
  web.Client { ..anonymous(), auth: web.bearer_from_secret(copy token, address()) }
}

// Fails if the results aren't ready within `limit`.
pub fn await_results(id: Str, limit: Duration) -> web.Response {
  deadline = Clock.monotonic() + limit
  while Clock.monotonic() < deadline {
    if anonymous().send("/studies/{id}/results", web.Request {}).status() != some(409) { break }
    _ = tasks.sleep(250ms)
  }

  anonymous().get("/studies/{id}/results")
}
