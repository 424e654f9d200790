// Starts and calls the built server, for the scripts beside this file.
import exec
import json
import settings
import web

// Starts the server, and waits until it says that it's ready.
pub fn start(env: List<exec.Variable> = []) -> exec.Child {
  program = settings.program("PROGRAM") else panic("PROGRAM isn't set")
  options = exec.Start { output: :pipe, env, overrides: exec.any_environment() }
  :started(server) = exec.start(program, options) else panic("the server didn't start")
  if Exec.stream(server, :output)?.next() is none { panic("the server didn't start") }
  server
}

// Slow calls are printed.
fn send(api: web.Client, method: Str, path: Url, body: Str) -> web.Response {
  began = Clock.monotonic()
  sent = api.send(path, web.Request { method, body: :bytes("application/json", body) })
  took = Clock.monotonic() - began
  if took > 100ms { Console.print("{describe(method, path)} took {took}") }

  :response(reply) = sent else panic("{describe(method, path)} got no reply")
  reply
}

fn describe(method: Str, path: Url) -> Text { "{method} {Str(path).first_bytes(100)}" }

pub fn status_of(api: web.Client, method: Str, path: Url, body: Str = "") -> Int {
  send(api, method, path, body).status
}

pub fn expect_status(status: Int, api: web.Client, method: Str, path: Url, body: Str = "") {
  got = status_of(api, method, path, body)
  if got != status {
    panic("{describe(method, path)} got {got}, and not {status}")
  }
}

// Returns the reply's JSON, which has to come with a 2xx.
pub fn call(api: web.Client, method: Str, path: Url, body: Str = "") -> json.Doc {
  reply = send(api, method, path, body)
  if reply.status / 100 != 2 { panic("{describe(method, path)} got {reply.status}") }
  json.parse(reply.body)
}

pub fn sign_up(url: Url, name: Str) -> web.Client {
  var api = web.Client { site: web.site(url) }
  joined = call(
    api,
    "POST",
    "/join",
    json.object().put("name", name).put("password", "a long password").finish(),
  )
  api.auth = web.bearer_from_secret(copy joined.at("token").text(), url)
  api
}
