// Starts and calls the built server, for the scripts beside this file.
import exec
import json
import settings
import web

// Starts the server, and waits until it says that it's ready.
pub fn start(env: List<exec.Variable> = []) -> exec.Child {
  program = settings.program("PROGRAM") else panic("PROGRAM isn't set")
  options = exec.Start { output: :pipe, env, overrides: exec.any_environment() }
  :started(server) = exec.start(program, options) else panic("the server didn't start")
  if Exec.stream(server, :output)?.next() is none { panic("the server didn't start") }
  server
}

// Fails unless the reply is a 2xx. Slow calls are printed.
pub fn call(api: web.Client, method: Str, path: Url, body: Str = "") -> json.Doc {
  began = Clock.monotonic()
  reply = api.request(path, web.Request { method, body: :bytes("application/json", body) })
  took = Clock.monotonic() - began
  if took > 100ms {
    Console.print("{method} {Str(path).first_bytes(100)} took {took}")
  }

  json.parse(reply.body)
}

pub fn sign_up(url: Url, name: Str) -> web.Client {
  var api = web.Client { site: web.site(url) }
  joined = call(
    api,
    "POST",
    "/join",
    json.object().put("name", name).put("password", "a long password").finish(),
  )
  api.auth = web.bearer_from_secret(copy joined.at("token").text(), url)
  api
}
