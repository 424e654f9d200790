// Restarts the built server with FOUNDERS set but empty, which has to name nobody.
import exec
import settings
import web
import ./driver { call, sign_up, start }

fn main() {
  url = settings.url("URL") else panic("URL isn't set")
  var server = start()
  (eve, olga) = (sign_up(url, "eve"), sign_up(url, "olga"))
  cup: Text = call(eve, "POST", "/championships", `{"name":"Cup"}`).at("id").text()
  _ = exec.stop(server, :term, 10s)

  server = start([exec.Variable { name: "FOUNDERS", value: "" }])
  _ = call(eve, "PUT", "/championships/{cup}/sites/hall", `{"name":"Hall","kind":"venue"}`)
  expect_refusal(eve)
  expect_refusal(olga)
  _ = exec.stop(server, :term, 10s)
}

fn expect_refusal(api: web.Client) {
  request = web.Request { method: "POST", body: :bytes("application/json", `{"name":"Cup"}`) }
  sent = api.send("/championships", request)
  if not (sent is :response(reply) and reply.status == 403) { panic("founding wasn't refused") }
}
