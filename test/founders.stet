// Restarts the built server with FOUNDERS set but empty, which has to name nobody.
import exec
import settings
import ./driver { call, expect_status, sign_up, start }

fn main() {
  url = settings.url("URL") else panic("URL isn't set")
  var server = start()
  (eve, olga) = (sign_up(url, "eve"), sign_up(url, "olga"))
  cup: Text = call(eve, "POST", "/championships", `{"name":"Cup"}`).at("id").text()
  _ = exec.stop(server, :term, 10s)

  server = start([exec.Variable { name: "FOUNDERS", value: "" }])
  _ = call(eve, "PUT", "/championships/{cup}/sites/hall", `{"name":"Hall","kind":"venue"}`)
  for api in [eve, olga] {
    expect_status(403, api, "POST", "/championships", `{"name":"Cup"}`)
  }

  _ = exec.stop(server, :term, 10s)
}
