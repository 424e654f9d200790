import server/scenarios
import ../scenes { found, with_server }

test "a site can be renamed or removed, but keeps its kind" with scenarios {
  with_server(() => {
    cup = found("olga")
    cup.set("/sites/arena", `{"name":"Arena","kind":"venue"}`)
    cup.set("/sites/arena", `{"name":"Main Arena","kind":"venue"}`)
    expect cup.put("/sites/arena", `{"name":"Arena","kind":"housing"}`).status() == 409
    expect cup.get("/sites").json_at("sites")
      == `[{"code":"arena","name":"Main Arena","kind":"venue"}]`

    expect cup.delete("/sites/arena").status() == 204
    expect cup.delete("/sites/arena").status() == 404
  })
}
