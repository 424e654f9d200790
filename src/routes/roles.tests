import tasks
import server/scenarios
import ../scenes { found, sign_up, with_server }

test "a role opens a championship until it's revoked" with scenarios {
  with_server(() => {
    (cup, gus) = (found("olga"), sign_up("gus"))
    expect gus.get(cup.path).status() == 404

    cup.set("/roles/gus", `{"role":"gate"}`)
    expect gus.get("/championships").text_at("championships.0.role") == "gate"
    expect cup.get("/roles").int_at("roles.size") == 2
    expect cup.by(gus).put("/roles/gus", `{"role":"organizer"}`).status() == 403

    own = gus.post("/championships", `{"name":"Own"}`).text_at("id")
    expect cup.delete("/roles/gus").status() == 204
    left = gus.get("/championships")
    expect left.int_at("championships.size") == 1 and left.text_at("championships.0.id") == own
    expect gus.get(cup.path).status() == 404
  })
}

test "when two organizers step down at once, one has to stay" with scenarios {
  with_server(() => {
    olga = found("olga")
    both = [("olga", olga), ("otto", olga.appoint("otto", `"organizer"`))]
    statuses = simulate(only: [], () => {
      tasks.map_index(2, i => both[i].1.delete("/roles/{both[i].0}").status())
    })

    expect statuses.sorted() == [204, 409]
  })
}
