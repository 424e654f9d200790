import tasks
import server/scenarios { kill, move_clock, start }
import ../scenes { Squad, enter_teams, open_small_cup, with_server }

test "a pass changes hands at the local changeover, even if the server is down then"
    with scenarios {
  with_server(() => {
    cup = enter_teams("olga")
    Squad { coach, physio, cook, .. } = cup.open_tournament()
    nina = cup.appoint("nina", `{"manager":"nor"}`)
    expect cup.patch("", `{"time_zone":"Mars/Olympus"}`).status() == 400
    expect cup.patch("", `{"time_zone":"Europe/Oslo"}`).status() == 200
    expect nina.transfer(coach, cook).text_at("error") == "not_transferable"
    expect cup.appoint("dan", `{"manager":"den"}`).transfer(physio, cook).status() == 403

    booked = nina.transfer(physio, cook)
    expect booked.text_at("due") == "2027-03-02T03:00:00.000Z"
    move_clock(17h)
    expect cup.admits(physio, "hall") and not cup.admits(cook, "hall")

    kill()
    move_clock(1h)
    start([])
    expect cup.admits(cook, "hall") and not cup.admits(physio, "hall")
    expect nina.get("/delegations/nor/transfers").int_at("transfers.size") == 0
    expect nina.delete("/delegations/nor/transfers/{booked.text_at("id")}").status() == 404
  })
}

test "of two requests for one pass only one is booked, and it can be canceled" with scenarios {
  with_server(() => {
    cup = enter_teams("olga")
    Squad { physio, cook, .. } = cup.open_tournament()
    statuses =
      simulate(only: [], () => tasks.map_index(2, _ => cup.transfer(physio, cook).status()))
    expect statuses.sorted() == [201, 409]

    id = cup.get("/delegations/nor/transfers").text_at("transfers.0.id")
    expect cup.delete("/delegations/nor/transfers/{id}").status() == 204
    move_clock(24h)
    expect cup.admits(physio, "hall") and not cup.admits(cook, "hall")
  })
}

test "another delegation's transfer changes nothing that a manager is told" with scenarios {
  with_server(() => {
    cup = enter_teams("olga")
    Squad { physio, cook, .. } = cup.open_tournament()
    dane = cup.appoint("dan", `{"manager":"den"}`)
    paths = ["nor", "den"].map(code => "/delegations/{code}/transfers")
    before = paths.map(path => (dane.get(path).body, dane.delete("{path}/none").body))

    id = cup.transfer(physio, cook).text_at("id")
    expect paths.map(path => (dane.get(path).body, dane.delete("{path}/{id}").body)) == before
  })
}

test "a transfer goes by the current changeover hour, allowance and transferable passes"
    with scenarios {
  with_server(() => {
    cup = enter_teams("olga")
    Squad { coach, physio, cook, .. } = cup.open_tournament()
    expect cup.patch("", `{"changeover_hour":23}`).status() == 200
    cup.set("/delegations/nor/staff/{physio}", `{"name":"Physio","transferable":false}`)
    cup.set("/delegations/nor/staff/{coach}", `{"name":"Coach","transferable":true}`)
    expect cup.transfer(physio, cook).text_at("error") == "not_transferable"
    expect cup.transfer(coach, cook).text_at("due") == "2027-03-01T23:00:00.000Z"

    move_clock(14h)
    expect cup.get("/delegations/nor/staff").text_at("staff.0.id") == cook
    _ = cup.enter("semi1", "den", "nor")
    expect cup.transfer(cook, coach).text_at("error") == "not_active"
  })
}

test "a waiting transfer keeps its time when the changeover moves" with scenarios {
  with_server(() => {
    cup = open_small_cup()
    (s1, s2) = (cup.ids["s1"], cup.ids["s2"])
    booked = cup.transfer(s1, s2)
    expect booked.text_at("due") == "2027-03-02T04:00:00.000Z"

    expect cup.patch("", `{"changeover_hour":23,"time_zone":"Asia/Tokyo"}`).status() == 200
    expect cup.get("/delegations/nor/transfers").json_at("transfers") == "[{booked.body}]"

    expect cup.delete("/delegations/nor/transfers/{booked.text_at("id")}").status() == 204
    expect cup.transfer(s1, s2).text_at("due") == "2027-03-01T14:00:00.000Z"
  })
}
