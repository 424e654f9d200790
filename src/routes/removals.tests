// Norway's manager removes its staff.
import tasks
import server/scenarios { Reply, power_loss, start }
import ../core/samples { fixture }
import ../scenes { Desk, open_cup, sign_up, wait_until, with_server }

// `cup` is an organizer's desk.
data Norway { cup: Desk, manager: Desk, gate: Desk }

// Norway has teams m and w, and s1 and s5 are transferable. It's allowed three staff, or two once m
// is out. Play begins at hour 10.
fn norway(staff: Size) -> Norway {
  draw = [
    fixture("semi", "hall", 10, [:team("m")], [:team("x")]),
    fixture("final", "hall", 100, [:winner_of("semi")], [:team("y")]),
  ]
  cup = open_cup(draw, ["m", "w"], staff, transferable: ["s1", "s5"], allowances: [2, 3])
  Norway {
    cup,
    manager: cup.appoint("nina", `{"manager":"nor"}`),
    gate: cup.appoint("gus", `"gate"`),
  }
}

fn Norway.path(self, name: Str) -> Text { "/delegations/nor/staff/{@cup.ids[name]}" }
fn Norway.remove(self, name: Str) -> Reply { @manager.delete(@path(name)) }
fn Norway.at_gate(self, name: Str) -> Reply { @gate.get("/sites/village/passes/{@cup.ids[name]}") }

fn Norway.waiting(self) -> Int {
  @manager.get("/delegations/nor/transfers").int_at("transfers.size")
}

test "before play, a removal ends the pass and moves up those below, even after a restart"
    with scenarios {
  with_server(() => {
    nor = norway(staff: 5)
    wait_until(1)
    expect nor.remove("s2").status() == 204
    if each(false, true) {
      power_loss()
      start([])
    }

    expect nor.manager.stays(only: "staff") == "s1 active, s3 active, s4 active, s5 inactive"
    expect nor.at_gate("s2").status() == 404 and nor.remove("s2").status() == 404
  })
}

test "removing a reserve during play leaves everyone else's pass as it was" with scenarios {
  with_server(() => {
    nor = norway(staff: 5)
    nor.cup.enter_at(10, "semi", "x", "m")
    wait_until(12)
    expect nor.remove("s4").status() == 204
    expect nor.manager.stays(only: "staff") == "s1 active, s2 active, s3 58, s5 inactive"
  })
}

test "a removal cuts grace short, and a correction doesn't bring the pass back" with scenarios {
  with_server(() => {
    nor = norway(staff: 3)
    nor.cup.enter_at(10, "semi", "x", "m")
    wait_until(12)
    expect nor.at_gate("s3").text_at("status") == "grace"
    expect nor.remove("s3").status() == 204 and nor.at_gate("s3").status() == 404

    nor.cup.enter_at(14, "semi", "m", "x")
    expect nor.manager.get("/delegations/nor/passes").int_at("allowance") == 3
    expect nor.manager.stays(only: "staff") == "s1 active, s2 active"
      and nor.at_gate("s3").status() == 404
  })
}

test "an active pass can be removed during play if nobody is waiting for one" with scenarios {
  with_server(() => {
    nor = norway(staff: 3)
    nor.cup.enter_at(10, "semi", "m", "x")
    wait_until(12)
    expect nor.remove("s1").status() == 204
    expect nor.manager.stays(only: "staff") == "s2 active, s3 active"
  })
}

test "a removal drops the person's waiting transfer" with scenarios {
  with_server(() => {
    nor = norway(staff: 5)
    wait_until(1)
    expect nor.manager.transfer(nor.cup.ids["s1"], nor.cup.ids["s5"]).status() == 201
    expect nor.remove("s5").status() == 204 and nor.waiting() == 0

    wait_until(19)
    expect nor.manager.stays(only: "staff") == "s1 active, s2 active, s3 active, s4 inactive"
  })
}

test "a manager removes only their own staff, and can't add or change anyone" with scenarios {
  with_server(() => {
    nor = norway(staff: 5)
    (dane, stranger) = (nor.cup.appoint("dan", `{"manager":"den"}`), nor.cup.by(sign_up("bob")))
    danish = nor.cup.post("/delegations/den/staff", `{"name":"Dora"}`).text_at("id")
    paths = ["nor/staff", "nor/athletes", "nor/passes", "den/staff"]
    before = paths.map(path => nor.cup.get("/delegations/{path}").body)

    own = nor.manager.below("/delegations/nor")
    for refused in [
      dane.delete(nor.path("s5")),
      nor.gate.delete(nor.path("s5")),
      own.post("/staff", `{"name":"s6"}`),
      own.put("/staff/{nor.cup.ids["s2"]}", `{"name":"s2","transferable":true}`),
      own.delete("/athletes/{nor.cup.ids["m"]}"),
    ] {
      expect refused.status() == 403 and refused.text_at("error") == "not_allowed"
    }

    expect stranger.delete(nor.path("s5")).status() == 404
    expect own.delete("/staff/{danish}").status() == 404 and nor.remove("m").status() == 404
    expect paths.map(path => nor.cup.get("/delegations/{path}").body) == before
  })
}

test "once play has begun, only an organizer's removal gives a reserve a pass" with scenarios {
  with_server(() => {
    nor = norway(staff: 5)
    expect nor.manager.transfer(nor.cup.ids["s1"], nor.cup.ids["s5"]).status() == 201
    is_walkover = each(false, true)
    if is_walkover { nor.cup.enter_at(1, "semi", "m", "x") } else { wait_until(10) }
    for name in ["s1", "s2", "s3"] {
      refused = nor.remove(name)
      expect refused.status() == 409 and refused.text_at("error") == "needs_transfer"
    }

    expect nor.manager.stays(only: "staff")
      == "s1 active, s2 active, s3 active, s4 inactive, s5 inactive"
    expect nor.waiting() == 1

    expect nor.cup.delete(nor.path("s2")).status() == 204
    expect nor.manager.stays(only: "staff") == "s1 active, s3 active, s4 active, s5 inactive"
  })
}

test "a manager's removal hands on neither grace nor a place that a correction restores"
    with scenarios {
  with_server(() => {
    nor = norway(staff: 5)
    nor.cup.enter_at(10, "semi", "x", "m")
    wait_until(each(12, 60))
    expect nor.remove("s3").text_at("error") == "needs_transfer"

    nor.cup.enter_at(70, "semi", "m", "x")
    expect nor.manager.stays(only: "staff")
      == "s1 active, s2 active, s3 active, s4 inactive, s5 inactive"
  })
}

test "a manager's removal gives no active pass to someone who is in grace" with scenarios {
  with_server(() => {
    nor = norway(staff: 3)
    nor.cup.enter_at(10, "semi", "x", "m")
    expect nor.remove("s2").text_at("error") == "needs_transfer"
    expect nor.manager.stays(only: "staff") == "s1 active, s2 active, s3 58"
  })
}

test "someone whose pass has been transferred can be removed, but not its receiver" with scenarios {
  with_server(() => {
    nor = norway(staff: 5)
    wait_until(12)
    expect nor.manager.transfer(nor.cup.ids["s1"], nor.cup.ids["s5"]).status() == 201
    wait_until(19)
    expect nor.remove("s5").status() == 409 and nor.remove("s1").status() == 204
    expect nor.manager.stays(only: "staff") == "s5 active, s2 active, s3 active, s4 inactive"
  })
}

test "a ranking, a transfer or an edit that's sent along with a removal doesn't undo it"
    with scenarios {
  with_server(() => {
    nor = norway(staff: 5)
    order = ["s1", "s3", "s2", "s5", "s4"].map(name => nor.cup.ids[name])
    replies = simulate(() => tasks.map_index(4, i => match i {
      0 => nor.manager.transfer(nor.cup.ids["s1"], nor.cup.ids["s5"])
      1 => nor.remove("s5")
      2 => nor.manager.rank(order)
      else => nor.cup.put(nor.path("s5"), `{"name":"s5","transferable":true}`)
    }))

    is_gone = nor.at_gate("s5").status() == 404
    expect is_gone == not nor.manager.stays(only: "staff").contains("s5")
    if replies[1].end is :status(204) { expect is_gone }
    if is_gone { expect nor.waiting() == 0 }
  })
}
