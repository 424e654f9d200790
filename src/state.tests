// These tests break each rule in `State.rules` on purpose, which the routes never do.
import settings
import ./founders { Founders }

// Returns whether the rules let `user_id` make this edit to a State in which Olga organizes "cup"
// and Nina manages "nor".
fn is_allowed(user_id: Str, make_edit: fn(edit State), names: List<Text>? = none) -> Bool {
  var before = State {}
  found(edit before, "cup", "olga")
  before.roles.put(("cup", "nina"), :manager("nor"))
  var after = copy before, tx = saved_state.fake_tx(user_id, Moment.epoch())
  make_edit(edit after)
  with settings.Given = settings.give(Founders { names }) {
    saved_state.run_rules(before, after, edit tx)
  }

  tx.broken_rule is none
}

fn found(edit state: State, id: Str, founder: Str) {
  state.championships.put(id, Private(id, Championship {
    founder,
    settings: Settings { name: "Cup" },
  }))

  state.roles.put((id, founder), :organizer)
}

fn add_site(edit state: State, code: Str) {
  state.sites.put(("cup", code), Private("cup", Site { name: "Arena", kind: :venue }))
}

test "only the founders found a championship, but any organizer changes theirs" {
  names: List<Text> = each([], ["petra"])
  expect not is_allowed(each("olga", "bo"), state => found(edit state, "new", "olga"), names)
  expect is_allowed("olga", state => state.remove_championship("cup"), names)
}

test "a member founds at most 50 championships" {
  expect is_allowed("olga", state => for i in 1..50 { found(edit state, "{i}", "olga") })
  expect not is_allowed("olga", state => for i in 1..51 { found(edit state, "{i}", "olga") })
}

test "only its organizers change a championship" {
  expect is_allowed("olga", state => state.remove_championship("cup"))
  expect not is_allowed("nina", state => state.save_bracket("cup", Bracket()))
  expect not is_allowed("bo", state => add_site(edit state, "arena"))
  expect not is_allowed("bo", state => state.championships.remove("cup"))
  expect not is_allowed("bo", state => state.roles.put(("cup", "bo"), :organizer))
}

test "a championship has at most 5,000 roles" {
  expect is_allowed("olga", state => for i in 2..5_000 { state.roles.put(("cup", "{i}"), :gate) })
  expect not is_allowed(
    "olga",
    state => for i in 2..5_001 { state.roles.put(("cup", "{i}"), :gate) },
  )
}

test "a championship has at most 100 sites" {
  expect is_allowed("olga", state => for i in 0..100 { add_site(edit state, "{i}") })
  expect not is_allowed("olga", state => for i in 0..101 { add_site(edit state, "{i}") })
}

fn add_delegation(edit state: State, code: Str) {
  state.save_delegation("cup", code, Delegation { name: "Nation" })
}

test "only organizers and its own managers change a delegation" {
  expect is_allowed(each("olga", "nina"), state => add_delegation(edit state, "nor"))
  expect not is_allowed(each("bo", "nina"), state => add_delegation(edit state, "den"))
}

test "a championship has at most 300 delegations" {
  expect is_allowed("olga", state => for i in 0..300 { add_delegation(edit state, "{i}") })
  expect not is_allowed("olga", state => for i in 0..301 { add_delegation(edit state, "{i}") })
}
