import ./bracket { Bracket }
import ./samples { drawn, fixture, hour, knockout, situation, union, with_bronze }

// A pass's status and doors, each with the hour that it closes.
fn describe(pass: Pass) -> Text {
  var words = "{pass.status.name}"
  for door in pass.doors {
    words.add(" {door.site}")
    if door.until is some(until) { words.add("<{(until - hour(0)) / 1h}") }
  }

  words
}

fn athletes(cup: Bracket, at: Int) -> List<Text> {
  situation(cup, at).passes(union()).athletes.map(describe)
}

fn staff(cup: Bracket, at: Int) -> List<Text> {
  situation(cup, at).passes(union()).staff.map(describe)
}

test "athletes get their own teams' venues, and staff within the allowance get them all" {
  var cup = drawn(knockout())
  cup.record(0, "nor", "den", hour(11))
  everywhere = "active hall annex arena gym village"
  expect athletes(cup, 11)
    == ["active hall arena gym village", "active annex gym village", everywhere]
  expect staff(cup, 11) == [everywhere, everywhere, everywhere, "inactive"]
}

test "access winds down a kind of site at a time" {
  var cup = drawn(knockout())
  cup.record(0, "den", "nor", hour(11))
  expect athletes(cup, 14)[0] == "grace hall<15 gym<35 village<59"
  expect athletes(cup, 15)[0] == "grace gym<35 village<59"
  expect athletes(cup, 58)[0] == "grace village<59"
  expect athletes(cup, 59)[0] == "inactive"
  expect athletes(cup, 14)[2] == "active hall<15 annex gym village"
}

test "staff leave from the bottom of the list, each with the athletes who held their place" {
  var cup = drawn(knockout())
  cup.record(0, "den", "nor", hour(11))
  stays = "active annex gym village"
  expect staff(cup, 20) == [stays, stays, "grace gym<35 village<59", "inactive"]

  cup.record(1, "swe", "fra", hour(21))
  expect staff(cup, 50) == ["grace village<69", "grace village<69", "grace village<59", "inactive"]
  expect staff(cup, 69).all(words => words == "inactive")
}

test "a placement match keeps everyone's access, however long it waits" {
  var cup = drawn(with_bronze())
  cup.record(0, "den", "nor", hour(11))
  expect athletes(cup, 9_999)[0] == "active hall annex gym village"
  expect situation(cup, 9_999).passes(union()).allowance == 3
}

test "a correction that swaps two of a delegation's teams gives no more staff their grace" {
  var cup = drawn([
    fixture("derby", "hall", 10, [:team("nor")], [:team("fra")]),
    fixture("final", "hall", 900, [:winner_of("derby")], [:team("den")]),
  ])
  cup.record(0, "fra", "nor", hour(11))
  expect staff(cup, 100)[2] == "inactive"

  cup.record(0, "nor", "fra", hour(100))
  expect staff(cup, 100)[2..] == ["inactive", "inactive"]
}
