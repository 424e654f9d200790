import ./bracket { Bracket }
import ./match_result { Result }
import ./samples { drawn, fixture, hour, knockout, situation, union, with_bronze }

// A pass's status and doors, each with the hour that it closes.
fn describe(pass: Pass) -> Text {
  var words = "{pass.status.name}"
  for door in pass.doors {
    words.add(" {door.site}")
    if door.until is some(until) { words.add("<{(until - hour(0)) / 1h}") }
  }

  words
}

fn athletes(cup: Bracket, at: Int) -> List<Text> {
  situation(cup, at).passes(union()).athletes.map(describe)
}

fn staff(cup: Bracket, at: Int) -> List<Text> {
  situation(cup, at).passes(union()).staff.map(describe)
}

test "athletes get their own teams' venues, and staff within the allowance get them all" {
  var cup = drawn(knockout())
  cup.record(0, "nor", "den", hour(11))
  everywhere = "active hall annex arena gym village"
  expect athletes(cup, 11)
    == ["active hall arena gym village", "active annex gym village", everywhere]
  expect staff(cup, 11) == [everywhere, everywhere, everywhere, "inactive"]
}

test "access winds down a kind of site at a time" {
  var cup = drawn(knockout())
  cup.record(0, "den", "nor", hour(11))
  expect athletes(cup, 14)[0] == "grace hall<15 gym<35 village<59"
  expect athletes(cup, 15)[0] == "grace gym<35 village<59"
  expect athletes(cup, 58)[0] == "grace village<59"
  expect athletes(cup, 59)[0] == "inactive"
  expect athletes(cup, 14)[2] == "active hall<15 annex gym village"
}

test "staff leave from the bottom of the list, each with the athletes who held their place" {
  var cup = drawn(knockout())
  cup.record(0, "den", "nor", hour(11))
  stays = "active annex gym village"
  expect staff(cup, 20) == [stays, stays, "grace gym<35 village<59", "inactive"]

  cup.record(1, "swe", "fra", hour(21))
  expect staff(cup, 50) == ["grace village<69", "grace village<69", "grace village<59", "inactive"]
  expect staff(cup, 69).all(words => words == "inactive")
}

test "a placement match keeps everyone's access, however long it waits" {
  var cup = drawn(with_bronze())
  cup.record(0, "den", "nor", hour(11))
  expect athletes(cup, 9_999)[0] == "active hall annex gym village"
  expect situation(cup, 9_999).passes(union()).allowance == 3
}

test "a correction that swaps two of a delegation's teams gives no more staff their grace" {
  var cup = drawn([
    fixture("derby", "hall", 10, [:team("nor")], [:team("fra")]),
    fixture("final", "hall", 900, [:winner_of("derby")], [:team("den")]),
  ])
  cup.record(0, "fra", "nor", hour(11))
  expect staff(cup, 100)[2] == "inactive"

  cup.record(0, "nor", "fra", hour(100))
  expect staff(cup, 100)[2..] == ["inactive", "inactive"]
}

// Two semifinals, each with one of the union's teams, and a final.
fn both_semifinals(first: (Str, Str), second: (Str, Str)) -> Bracket {
  var cup = drawn(knockout())
  cup.record(0, first.0, first.1, hour(0))
  cup.record(1, second.0, second.1, hour(0))
  cup
}

test "a second correction leaves the grace that the first began" {
  var cup = both_semifinals(("nor", "den"), ("fra", "swe"))
  cup.record(0, "den", "nor", hour(100))
  cup.record(1, "swe", "fra", hour(110))
  expect staff(cup, 140)[..3] == ["grace village<158", "grace village<158", "grace village<148"]
}

test "two teams count together only if they were in together, or should have been" {
  var cup = both_semifinals(("nor", "den"), ("swe", "fra"))
  cup.record(0, "den", "nor", hour(100))
  cup.record(1, "fra", "swe", hour(110))
  expect staff(cup, 110)[2] == "inactive"
}

test "putting a result back doesn't count its team with one that only the mistake kept in" {
  var cup = both_semifinals(("nor", "den"), ("fra", "swe"))
  cup.record(2, "nor", "fra", hour(20))
  cup.record(0, "den", "nor", hour(25))
  cup.record(1, "swe", "fra", hour(100))
  cup.record(0, "nor", "den", hour(110))
  expect staff(cup, 110)[2] == "inactive"
}

test "a correction that's undone and made again leaves the grace of the ones between" {
  var cup = drawn(knockout())
  cup.record(0, "den", "nor", hour(0))
  cup.record(0, "nor", "den", hour(100))
  cup.record(1, "fra", "swe", hour(102))
  cup.record(1, "swe", "fra", hour(105))
  cup.record(0, "den", "nor", hour(110))
  cup.record(0, "nor", "den", hour(120))
  expect staff(cup, 140)[2] == "grace village<153"
}

test "a correction that an earlier release saved keeps its deadlines" {
  cup = drawn(knockout())
  var matches = copy cup.matches
  matches[0].result = Result { winner: "den", loser: "nor", at: hour(100) }
  saved = Situation { ..situation(cup, 140), progress: Progress(matches, Map(), cup.groups) }
  expect describe(saved.passes(union()).staff[2]) == "grace village<148"
}
