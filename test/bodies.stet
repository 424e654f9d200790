// The JSON of draws and results, for the scripts beside this file. It's spelled out here, and not
// taken from the server's types, so that the scripts notice if the API changes.
import json

pub fn team(code: Str) -> Text { json.object().put("team", code).finish() }

pub fn winner_of(code: Str) -> Text { json.object().put("winner_of", code).finish() }

pub fn place(group: Str, rank: Int) -> Text {
  json.object().object("place", json.object().put("group", group).put("rank", rank)).finish()
}

// A match that has started. Each side lists sources that come from the functions above.
pub fn fixture(code: Str, venue: Str, home: [Text], away: [Text], group: Str? = none) -> Text {
  in_group = if group is some(name) { "\"group\":\"{name}\"," } else { "" }
  """
    \{"code":"{code}",{in_group}"venue":"{venue}","starts":"2020-01-01T00:00:00Z",
    "home":[{home.join(",")}],"away":[{away.join(",")}]}
    """
}

pub fn draw(fixtures: [Text]) -> Text { "\{\"matches\":[{fixtures.join(",")}]}" }

pub fn win(winner: Str, loser: Str) -> Text {
  json.object().put("winner", winner).put("loser", loser).finish()
}
