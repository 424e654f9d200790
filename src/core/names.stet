// The texts that callers choose.

// What people read, such as "Main Arena".
pub type Name = Text where not it.is_blank() and it.size <= 200, "must have 1 to 200 bytes"

// The id that organizers give a site, a delegation, a team or a match, such as "nor-women".
pub type Code = Text where is_code(it), "must be 1 to 40 lower-case letters, digits, - or _"

// What the bracket calls a team once it's deleted. That isn't a Code, so no new team can have it,
// and `id` tells it from other deleted teams that had its code.
pub fn deleted_name(team: Code, id: Str) -> Text { "{team}#{id}" }

// The code that a team has, or had until it was deleted.
pub fn shown_code(team: Str) -> Text { team.cut('#').0 }

fn is_code(text: Str) -> Bool {
  1 <= text.size <= 40 and text.bytes.all(byte => byte is 'a'..='z' | '0'..='9' | '-' | '_')
}

expect is_code("nor-women_2") and not is_code("") and not is_code("NOR") and not is_code("a/b")
