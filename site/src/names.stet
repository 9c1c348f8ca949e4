// The names that people type, for parts, artists, poses and the rest.
import unicode

pub const max_length = 40

// Gives none for a name that's blank.
pub fn tidy(typed: Str) -> Text? {
  name = unicode.trim(typed).words().list().join(" ")
  if name.is_empty() { none } else { name }
}

// The known name that differs from this one at most in case, or in how its accents were typed.
pub fn find(name: Str, known: [Text]) -> Text? {
  known.first_where(other => unicode.name_key(other) == unicode.name_key(name))
}

// Adds a number if the name is taken.
pub fn unused(name: Str, taken: [Text]) -> Text {
  var candidate: Text = name, number = 1
  while find(candidate, taken) is not none {
    number += 1
    candidate = "{name} {number}"
  }

  candidate
}

expect tidy("  Zé   Raimundo ") == "Zé Raimundo" and tidy(" \u{a0}") is none
expect find("TAINA\u{301}", ["Taina", "Tainá"]) == "Tainá"
expect unused("point", ["Point", "point 2"]) == "point 3" and unused("grip", []) == "grip"
