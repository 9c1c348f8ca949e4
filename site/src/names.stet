// The names that people type, for parts, artists, poses and the rest.
import unicode

pub const max_length = 40

// Puts a name on one line, with single spaces. Gives none if nothing in it can be seen.
pub fn tidy(typed: Str) -> Text? {
  if key_of(typed).is_empty() { none } else { words_of(typed, _ => true) }
}

// A form's field, if it was changed from what it opened with. Only those are saved, since another
// tab may have changed the rest meanwhile.
pub fn if_changed(typed: Str, opened: Str) -> Text? {
  if tidy(typed) == tidy(opened) { none } else { tidy(typed) }
}

// Two names have the same key if they differ only in case, in spacing, in characters that can't be
// seen, or in how their accents were typed.
pub fn key_of(name: Str) -> Text {
  unicode.name_key(words_of(name, character => not unicode.is_default_ignorable(character)))
}

pub fn is_same_name(a: Str, b: Str) -> Bool { key_of(a) == key_of(b) }

// Control characters, and marks that change the direction of text, are never kept.
fn words_of(text: Str, keeps: fn(Char) -> Bool) -> Text {
  var kept = ""
  for character in text.chars {
    if character.is_space() or (keeps(character) and not character.is_unsafe_to_print()) {
      kept.push_char(character)
    }
  }

  unicode.words(kept).join(" ")
}

// The known name that has the same key as this one.
pub fn find(name: Str, known: [Text]) -> Text? {
  wanted = key_of(name)
  known.first_where(other => key_of(other) == wanted)
}

// Where each of the wanted names is among the known ones.
pub fn positions(wanted: [Text], known: [Text]) -> List<Size?> {
  claim result.size == wanted.size
  claim every at, name in wanted {
    result[at] == known.find_where(other => is_same_name(other, name))
  }

  keys = known.map(key_of)
  wanted.map(name => keys.find(key_of(name)))
}

// The same, but each known name is used just once, so that namesakes pair in order.
pub fn pair_up(wanted: [Text], known: [Text]) -> List<Size?> {
  var free: List<Text?> = known.map(name => some(key_of(name))), found = List<Size?>()
  for name in wanted {
    position = free.find(key_of(name))
    if position is some(at) { free[at] = none }
    found.push(position)
  }

  found
}

// Adds a number if the name is taken.
pub fn unused(name: Str, taken: [Text]) -> Text { numbered(name, Set.of(taken.map(key_of))) }

// Numbers each name that repeats an earlier one, and leaves the rest as they are.
pub fn apart(given: [Text]) -> List<Text> {
  var taken = Set.of(given.map(key_of)), seen = Set<Text>(), kept = List<Text>()
  for name in given {
    own: Text = if seen.add(key_of(name)) { name } else { numbered(name, taken) }
    taken.add(key_of(own))
    kept.push(own)
  }

  kept
}

fn numbered(name: Str, taken_keys: Set<Text>) -> Text {
  var candidate: Text = name, number = 1
  while taken_keys.has(key_of(candidate)) {
    number += 1
    candidate = "{name} {number}"
  }

  candidate
}

// Such as "Rest, Wave and Dance".
pub fn listed(names: [Text]) -> Text {
  named = names.map(name => set_apart(name))
  match named {
    [] | [_] => named.join("")
    [.., last] => "{named[..named.size - 1].join(", ")} and {last}"
  }
}

// A name that could be taken for two goes in quotes.
fn set_apart(name: Str) -> Text {
  if name.has(',') or name.contains(" and ") { "“{name}”" } else { name }
}

expect apart(["Rest", "rest", "Rest 2"]) == ["Rest", "rest 3", "Rest 2"]
expect tidy("  Zé   Raimundo ") == "Zé Raimundo" and tidy(" \u{a0}") is none
expect find("TAINA\u{301}", ["Taina", "Tainá"]) == "Tainá"
expect positions(["WAVE", "Samba", "rest"], ["Rest", "Wave"]) == [1, none, 0]
expect pair_up(["Eye", "Ear", "EYE", "Eye"], ["eye", "Nose", "Eye"]) == [0, none, 2, none]
expect unused("point", ["Point", "point 2"]) == "point 3" and unused("grip", []) == "grip"
expect listed(["Rest", "Hop, skip", "Wave"]) == "Rest, “Hop, skip” and Wave"
