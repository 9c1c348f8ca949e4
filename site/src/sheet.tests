import ./fixtures { drawn, dressed, tip_of }
import ./parts { Joint }
import ./rig { Rig }

// Each artist has one pixel, and none covers another.
fn drawn_by(artists: [Text], pose: Str = "Rest") -> Project {
  var rig = Rig(pose), joint: Joint? = none
  for artist in artists {
    joint = tip_of(rig.add(drawn("Dot", artist, "1", tip: Point(1, 0)), joint))
  }

  dressed(rig)
}

fn first_line(project: Project) -> Text {
  Cell(project, Variant { pose: 0, costume: 0 }).credit_line()
}

test "an artist with a comma in their name isn't taken for two" {
  expect first_line(drawn_by(["Silva", "Ana"])) == "Plain, Rest: Ana, Silva"
  expect first_line(drawn_by(["Ana, Silva"])) == `Plain, Rest: "Ana, Silva"`
}

test "an artist who's called Nobody isn't taken for nobody" {
  expect first_line(drawn_by([])) == "Plain, Rest: Nobody"
  expect first_line(drawn_by(["Nobody"])) == `Plain, Rest: "Nobody"`
}

test "no name from a file can add a line to the credits" {
  forged = "Ana\nParty, Rest: Eva"
  expect Sheet(drawn_by([forged], pose: forged)).credits_text(forged).lines() == [
    "Ana Party, Rest: Eva",
    "",
    `Plain, "Ana\nParty, Rest: Eva": "Ana\nParty, Rest: Eva"`,
    `Party, "Ana\nParty, Rest: Eva": "Ana\nParty, Rest: Eva"`,
  ]
}

// Reads one name, and gives the text after it.
fn read_name(text: Str) -> (Text, Text) {
  if not text.starts_with("\"") {
    end = text.bytes.find_where(byte => byte is ',' | ':') else text.size
    return (text[..end], text[end..])
  }

  var end = 1
  while text[end] != '"' {
    end += if text[end] == '\\' { 2 } else { 1 }
  }

  (json.try_decode<Text>(text[..end + 1]) else panic("a bad quote"), text[end + 1..])
}

// The costume, the pose, and then each artist.
fn read_line(line: Str) -> List<Text> {
  var found = List<Text>(), rest: Text = line
  while not rest.is_empty() and rest != ": Nobody" {
    if not found.is_empty() {
      rest = rest.strip_prefix(if found.size == 2 { ": " } else { ", " }) else panic("a bad list")
    }

    (name, after) = read_name(rest)
    found.push(name)
    rest = after
  }

  found
}

const scraps = ["Zé", "Nobody", ", ", ",", ": ", "\"", "\\", "\n", "\r", " "]

type Scrap = Int where 0 <= it < 10
type Spelling = List<Scrap> where 1 <= it.size <= 3

fn spelled(spelling: Spelling) -> Text { spelling.map(scrap => scraps[scrap]).join("") }

test "the credits read back as just the names that went in" (
  title: Spelling,
  pose: Spelling,
  costume: Spelling,
  spellings: List<Spelling>,
) {
  artists = Set.of(spellings.map(spelled)).keys().sorted()
  var project = drawn_by(artists, pose: spelled(pose))
  project.rename_costume(0, spelled(costume))
  lines = Sheet(project).credits_text(spelled(title)).lines()
  expect lines.size == 4
  expect read_line(lines[2]) == [spelled(costume), spelled(pose)] + artists
}
