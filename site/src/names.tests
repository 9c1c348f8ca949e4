// Spells a few names in many ways, and has them typed or sent in a file.
import ./axis { Axis }
import ./fields { Field }
import ./fixtures { body, drawn, dressed, figure, grays }
import ./geometry { Point }
import ./parts { Anchor }
import ./picture { compose }
import ./project { Project, Variant }
import ./project_file
import ./ramp { Ramp }
import ./rig { Rig }

// Each row is one name. An accent makes it another.
const first_names = [["Zé", "zé", "ZE\u{301}"], ["Ze", "ze", "ZE"], ["Ana", "aNA", "A\u{ad}na"]]
const gaps = [" ", "  ", "\u{a0}", "\t", "\n", "\u{2028}", "\u{85}", " \u{200b} "]
const margins = ["", " ", "\u{feff}", "\u{202e}", "\u{2060}", "\u{7f}", "\u{200b}", "\u{0}"]

type OfThree = Int where 0 <= it < 3
type OfEight = Int where 0 <= it < 8

data Spelling { person: OfThree, letters: OfThree, gap: OfEight, before: OfEight, after: OfEight }

fn Spelling.text(self) -> Text {
  "{margins[@before]}{first_names[@person][@letters]}{gaps[@gap]}Luz{margins[@after]}"
}

fn opened(sent: Project) -> Project {
  project_file.read(project_file.write(sent)) else panic("the file should open")
}

// Such a character could start a line of the credits, or turn the rest of one around.
fn is_plain(name: Str) -> Bool {
  for character in name.chars {
    if character.is_unsafe_to_print() { return false }
  }

  not name.is_blank()
}

test "two typed names match just when they're one person's" (a: Spelling, b: Spelling) {
  (some(first), some(second)) = (tidy(a.text()), tidy(b.text())) else panic("neither is blank")
  expect (find(first, [second]) is not none) == (a.person == b.person)
  expect is_plain(first) and tidy(first) == first
}

test "a name that can't be seen is blank" (before: OfEight, gap: OfEight, after: OfEight) {
  expect tidy("{margins[before]}{gaps[gap]}{margins[after]}") is none
}

test "a file's parts have the same artist just when one person drew them" (all: List<Spelling>) {
  var rig = Rig("Rest")
  for spelling in all {
    _ = rig.add(drawn(spelling.text(), spelling.text(), "1"), none)
  }

  project = opened(dressed(rig))
  arts = project.rig.parts.map((_, part) => copy part.art)
  for i, a in all {
    expect is_plain(arts[i].name) and is_plain(arts[i].artist)
    expect find(a.text(), [arts[i].artist]) is not none
    for j, b in all {
      expect (arts[i].artist == arts[j].artist) == (a.person == b.person)
    }
  }

  expect opened(project) == project
}

// The model knows who each part is by, and keeps one spelling for each person.
test "relabeling respells just the part's own artist, and changes no pixel" (
  first: (Spelling, Spelling, Spelling, Spelling),
  saves: List<(OfEight, Spelling)>,
) {
  var rig = Rig("Rest"), people = List<OfThree>(), spellings = Map<OfThree, Text>()
  for at, spelling in [first.0, first.1, first.2, first.3] {
    typed = tidy(spelling.text()) else panic("it isn't blank")
    _ = rig.add(drawn("Part", rig.known_spelling(typed), "{".".repeat(at)}1"), none)
    _ = spellings.get_or_insert(spelling.person, typed)
    people.push(spelling.person)
  }

  variant = Variant { pose: 0, costume: 0 }
  picture = compose(dressed(rig), variant)
  for (choice, spelling) in saves {
    (at, person) = (choice % 4, spelling.person)
    typed = tidy(spelling.text()) else panic("it isn't blank")
    is_respelled = people[at] == person and spellings[person] != typed
    if is_respelled or not people.has(person) { spellings[person] = typed }
    people[at] = person

    changed = rig.relabel(at + 1, "Renamed", typed)
    expect rig.parts.map((_, part) => copy part.art.artist) == people.map(it => copy spellings[it])
    expect changed == if is_respelled { people.count(it => it == person) - 1 } else { 0 }
    expect compose(dressed(rig), variant) == picture

    // Each part shows one pixel.
    expect Map.of(picture.credits(rig), credit => (copy credit.artist, credit.pixels))
      == Map.of(people, one => (copy spellings[one], Int(people.count(it => it == one))))
  }
}

const labels = ["Rest", "REST", " Rest\u{200b}", "Rest 2", "Pivot", "pivot 2", "", "Unnamed"]

type Labels = List<OfEight> where it.size <= 10

// Adds a pose, a costume, a ramp and a point for each label, as only a file could.
fn with_rows(chosen: [OfEight]) -> Project {
  var project = dressed(figure())
  for name in chosen.map(it => labels[it]) {
    project.rig.add_pose(name, 0)
    project.add_costume(name, 0)
    _ = project.add_ramp(Ramp(name, project.ramps[grays].shades))
    project.rig.change_art(body, art => _ = art.add_anchor(Anchor { name, at: Point {} }))
  }

  project
}

// Each list that a person picks from by name.
fn lists_in(project: Project) -> List<List<Text>> {
  art = project.rig.parts[body].art
  [
    Axis.pose.names_in(project),
    Axis.costume.names_in(project),
    project.ramps.map((_, ramp) => copy ramp.name),
    art.points().reversed().map(point => art.name_of(point)),
  ]
}

fn expect_apart(project: Project) {
  for list in lists_in(project) {
    expect list.all(name => tidy(name) == name)
    expect Set.of(list.map(name => unicode.lower(name))).size == list.size
  }
}

test "a file's rows all get names of their own, and keep those they had" (chosen: Labels) {
  sent = with_rows(chosen)
  project = opened(sent)
  expect_apart(project)
  for at, before in lists_in(sent) {
    after = lists_in(project)[at]
    expect after.size == before.size
    for name in before.filter_map(it => tidy(it)) { expect find(name, after) is not none }
  }

  expect opened(project) == project
}

test "no typing gives two rows one name" (chosen: Labels) {
  var project = dressed(figure())
  for name in chosen.filter_map(it => tidy(labels[it])) {
    for axis in Axis.all {
      axis.add(edit project, name, 0)
      axis.rename(edit project, 0, name)
    }

    for field in [Field.point_name(body, 1), :ramp_name(1), :ramp_name(2)] {
      field.enter(edit project, name)
    }

    expect_apart(project)
  }
}
