// Adds, relabels and removes parts.
import widgets/toasts
import ../geometry { Point }
import ../grid { Grid }
import ../parts { Art, Joint, PartId }
import ../subject { Subject }
import ./bench
import ./document

pub data Label { name: Text, artist: Text }

pub fn artists() -> List<Text> {
  Set.of(document.current.rig.parts.map((_, part) => copy part.art.artist)).keys().sorted()
}

// A small ball, so that a new part can be seen and dragged before it's been drawn.
const first_grid = """
  .........
  .........
  ...443...
  ..45433..
  ..44332..
  ..33322..
  ...222...
  .........
  .........
  """

pub fn add(label: Label, joint: Joint?, only_in_this_costume: Bool) {
  grid = Grid.parse(first_grid) catch _ { panic("the first grid is well formed") }
  var subjects: List<Subject> = [:joint(joint)]
  if only_in_this_costume { subjects.push(bench.showing(:costume)) }

  var added: PartId? = none
  is_made = document.change(subjects, it => {
    artist = it.rig.known_spelling(label.artist)
    id = it.rig.add(Art { name: label.name, artist, grid, pivot: Point(4, 4) }, joint)
    if only_in_this_costume { it.wear_only_in(id, [bench.variant.costume]) }
    added = id
  })

  if is_made { bench.select(added) }
}

// What's none stays as the newest project has it.
pub fn relabel(id: PartId, name: Text?, artist: Text?) {
  var respelled = 0
  is_made = document.change([:part(id)], it => {
    art = copy it.rig.parts[id].art
    respelled = it.rig.relabel(id, name else art.name, artist else art.artist)
  })

  if is_made and respelled > 0 and artist is some(spelling) {
    others = respelled.with_noun("other part", "other parts")
    toasts.show("The artist is now spelled {spelling} on {others} too.")
  }
}

pub fn remove(id: PartId) {
  if not document.catch_up([:part(id)]) { return }
  name = bench.name_of(id)
  below = document.current.rig.descendants(id).size
  bench.select(document.current.rig.parts[id].parent())
  document.change([:part(id)], it => it.remove_branch(id))

  branch = if below == 0 { "" } else { " and {below.with_noun("part", "parts")} under it" }
  toasts.show("Deleted {name}{branch}. You can undo that.")
}
