// Adds, relabels and removes parts.
import widgets/toasts
import ../geometry { Point }
import ../grid { Grid }
import ../names
import ../parts { Art, Joint, PartId }
import ./bench
import ./document

pub data Label { name: Text, artist: Text }

// The artists of every part but one.
pub fn artists(except: PartId? = none) -> List<Text> {
  others = document.current.rig.parts.filter((id, _) => id != except)
  Map.of(others.values(), part => (copy part.art.artist, true)).keys().sorted()
}

// An artist keeps the spelling that their other parts have, so nobody is credited under two.
fn known_spelling(artist: Str, except: PartId? = none) -> Text {
  names.find(artist, artists(except: except)) else artist
}

// A small ball, so that a new part can be seen and dragged before it's been drawn.
const first_grid = """
  .........
  .........
  ...443...
  ..45433..
  ..44332..
  ..33322..
  ...222...
  .........
  .........
  """

pub fn add(label: Label, joint: Joint?, only_in_this_costume: Bool) {
  grid = Grid.parse(first_grid) catch _ { panic("the first grid is well formed") }
  art = Art { name: label.name, artist: known_spelling(label.artist), grid, pivot: Point(4, 4) }
  var added: PartId? = none
  is_made = document.change(it => {
    id = it.rig.add(art, joint)
    if only_in_this_costume { it.wear_only_in(id, [bench.variant.costume]) }
    added = id
  })

  if is_made { bench.select(added) }
}

pub fn relabel(id: PartId, label: Label) {
  artist = known_spelling(label.artist, except: id)
  document.change(it => it.rig.change_art(id, art => art = Art { ..art, name: label.name, artist }))
}

pub fn remove(id: PartId) {
  name = bench.name_of(id)
  below = document.current.rig.descendants(id).size
  bench.select(document.current.rig.parts[id].parent())
  document.change(it => it.remove_branch(id))

  branch = if below == 0 { "" } else { " and {below.with_noun("part", "parts")} under it" }
  toasts.show("Deleted {name}{branch}. You can undo that.")
}
