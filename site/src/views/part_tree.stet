// The tree of parts, in which they're selected and dragged to new parents.
import icons { Icon }
import extra/tree_view
import extra/tree_view/movable { Movable }
import extra/viewers/trees
import ../parts { PartId }
import ../rig { Rig }
import ../state/bench
import ../state/document
import ../state/nesting
import ./part_dialogs { NewPartDialog }
import ./sprite { Thumbnail }

pub view PartTree() {
  var is_adding = false
  live outline = trees.from_items(items_under(document.settled.rig, none))
  live selected_row: Text? = bench.selected.map(id => "{id}")
  live tree = tree_view.tree(
    @outline,
    selected: @selected_row,
    selects_branches: true,
    on.select: bench.select(value.to_int()),
  )

  <section class="parts" aria-label="Part tree">
    <header>
      <h2>"Parts"</h2>
      <button class="primary small" on.click={@is_adding = true}>
        <Icon name={icons.plus}/>"New part"
      </button>
    </header>
    if @is_adding { <NewPartDialog on.close={@is_adding = false}/> }
    <Movable tree={@tree} label="Parts" class="rows" into_leaves on.move={drop(value)}>
      view text(row) {
        if row.id.to_int() is some(id) and document.current.rig.parts.has(id) { <PartRow id={id}/> }
      }
    </Movable>
    <p class="muted">"Drag a row onto another to give it a new parent. Its pixels stay put."</p>
  </section>
}

pub fn items_under(tree: Rig, parent: PartId?) -> List<trees.Item> {
  tree.children(parent).map(id => trees.Item {
    id: "{id}",
    label: tree.parts[id].art.name,
    children: items_under(tree, id),
    starts_open: true,
  })
}

fn drop(move: movable.Move) {
  id = move.id.to_int() else return
  nesting.drop(id, move.parent?.to_int(), move.before?.to_int())
}

view PartRow(id: PartId) {
  live is_worn = document.settled.is_worn(id, bench.variant.costume)
  live part = document.settled.rig.parts[id]

  <span class="part" class.left-off={not @is_worn}>
    <Thumbnail project={document.settled} id={id} costume={bench.variant.costume}/>
    <span class="name">{@part.art.name}</span>
    if @part.stance_in(bench.variant.pose).is_behind {
      <Icon name={icons.send_to_back} class="muted" role="img" aria-label="behind its parent"/>
    }
    if bench.hidden.has(id) { <small class="fault">"hidden"</small> }
    if not @is_worn { <small>"off"</small> }
  </span>
}
