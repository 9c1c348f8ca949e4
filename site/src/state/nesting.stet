// Changes the shape of the tree.
import widgets/toasts
import ../parts { AnchorId, Joint, PartId }
import ../redressing
import ../subject { Subject }
import ./bench
import ./document
import ./stored

// For a row that's dropped in the tree. It takes its new parent's nearest attachment point.
pub fn drop(id: PartId, parent: PartId?, before: PartId?) {
  rows = [id, parent, before].filter_map(row => row.map(it => Subject.part(it)))
  if not document.catch_up(rows) { return }
  tree = copy document.current.rig
  joint = if parent == tree.parts[id].parent() {
    tree.parts[id].joint
  } else {
    parent.map(it => tree.nearest_joint(id, it, bench.variant.pose))
  }

  hang_and_announce(id, joint, before: before)
}

// For a joint that's picked in Attach. Unless its position is held, the part jumps there. If its
// parent is the same, it keeps its place among its siblings.
pub fn pick_joint(id: PartId, joint: Joint?, holds_position: Bool) {
  if not document.catch_up([:part(id), :joint(joint)]) { return }
  siblings = document.current.rig.children(joint?.parent)
  next = if siblings.find(id) is some(at) { copy siblings.get(at + 1) } else { none }
  hang_and_announce(id, joint, before: next, holds_position: holds_position)
}

fn hang_and_announce(
  id: PartId,
  joint: Joint?,
  before: PartId? = none,
  holds_position: Bool = true,
) {
  is_new_joint = joint != document.current.rig.parts[id].joint
  var changes = List<Text>()
  is_made = document.change([:part(id), :joint(joint)], it => {
    was = copy it
    it.rig.hang(id, joint, before, holds_position)
    changes = redressing.describe(was, it, id)
  }) catch _ {
    return toasts.show("A part can't hang from its own branch.", kind: :error)
  }

  if not is_made { return }
  bench.select(id)
  if not changes.is_empty() {
    show_until_next_change("{describe_move(id, joint, holds_position)} {changes.join(" ")}")
  } else if is_new_joint and holds_position {
    toasts.show(describe_move(id, joint, holds_position))
  }
}

fn describe_move(id: PartId, joint: Joint?, holds_position: Bool) -> Text {
  place =
    joint.map(it => "hangs from {document.current.rig.joint_name(it)}") else "stands by itself"
  kept = if holds_position { " It kept its place in every pose." } else { "" }
  "{bench.name_of(id)} now {place}.{kept}"
}

// Only a toast that has a button can be taken away again, which stopping its wait does.
action show_until_next_change(message: Text) {
  restart if running

  revision = stored.revision
  await race(
    () => _ = await toasts.show_with_button(message, "Got it", duration: 0s),
    () => await until stored.revision != revision,
  )
}

pub fn remove_anchor(id: PartId, anchor: AnchorId) {
  document.change(
    [:joint(Joint { parent: id, anchor })],
    it => it.rig.change_art(id, art => art.anchors.retain((other, _) => other != anchor)),
  ) catch _ {
    hanging = document.current.rig.hanging_at(Joint { parent: id, anchor })
      .map(child => bench.name_of(child))
    toasts.show("That point holds {hanging.join(", ")}, so it can't be removed yet.")
  }
}
