// Changes the shape of the tree.
import widgets/toasts
import ../parts { Joint, PartId }
import ./bench
import ./document

// For a row that's dropped in the tree. It takes its new parent's nearest attachment point.
pub fn drop(id: PartId, parent: PartId?, before: PartId?) {
  tree = copy document.current.rig
  joint = if parent == tree.parts[id].parent() {
    tree.parts[id].joint
  } else {
    parent.map(it => tree.nearest_joint(id, it, bench.variant.pose))
  }

  rehang(id, joint, before)
}

fn rehang(id: PartId, joint: Joint?, before: PartId?) {
  is_new_joint = joint != document.current.rig.parts[id].joint
  document.change(it => {
    it.rig.rehang(id, joint)
    it.rig.place_before(id, before)
  }) catch _ {
    return toasts.show("A part can't hang from its own branch.", kind: :error)
  }

  bench.select(id)
  if is_new_joint { announce(id, joint) }
}

fn announce(id: PartId, joint: Joint?) {
  place =
    joint.map(it => "hangs from {document.current.rig.joint_name(it)}") else "stands by itself"
  toasts.show("{bench.name_of(id)} now {place}. It kept its place in every pose.")
}
