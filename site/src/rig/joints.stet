// Finding, listing and naming the places that a part can hang from.
part of rig

// The attachment point of `parent` that's closest to a part's pivot, if it has any.
pub fn Rig.nearest_joint(self, id: PartId, parent: PartId, pose: Size) -> Joint {
  pivot = @frame(id, pose).origin
  joints = @parts[parent].art.anchors.map((anchor, _) => Joint { parent, anchor })
  nearest = joints.min_by(joint => {
    gap = @mount(joint, pose).origin.minus(pivot)
    gap.x * gap.x + gap.y * gap.y
  })

  nearest else Joint { parent }
}

// Such as "Head › crown".
pub fn Rig.joint_name(self, joint: Joint) -> Text {
  art = @parts[joint.parent].art
  "{art.name} › {art.name_of(joint.anchor)}"
}

// Every joint, in the tree's order.
pub fn Rig.joints(self) -> List<Joint> { @descendants(none).flat_map(parent => @joints_of(parent)) }

// Those that a part could hang from.
pub fn Rig.joints_for(self, id: PartId) -> List<Joint> {
  @joints().filter(joint => not @is_in_branch(joint.parent, id))
}

pub fn Rig.joints_of(self, parent: PartId) -> List<Joint> {
  @parts[parent].art.anchors.map((anchor, _) => Joint { parent, anchor }) + [Joint { parent }]
}
