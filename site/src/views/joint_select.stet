import ../parts { Joint }
import ../state/document

// Picks one of these joints, or none.
pub view JointSelect(joints: [Joint], chosen: Joint?, on.pick: Joint?) {
  <select
    value={code_of(chosen)}
    on.change={on.pick(copy joints.first_where(joint => code_of(joint) == value))}
  >
    for joint in joints key code_of(joint) {
      <option value={code_of(joint)}>{document.current.rig.joint_name(joint)}</option>
    }
    <option value={code_of(none)}>"Nothing (it stands by itself)"</option>
  </select>
}

fn code_of(joint: Joint?) -> Text {
  Joint { parent, anchor } = joint else return "none"
  anchor.map(id => "{parent}-{id}") else "{parent}"
}
