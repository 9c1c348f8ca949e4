// Moves the selected part, in the pose that's showing or in all of them.
import ../geometry { Motion }
import ../parts { Stance }
import ../rig { Scope }
import ./bench
import ./document

pub var is_for_every_pose = false

pub live scope: Scope = if @is_for_every_pose { :every_pose } else { :one_pose(bench.variant.pose) }
pub live stance: Stance? = bench.selected_part.map(part => part.stance_in(bench.variant.pose))
pub live is_behind = @stance?.is_behind else false

pub fn set_for_every_pose(is_on: Bool) { @is_for_every_pose = is_on }

pub fn move(motion: Motion) {
  id = bench.selected else return
  document.change(it => it.rig.move(id, motion, @scope))
}

pub fn toggle_behind() {
  id = bench.selected else return
  document.change(it => it.rig.set_behind(id, not @is_behind, @scope))
}

pub fn snap() {
  id = bench.selected else return
  document.change(it => it.rig.snap(id, @scope))
}
