// Moves the selected part, in the pose that's showing or in all of them.
import widgets/toasts
import ../geometry { Direction, Motion }
import ../in_place
import ../parts { Stance }
import ../rig { Scope }
import ./bench
import ./document

pub var is_for_every_pose = false

pub live scope: Scope = if @is_for_every_pose { :every_pose } else { :one_pose(bench.variant.pose) }
pub live stance: Stance? = bench.selected_part.map(part => part.stance_in(bench.variant.pose))
pub live is_behind = @stance?.is_behind else false

pub fn set_for_every_pose(is_on: Bool) { @is_for_every_pose = is_on }

pub fn move(motion: Motion) {
  id = bench.selected else return
  document.change(it => it.rig.move(id, motion, @scope))
}

pub fn flip_in_place(direction: Direction) {
  id = bench.selected else return
  var boxless = List<Size>()
  is_made = document.change(it => {
    // A save that this tab slept through may have deleted the part.
    if it.rig.parts.has(id) {
      boxless = in_place.flip(edit it, id, direction, @scope, bench.variant.costume)
    }
  })

  if is_made and not boxless.is_empty() {
    toasts.show(in_place.explain(document.current, id, boxless, bench.variant.costume))
  }
}

pub fn toggle_behind() {
  id = bench.selected else return
  document.change(it => it.rig.set_behind(id, not @is_behind, @scope))
}

pub fn snap() {
  id = bench.selected else return
  document.change(it => it.rig.snap(id, @scope))
}
