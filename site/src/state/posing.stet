// Moves the selected part, in the pose that's showing or in all of them.
import widgets/toasts
import ../geometry { Direction, Motion }
import ../in_place
import ../parts { PartId, Stance }
import ../rig { Scope }
import ../subject { Subject }
import ./bench
import ./document

pub var is_for_every_pose = false

pub live scope: Scope = if @is_for_every_pose { :every_pose } else { :one_pose(bench.variant.pose) }
pub live stance: Stance? = bench.selected_part.map(part => part.stance_in(bench.variant.pose))
pub live is_behind = @stance?.is_behind else false

pub fn set_for_every_pose(is_on: Bool) { @is_for_every_pose = is_on }

// What a move of this part acts on.
pub fn subjects(id: PartId) -> List<Subject> {
  if @is_for_every_pose { [:part(id)] } else { [:part(id), bench.showing(:pose)] }
}

pub fn move(motion: Motion) {
  id = bench.selected else return
  document.change(subjects(id), it => it.rig.move(id, motion, @scope))
}

pub fn flip_in_place(direction: Direction) {
  id = bench.selected else return
  var boxless = List<Size>()
  is_made = document.change(subjects(id) + [bench.showing(:costume)], it => {
    boxless = in_place.flip(edit it, id, direction, @scope, bench.variant.costume)
  })

  if is_made and not boxless.is_empty() {
    toasts.show(in_place.explain(document.current, id, boxless, bench.variant.costume))
  }
}

pub fn toggle_behind() {
  id = bench.selected else return
  goes_behind = not @is_behind
  document.change(subjects(id), it => it.rig.set_behind(id, goes_behind, @scope))
}

pub fn snap() {
  id = bench.selected else return
  document.change(subjects(id), it => it.rig.snap(id, @scope))
}
