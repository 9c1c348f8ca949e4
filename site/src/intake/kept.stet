// What taking parts in leaves alone.
part of intake

// `updated` is the top of the branch that was updated, if any was.
pub spec fn keeps_my_work(mine: Project, now: Project, updated: PartId?) -> Bool {
  now.title == mine.title
    and keeps_parts(mine.rig, now.rig, updated)
    and keeps_ramps(mine, now)
    and keeps_costumes(mine, now, mine.rig)
}

// Every part is hung, posed and stacked as it was. Only those in the updated branch are redrawn.
spec fn keeps_parts(mine: Rig, now: Rig, updated: PartId?) -> Bool {
  now.poses == mine.poses and every id, was in mine.parts {
    now.parts.get(id) is some(part)
      and identical(part, Part { ..was, art: part.art })
      and keeps_names(was.art, part.art)
      and (is_updated(mine, id, updated) or identical(part.art, was.art))
  }
}

spec fn is_updated(mine: Rig, id: PartId, updated: PartId?) -> Bool {
  updated is some(top) and in_branch(mine, id, top)
}

// Even a part that's redrawn keeps its name, its ramp and every point.
spec fn keeps_names(was: Art, now: Art) -> Bool {
  now.name == was.name
    and now.ramp == was.ramp
    and every id, point in was.anchors { now.anchors.get(id)?.name == point.name }
}

spec fn keeps_ramps(mine: Project, now: Project) -> Bool {
  now.ramps.keys()[0] == mine.ramps.keys()[0]
    and every id, ramp in mine.ramps { now.ramps.get(id) == ramp }
}

spec fn keeps_costumes(mine: Project, now: Project, rig: Rig) -> Bool {
  now.costumes.size == mine.costumes.size
    and every at, was in mine.costumes { dress_alike(was, now.costumes[at], rig) }
}

// A choice of a missing ramp could fall to a new one. Mending a file forgets any such choice.
spec fn has_its_chosen_ramps(project: Project) -> Bool {
  (every _, part in project.rig.parts {
    if part.art.ramp is some(ramp) { project.ramps.has(ramp) }
  })
    and every costume in project.costumes {
      every _, ramp in costume.ramps { project.ramps.has(ramp) }
    }
}

// In every variant, each part of mine is worn as it was, and in the same ramp. Outside the updated
// branch, it has the same color at every place.
pub proof fn my_parts_look_the_same(
  mine: Project,
  now: Project,
  updated: PartId?,
  variant: Variant,
  id: PartId,
  at: Point,
) {
  require keeps_my_work(mine, now, updated) and has_its_chosen_ramps(mine)
  require mine.has(variant) and mine.rig.parts.has(id)
  claim wears(now, variant.costume, id) == wears(mine, variant.costume, id)
  claim inherited(now, variant.costume, id) == inherited(mine, variant.costume, id)
  claim is_updated(mine.rig, id, updated) or ink(now, variant, id, at) == ink(mine, variant, id, at)

  inherits_as_before(mine, now, updated, variant, id)
}

// The most that can happen to a part that's unticked.
spec fn has_only_more_points(was: Part, now: Part) -> Bool {
  identical(now, Part { ..was, art: Art { ..was.art, anchors: now.art.anchors } })
    and every id, point in was.art.anchors { now.art.anchors.get(id) == point }
}
