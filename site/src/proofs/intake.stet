// The inductions behind the claims about taking parts in.
part of intake

proof fn inherits_as_before(
  mine: Project,
  now: Project,
  updated: PartId?,
  variant: Variant,
  id: PartId,
) {
  require keeps_my_work(mine, now, updated) and has_its_chosen_ramps(mine)
  require mine.has(variant) and mine.rig.parts.has(id)
  decreases mine.rig.parts[id].depth
  claim inherited(now, variant.costume, id) == inherited(mine, variant.costume, id)
  claim every top: PartId {
    in_branch(now.rig, id, top) == in_branch(mine.rig, id, top)
      and (mine.rig.parts.has(top) or not in_branch(mine.rig, id, top))
  }

  claim is_updated(mine.rig, id, updated)
    or stands(now.rig, id, variant.pose) == stands(mine.rig, id, variant.pose)

  if mine.rig.parts[id].joint is some(joint) {
    inherits_as_before(mine, now, updated, variant, joint.parent)
  }
}

proof fn only_pairs_change(
  mine: Rig,
  between: Rig,
  now: Rig,
  target: PartId,
  pairs: Map<PartId, PartId>,
  redrawings: [Redrawing],
  unticked: [PartId],
) {
  require every _, id in pairs { in_branch(mine, id, target) }
  require every it in redrawings { pairs.values().has(it.id) }
  require redraws_only(mine, between, redrawings, unticked)
  require gains_only_points(between, now, pairs)
  claim keeps_parts(mine, now, target)
  claim every id, was in mine.parts {
    if unticked.has(id) { has_only_more_points(was, now.parts[id]) }
  }

  prove every id, _ in mine.parts {
    now.parts.has(id) and has_only_more_points(between.parts[id], now.parts[id])
  }
}
