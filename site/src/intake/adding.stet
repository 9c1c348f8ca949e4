// Copies whole branches from a file.
part of intake

// What stands for what, between the file and my project.
data Glossary {
  poses: List<Size>,           // For each of my poses, the file's to copy.
  artists: Map<Text, Text>,    // My spelling for each of the file's.
  ramps: Map<RampId, RampId>,  // My ramp for each that the new parts use.
}

// `tops` has the joint of mine for each arriving part whose parent doesn't come.
fn add_branches(
  edit project: Project,
  file: Project,
  arriving: [PartId],
  tops: Map<PartId, Joint?>,
  artists: Map<Text, Text>,
) -> Map<PartId, PartId> {
  proved require is_in_tree_order(file.rig, arriving)
  claim keeps_my_work(old project, project, none)
  claim every id: PartId { result.has(id) == arriving.has(id) }
  claim are_copies(file.rig, project.rig, result)
    and are_signed(file.rig, project.rig, result, artists)
  claim every id, _ in project.rig.parts {
    result.values().has(id) != (old project).rig.parts.has(id)
  }

  poses = namesakes(:pose, project, file).map(pose => pose else 0)
  costumes = namesakes(:costume, project, file)
  ramps = add_ramps(edit project, file, ramps_used(file, arriving, costumes))
  copies = add_parts(edit project.rig, file.rig, arriving, tops, Glossary { poses, artists, ramps })
  dress(edit project, file, copies, costumes, ramps)
  copies
}

// For each pose or costume of `ours`, the one of that name in `theirs`.
fn namesakes(axis: Axis, ours: Project, theirs: Project) -> List<Size?> {
  names.positions(axis.names_in(ours), axis.names_in(theirs))
}

// The ramps that these parts have as their own or in these costumes, in the order of first use.
fn ramps_used(project: Project, ids: [PartId], costumes: [Size?]) -> List<RampId> {
  var used = Set<RampId>()
  for id in ids {
    if project.rig.parts[id].art.ramp is some(own) { used.add(own) }
    for costume in costumes {
      if costume is some(at) and project.costumes[at].ramps.get(id) is some(chosen) {
        used.add(chosen)
      }
    }
  }

  used.keys()
}

// Gives my ramp for each of these ramps of the file's, and adds those whose names I lack.
fn add_ramps(edit project: Project, file: Project, used: [RampId]) -> Map<RampId, RampId> {
  claim identical(
    (project.title, project.rig, project.costumes),
    old (project.title, project.rig, project.costumes),
  )
  claim keeps_ramps(old project, project)

  known = project.ramps.keys()
  found = names.positions(
    used.map(id => copy file.ramps[id].name),
    known.map(id => copy project.ramps[id].name),
  )

  var ramps = Map<RampId, RampId>()
  for at, id in used {
    ramps[id] = if found[at] is some(mine) { known[mine] } else { project.add_ramp(file.ramps[id]) }
  }

  ramps
}

// Each part goes in front of its siblings as it arrives, which keeps their order.
fn add_parts(
  edit rig: Rig,
  file: Rig,
  arriving: [PartId],
  tops: Map<PartId, Joint?>,
  glossary: Glossary,
) -> Map<PartId, PartId> {
  proved require is_in_tree_order(file, arriving)
    and are_poses_named(glossary.poses, file, rig.poses)
  claim keeps_parts(old rig, rig, none)
  claim every id: PartId { result.has(id) == arriving.has(id) }
  claim are_copies(file, rig, result) and are_signed(file, rig, result, glossary.artists)
  claim every id, _ in rig.parts { result.values().has(id) or (old rig).parts.has(id) }
  claim every _, id in result { not (old rig).parts.has(id) }

  var copies = Map<PartId, PartId>()
  for done, original in arriving {
    invariant keeps_parts(old rig, rig, none) and are_copies(file, rig, copies)
    invariant are_signed(file, rig, copies, glossary.artists)
    invariant every id: PartId { copies.has(id) == arriving[..done].has(id) }
    invariant every _, id in copies { not (old rig).parts.has(id) }
    invariant every id, _ in rig.parts { copies.values().has(id) or (old rig).parts.has(id) }

    joint = match file.parts[original].joint {
      some(at) if copies.has(at.parent) => some(Joint { ..at, parent: copies[at.parent] })
      else => tops[original]
    }

    prove every other, _ in copies { may_precede(file, other, original) }
    spec (before, earlier) = (rig, copies)
    id = add_part(edit rig, file, original, joint, glossary)
    copies[original] = id
    prove every _, other in earlier { copies.values().has(other) }
    proof one_more_copy(file, before, rig, earlier, copies, original, id)
  }

  copies
}

fn add_part(
  edit rig: Rig,
  file: Rig,
  original: PartId,
  joint: Joint?,
  glossary: Glossary,
) -> PartId {
  proved require are_poses_named(glossary.poses, file, rig.poses)
  claim is_added_last(old rig, rig, result)
  claim is_copy(file, original, rig, result) and rig.parts[result].joint == joint
  claim glossary.artists.get(file.parts[original].art.artist) == rig.parts[result].art.artist

  part = file.parts[original]
  artist = glossary.artists[part.art.artist]
  id = rig.add(Art { ..part.art, artist, ramp: part.art.ramp.map(it => glossary.ramps[it]) }, joint)
  rig.set_stances(id, glossary.poses.map(pose => part.stances[pose]))
  id
}

// Gives each new part its own choices from the file's costumes.
fn dress(
  edit project: Project,
  file: Project,
  copies: Map<PartId, PartId>,
  costumes: [Size?],
  ramps: Map<RampId, RampId>,
) {
  claim identical(
    (project.title, project.rig, project.ramps),
    old (project.title, project.rig, project.ramps),
  )
  claim project.costumes.size == (old project).costumes.size
  claim every at, was in (old project).costumes {
    dress_others_alike(was, project.costumes[at], copies)
  }

  for costume, namesake in costumes {
    outfit = file.costumes[namesake else continue]
    for original, id in copies {
      if outfit.left_off.has(original) { project.set_worn(id, costume, false) }
      if outfit.ramps.get(original) is some(ramp) { project.dye(id, costume, ramps[ramp]) }
    }
  }
}
