// Everything that the collective shares: the tree of parts, the ramps and the costumes.
import colors
import json { Json }
import ./parts { PartId, RampId }
import ./ramp { Ramp }
import ./rig { Rig, in_branch }

// A costume leaves some branches off, and gives others a ramp of its own choosing.
pub data Costume is Json {
  name: Text,
  left_off: List<PartId> = [],
  ramps: Map<PartId, RampId> = Map(),
}

// One pose in one costume, by their positions in the project's lists.
pub data Variant { pose: Size, costume: Size }

pub type Project {
  pub title: Text,
  pub rig: Rig,
  pub readonly ramps: Map<RampId, Ramp>,
  pub readonly costumes: List<Costume>,
}
  claim @ramps.size > 0 and @costumes.size > 0

pub Project is Json

pub fn Project.new(title: Str, rig: Rig, first_ramp: Ramp, first_costume: Str) -> Project {
  ramps = Map.of_pairs([(1, first_ramp)])
  Project { title, rig, ramps, costumes: [Costume { name: first_costume }] }
}

pub fn Project.blank() -> Project {
  Project("Untitled", Rig("Rest"), Ramp.around("Clay", colors.rgb(196, 106, 63)), "Everyday")
}

pub fn Project.has(self, variant: Variant) -> Bool {
  variant.pose < @rig.poses.size and variant.costume < @costumes.size
}

// A part is worn unless the costume leaves off it or a part above it.
pub spec fn wears(project: Project, costume: Size, id: PartId) -> Bool {
  outfit = project.costumes.get(costume) else return false
  every top in outfit.left_off { not in_branch(project.rig, id, top) }
}

pub fn Project.is_worn(self, id: PartId, costume: Size) -> Bool {
  require @rig.parts.has(id) and costume < @costumes.size
  claim result == wears(self, costume, id)

  not @rig.lineage(id).any(above => @costumes[costume].left_off.has(above))
}

// Whether two projects differ at most in one costume.
pub spec fn differ_only_in_costume(a: Project, b: Project, costume: Size) -> Bool {
  identical(b, Project { ..a, costumes: b.costumes })
    and a.costumes.size == b.costumes.size
    and every other, was in a.costumes { other == costume or identical(b.costumes[other], was) }
}

pub fn Project.set_worn(edit self, id: PartId, costume: Size, is_worn: Bool) {
  require costume < @costumes.size
  spec was = old @costumes[costume]
  claim differ_only_in_costume(old self, self, costume)
  claim identical(@costumes[costume], Costume { ..was, left_off: @costumes[costume].left_off })
  claim every other: PartId {
    @costumes[costume].left_off.has(other)
      == if other == id { not is_worn } else { was.left_off.has(other) }
  }

  @costumes[costume].left_off.retain(other => other != id)
  if not is_worn { @costumes[costume].left_off.push(id) }
}

pub fn Project.wear_only_in(edit self, id: PartId, costumes: [Size]) {
  claim @costumes.size == old @costumes.size
  claim every at, costume in @costumes { costume.left_off.has(id) == not costumes.has(at) }

  // Every other part is worn as it was, and no ramp changes.
  claim identical(self, Project { ..old self, costumes: @costumes })
  claim every at, was in old @costumes {
    identical(@costumes[at], Costume { ..was, left_off: @costumes[at].left_off })
      and every other: PartId {
        other == id or @costumes[at].left_off.has(other) == was.left_off.has(other)
      }
  }

  for costume in 0..@costumes.size { @set_worn(id, costume, costumes.has(costume)) }
}

// A part's ramp, and the part that it comes from. With no source, it's the project's first ramp.
pub data Coloring { ramp: RampId, source: PartId? }

// The nearest choice up the tree wins. At any one part, the costume's choice beats the part's own.
pub spec fn inherited(project: Project, costume: Size, id: PartId) -> Coloring {
  decreases project.rig.parts.get(id)?.depth else 0
  claim project.ramps.has(result.ramp)

  first = Coloring { ramp: project.ramps.keys()[0], source: none }
  part = project.rig.parts.get(id) else return first
  outfit = project.costumes.get(costume) else return first
  if outfit.ramps.get(id) is some(ramp) and project.ramps.has(ramp) {
    Coloring { ramp, source: id }
  } else if part.art.ramp is some(ramp) and project.ramps.has(ramp) {
    Coloring { ramp, source: id }
  } else if part.joint is some(joint) {
    inherited(project, costume, joint.parent)
  } else {
    first
  }
}

pub fn Project.coloring(self, id: PartId, costume: Size) -> Coloring {
  require @rig.parts.has(id) and costume < @costumes.size
  claim result == inherited(self, costume, id)

  lineage = @rig.lineage(id)
  for at, above in lineage {
    invariant inherited(self, costume, id)
      == if at < lineage.size {
        inherited(self, costume, lineage[at])
      } else {
        Coloring { ramp: @ramps.keys()[0], source: none }
      }

    for choice in [copy @costumes[costume].ramps.get(above), @rig.parts[above].art.ramp] {
      if choice is some(ramp) and @ramps.has(ramp) { return Coloring { ramp, source: above } }
    }
  }

  Coloring { ramp: @ramps.key_at(0), source: none }
}

pub fn Project.ramp_of(self, id: PartId, costume: Size) -> Ramp {
  @ramps[@coloring(id, costume).ramp]
}

// Gives a branch a ramp in one costume, or takes that choice back.
pub fn Project.dye(edit self, id: PartId, costume: Size, choice: RampId?) {
  require costume < @costumes.size
  spec was = old @costumes[costume]
  claim differ_only_in_costume(old self, self, costume)
  claim identical(@costumes[costume], Costume { ..was, ramps: @costumes[costume].ramps })
  claim every other: PartId {
    @costumes[costume].ramps.get(other) == if other == id { choice } else { was.ramps.get(other) }
  }

  match choice {
    some(ramp) => @costumes[costume].ramps[id] = ramp
    none => @costumes[costume].ramps.retain((other, _) => other != id)
  }
}

pub fn Project.remove_branch(edit self, top: PartId) {
  claim every id, _ in old @rig.parts { @rig.parts.has(id) == not in_branch(old @rig, id, top) }

  // The parts that stay are drawn, hung, posed and dressed as they were, in every costume.
  claim @rig.poses == old @rig.poses
    and every id, part in @rig.parts { identical((old @rig.parts).get(id), some(part)) }
  claim identical(@ramps, old @ramps) and @costumes.size == old @costumes.size
  claim every at, was in old @costumes { dress_alike(was, @costumes[at], @rig) }

  @rig.remove_branch(top)
  kept = @rig.parts.keys()
  for edit costume in @costumes {
    costume.left_off.retain(id => kept.has(id))
    costume.ramps.retain((id, _) => kept.has(id))
  }
}

pub spec fn dress_alike(a: Costume, b: Costume, rig: Rig) -> Bool {
  a.name == b.name and every id, _ in rig.parts {
    a.left_off.has(id) == b.left_off.has(id) and a.ramps.get(id) == b.ramps.get(id)
  }
}

// The new costume starts as a copy of another.
pub fn Project.add_costume(edit self, name: Str, like: Size) {
  require like < @costumes.size
  claim identical(self, Project {
    ..old self,
    costumes: old @costumes + [Costume { ..old @costumes[like], name }],
  })

  @costumes.push(Costume { ..@costumes[like], name })
}

pub fn Project.rename_costume(edit self, costume: Size, name: Str) {
  require costume < @costumes.size
  claim differ_only_in_costume(old self, self, costume)
  claim identical(@costumes[costume], Costume { ..old @costumes[costume], name })

  @costumes[costume].name = name
}

// The last costume stays.
pub fn Project.remove_costume(edit self, costume: Size) {
  require costume < @costumes.size
  claim identical(self, Project { ..old self, costumes: @costumes })
  claim identical(
    @costumes,
    if old @costumes.size == 1 { old @costumes } else { (old @costumes).without(costume) },
  )

  if @costumes.size > 1 { _ = @costumes.remove(costume) }
}

pub fn Project.add_ramp(edit self, ramp: Ramp) -> RampId {
  id = (@ramps.keys().max() else 0) + 1
  @ramps[id] = ramp
  id
}

pub fn Project.set_ramp(edit self, id: RampId, ramp: Ramp) { @ramps[id] = ramp }

// Whether any part or costume has chosen this ramp.
pub fn Project.is_chosen(self, ramp: RampId) -> Bool {
  @rig.parts.any((_, part) => part.art.ramp == ramp)
    or @costumes.any(costume => costume.ramps.values().has(ramp))
}

// The first ramp stays, since it colors whatever has no other. So does any that's been chosen.
pub fn Project.can_remove_ramp(self, ramp: RampId) -> Bool {
  ramp != @ramps.key_at(0) and not @is_chosen(ramp)
}

pub fn Project.remove_ramp(edit self, ramp: RampId) {
  if @can_remove_ramp(ramp) { @ramps.retain((other, _) => other != ramp) }
}

pub fn Project.variant_name(self, variant: Variant) -> Text {
  "{@costumes[variant.costume].name}, {@rig.poses[variant.pose]}"
}
