// A slow model of taking parts in, from README.md's rules. It works on nested parts that refer to
// everything by name, and calls none of the page's code for matching, pairing or adding.
import ../geometry { Point }
import ../grid { Grid }
import ../parts { Anchor, PartId, Stance }
import ../project { Project }
import ../ramp { Ramp }

pub data Node {
  id: PartId?,  // This is none for a part that has just been added.
  name: Text,
  artist: Text,
  grid: Grid,
  pivot: Point,
  points: List<Anchor>,
  hangs_at: Text?,  // With none, it's at its parent's pivot or by itself.
  ramp: Text?,
  stances: List<Stance>,
  choices: List<Choice>,
  children: List<Node>,
}

pub data Choice { is_left_off: Bool = false, ramp: Text? = none }

pub data Outline { roots: List<Node>, ramps: List<Ramp>, redrawn: List<PartId> = [] }

// Parts from `first_new` on are told by their place in the tree, and not by their ids.
pub fn outline(project: Project, first_new: PartId) -> Outline {
  Outline { roots: nodes_under(project, none, first_new), ramps: project.ramps.values() }
}

fn nodes_under(project: Project, parent: PartId?, first_new: PartId) -> List<Node> {
  parts = project.rig.parts
  ids = parts.keys().filter(id => parts[id].joint?.parent == parent)
  ids.sorted_by(id => parts[id].order).map(id => node(project, id, first_new))
}

fn node(project: Project, id: PartId, first_new: PartId) -> Node {
  part = project.rig.parts[id]
  Node {
    id: if id < first_new { id } else { none },
    name: part.art.name,
    artist: part.art.artist,
    grid: part.art.grid,
    pivot: part.art.pivot,
    points: part.art.anchors.values(),
    hangs_at: if part.joint is some(joint) and joint.anchor is some(anchor) {
      project.rig.parts[joint.parent].art.anchors[anchor].name
    } else {
      none
    },
    ramp: part.art.ramp.map(it => copy project.ramps[it].name),
    stances: part.stances,
    choices: project.costumes.map(costume => Choice {
      is_left_off: costume.left_off.has(id),
      ramp: costume.ramps.get(id).map(it => copy project.ramps[it].name),
    }),
    children: nodes_under(project, id, first_new),
  }
}

// The generated names differ only in case and in spaces.
pub fn is_alike(a: Str, b: Str) -> Bool { a.trim().lower_ascii() == b.trim().lower_ascii() }

data Job { mine: Project, file: Project, ramps: List<Ramp>, redrawn: List<PartId> = [] }

fn Job.artist(self, name: Str) -> Text {
  @mine.rig.parts.values().first_where(it => is_alike(it.art.artist, name))?.art.artist else name
}

fn Job.ramp(edit self, wanted: Text?) -> Text? {
  name = try wanted
  if @ramps.first_where(it => is_alike(it.name, name)) is some(known) { return known.name }
  @ramps.append(@file.ramps.values().filter(it => it.name == name))
  name
}

fn Job.arrive(edit self, theirs: Node, hangs_at: Text?) -> Node {
  var added = Node { ..theirs, hangs_at, stances: [], choices: [], children: [] }
  added.artist = @artist(theirs.artist)
  added.ramp = @ramp(theirs.ramp)
  for pose in @mine.rig.poses {
    added.stances.push(theirs.stances[@file.rig.poses.find_where(it => is_alike(it, pose)) else 0])
  }

  for costume in copy @mine.costumes {
    at = @file.costumes.find_where(it => is_alike(it.name, costume.name))
    choice = at.map(it => copy theirs.choices[it]) else Choice {}
    added.choices.push(Choice { ..choice, ramp: @ramp(choice.ramp) })
  }

  for child in theirs.children { added.children.push(@arrive(child, child.hangs_at)) }

  added
}

fn Job.update(edit self, edit mine: Node, theirs: Node, unticked: [PartId]) {
  var after = Node {
    ..mine,
    grid: theirs.grid,
    pivot: theirs.pivot,
    artist: @artist(theirs.artist),
  }

  for edit point in after.points {
    point.at = theirs.points.first_where(it => is_alike(it.name, point.name))?.at
      else theirs.pivot.plus(point.at.minus(mine.pivot))
  }

  after.points += theirs.points.filter(
    it => not mine.points.any(own => is_alike(own.name, it.name))
  )
  id = mine.id else panic("only my own parts pair")
  if after != mine { @redrawn.push(id) }
  if not unticked.has(id) { mine = after }

  own_names = mine.children.map(it => copy it.name)
  for at, child in theirs.children {
    earlier = theirs.children[..at].count(it => is_alike(it.name, child.name))
    namesakes =
      List.filled_by(own_names.size, n => n).filter(n => is_alike(own_names[n], child.name))
    if namesakes.get(earlier) is some(partner) {
      @update(edit mine.children[partner], child, unticked)
    } else {
      hangs_at = point_for(edit mine, theirs, child)
      mine.children.push(@arrive(child, hangs_at))
    }
  }
}

fn point_for(edit mine: Node, theirs: Node, child: Node) -> Text? {
  name = try child.hangs_at
  if mine.points.first_where(it => is_alike(it.name, name)) is some(own) { return own.name }
  for point in theirs.points.filter(it => it.name == name) {
    mine.points.push(Anchor { name, at: mine.pivot.plus(point.at.minus(theirs.pivot)) })
  }

  name
}

fn change_node(edit nodes: List<Node>, id: PartId, make_change: fn(edit Node)) {
  for edit one in nodes {
    if one.id == id {
      make_change(edit one)
    } else {
      change_node(edit one.children, id, make_change)
    }
  }
}

pub fn added(mine: Project, file: Project, top: PartId, parent: PartId?, point: Text?) -> Outline {
  var job = Job { mine, file, ramps: mine.ramps.values() }
  var roots = outline(mine, mine.rig.next_id).roots
  branch = job.arrive(node(file, top, 0), point)
  match parent {
    some(id) => change_node(edit roots, id, it => it.children.push(branch))
    none => roots.push(branch)
  }

  Outline { roots, ramps: job.ramps }
}

pub fn updated(
  mine: Project,
  file: Project,
  top: PartId,
  target: PartId,
  unticked: [PartId],
) -> Outline {
  var job = Job { mine, file, ramps: mine.ramps.values() }
  var roots = outline(mine, mine.rig.next_id).roots
  change_node(edit roots, target, it => job.update(edit it, node(file, top, 0), unticked))
  Outline { roots, ramps: job.ramps, redrawn: job.redrawn }
}
