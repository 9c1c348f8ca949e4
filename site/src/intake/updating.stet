// Brings a branch of mine up to date with one in a file.
part of intake

// Gives my part for each of the file's that pairs, in the file's tree order.
fn pair_branches(rig: Rig, target: PartId, file: Rig, top: PartId) -> Map<PartId, PartId> {
  claim every _, id in result { in_branch(rig, id, target) }
  claim has_paired_parents(file, top, result)

  var pairs = Map.of_pairs([(top, target)])
  (ours, theirs) = (rig.children(target), file.children(top))
  partners = names.pair_up(theirs.map(id => file.name_of(id)), ours.map(id => rig.name_of(id)))
  for at, partner in partners {
    invariant has_paired_parents(file, top, pairs)

    if partner is some(found) {
      below = pair_branches(rig, ours[found], file, theirs[at])
      prove every _, id in below { in_branch(rig, id, target) } by {
        in_parents_branch(rig, id, ours[found], target)
      }

      spec earlier = pairs
      for other, id in below {
        invariant every one: PartId {
          pairs.has(one) == (earlier.has(one) or (below.has(one) and not _rest.has(one)))
        }

        pairs[other] = id
      }
    }
  }

  pairs
}

fn find_redrawings(
  rig: Rig,
  file: Rig,
  pairs: Map<PartId, PartId>,
  artists: Map<Text, Text>,
) -> List<Redrawing> {
  claim every it in result {
    pairs.values().has(it.id)
      and rig.parts.has(it.id)
      and keeps_names(rig.parts[it.id].art, it.after)
  }

  var redrawings = List<Redrawing>()
  for theirs, id in pairs {
    (before, drawn) = (rig.parts[id].art, file.parts[theirs].art)
    after = redrawn(before, drawn, artists[drawn.artist])
    if after != before { redrawings.push(Redrawing { id, before, after }) }
  }

  redrawings
}

// My art, with their drawing, pivot and points. A point that we both have keeps my spelling.
fn redrawn(mine: Art, theirs: Art, artist: Str) -> Art {
  claim keeps_names(mine, result)

  var art = Art { ..mine, grid: theirs.grid, pivot: theirs.pivot, artist }
  for id, point in mine.anchors { art.place(id, carried_over(point.at, mine, theirs)) }

  points = theirs.anchors.values()
  for at, namesake in find_points(mine, points) {
    match namesake {
      some(id) => art.place(id, points[at].at)
      none => _ = art.add_anchor(points[at])
    }
  }

  art
}

// The cell of `to` that's as far from its pivot as this cell of `from` is from that one's.
fn carried_over(cell: Point, from: Art, to: Art) -> Point { cell.minus(from.pivot).plus(to.pivot) }

// The art's point of the same name as each of these.
fn find_points(art: Art, wanted: [Anchor]) -> List<AnchorId?> {
  known = art.anchors.map((_, point) => copy point.name)
  found = names.positions(wanted.map(point => copy point.name), known)
  found.map(position => position.map(at => art.anchors.key_at(at)))
}

fn redraw(edit rig: Rig, redrawings: [Redrawing], unticked: [PartId]) {
  proved require every it in redrawings {
    rig.parts.has(it.id) and keeps_names(rig.parts[it.id].art, it.after)
  }

  claim redraws_only(old rig, rig, redrawings, unticked)

  for Redrawing { id, after, .. } in redrawings {
    if not unticked.has(id) { set_art(edit rig, id, after) }
  }
}

fn set_art(edit rig: Rig, id: PartId, art: Art) {
  rig.set_art(id, art) catch _ { panic("an update removes no point") }
}

// Where each of the file's parts goes that has a paired parent, and no partner of its own.
fn joints_for_unpaired(
  edit rig: Rig,
  file: Rig,
  unpaired: [PartId],
  pairs: Map<PartId, PartId>,
) -> Map<PartId, Joint?> {
  claim gains_only_points(old rig, rig, pairs)

  var joints = Map<PartId, Joint?>()
  for child in unpaired {
    invariant gains_only_points(old rig, rig, pairs)

    if file.parts[child].joint is some(joint) and pairs.get(joint.parent) is some(parent) {
      joints[child] = joint_like(edit rig, parent, file.parts[joint.parent].art, joint.anchor)
    }
  }

  joints
}

// My part's point of the same name as one of theirs. An unticked part may lack it, and gains it.
fn joint_like(edit rig: Rig, parent: PartId, theirs: Art, anchor: AnchorId?) -> Joint {
  require rig.parts.has(parent)
  claim keeps_other_parts(old rig, rig, parent) and rig.parts.has(parent)
  claim has_only_more_points((old rig).parts[parent], rig.parts[parent])

  point = theirs.anchors[anchor else return Joint { parent }]
  var art = copy rig.parts[parent].art
  if find_points(art, [point])[0] is some(found) { return Joint { parent, anchor: found } }

  gained = art.add_anchor(Anchor { ..point, at: carried_over(point.at, theirs, art) })
  set_art(edit rig, parent, art)
  Joint { parent, anchor: gained }
}
