import ./fixtures { arm, body, drawn, dressed, figure, tool }
import ./picture { compose }
import ./sample/sample
import ./sample_helpers { credits_in, part_named }

const rest = 0
const wave = 1
const dance = 2
const cartwheel = 3
const cangaco = 0
const frevo = 1

fn flipped(name: Str, direction: Direction, scope: Scope, costume: Size = cangaco) -> Project {
  var project = sample.project()
  expect flip(edit project, part_named(project, name), direction, scope, costume).is_empty()
  project
}

// The sample, after a flip about the pivot and some nudges in each of these poses.
fn by_hand(name: Str, motion: Motion, nudges: [(Size, Point)]) -> Project {
  var project = sample.project()
  id = part_named(project, name)
  for (pose, step) in nudges {
    project.rig.move(id, motion, :one_pose(pose))
    project.rig.move(id, :shift(step), :one_pose(pose))
  }

  project
}

test "the hat turns over where it is, and uncovers the flower" {
  project = flipped("Leather hat", :top_to_bottom, :one_pose(rest))
  expect project == by_hand("Leather hat", :flip_y, [(rest, Point(0, -7))])
  expect compose(project, Variant { pose: rest, costume: cangaco }).hidden_parts().is_empty()
  credits = credits_in(project, cangaco)
  expect credits.has("Dandara Luz 36") and credits.has("Cecília Sato 2")
}

test "what the costume leaves off goes along, but doesn't count toward the box" {
  expect flipped("Head", :top_to_bottom, :one_pose(rest), costume: frevo)
    == by_hand("Head", :flip_y, [(rest, Point(0, -16))])
  expect flipped("Head", :top_to_bottom, :one_pose(rest))
    == by_hand("Head", :flip_y, [(rest, Point(0, -21))])
}

test "left and right are the stage's, for a turned leg on a flipped body" {
  project = flipped("Left leg", :left_to_right, :one_pose(dance))
  expect project == by_hand("Left leg", :flip_x, [(dance, Point(8, 0))])

  leg = project.rig.branch(part_named(project, "Left leg"))
  [before, after] = [sample.project(), project].map(it => {
    places = places_of(it, leg, Variant { pose: dance, costume: cangaco })
    (Set.of(places.map(at => at.x)), Set.of(places.map(at => at.y)))
  }) else panic("there are two")

  expect after == before and (after.0.size, after.1.size) == (9, 5)
}

test "each pose is flipped within its own box" {
  (left, right) = (Point(-4, 0), Point(4, 0))
  expect flipped("Left arm", :left_to_right, :every_pose)
    == by_hand("Left arm", :flip_x, [(rest, left), (wave, left), (dance, right), (cartwheel, left)])
}

test "a part that's left off has no box" {
  var project = sample.project()
  crown = part_named(project, "Crown")
  expect flip(edit project, crown, each(Direction.all), :one_pose(wave), cangaco) == [wave]
  expect project == sample.project()
}

test "an empty part has a box only while something that's worn hangs from it" {
  var project = dressed(figure())
  project.rig.change_art(arm, art => art.grid = drawn("", "", "...").grid)
  project.set_worn(tool, 1, false)
  before = copy project
  expect flip(edit project, arm, :top_to_bottom, :every_pose, 1) == [0] and project == before
  expect flip(edit project, arm, :top_to_bottom, :every_pose, 0).is_empty()
  expect pixels_of(project, tool, Variant { pose: 0, costume: 0 }).map(pixel => pixel.at)
    == [Point(4, 2), Point(4, 1)]
}

test "the hair's box includes what the hat covers, so two flips leave it where it was" {
  var project = flipped("Hair", :top_to_bottom, :one_pose(rest))
  expect project != sample.project()
  _ = flip(edit project, part_named(project, "Hair"), :top_to_bottom, :one_pose(rest), cangaco)
  expect project == sample.project()
}

test "a branch that would stay hidden has no box, in just the poses where it's hidden" {
  var project = sample.project()
  flower = part_named(project, "Flower")
  project.rig.move(flower, :shift(Point(0, 9)), :one_pose(dance))
  before = copy project
  expect flip(edit project, flower, :left_to_right, :every_pose, cangaco) == [rest, wave, cartwheel]
  for pose, stance in project.rig.parts[flower].stances {
    expect (stance == before.rig.parts[flower].stances[pose]) == (pose != dance)
  }
}

test "a flip that hides a part can be flipped back" {
  var project = dressed(figure())
  project.remove_branch(body)
  below = project.rig.add(drawn("Below", "Ana", "1.\n.1"), none)
  _ = project.rig.add(drawn("Above", "Bia", ".5\n5."), none)
  before = copy project
  direction = each(Direction.all)

  expect flip(edit project, below, direction, :every_pose, 0).is_empty()
  expect compose(project, Variant { pose: 0, costume: 0 }).hidden_parts().has(below)
  expect flip(edit project, below, direction, :every_pose, 0).is_empty() and project == before
}
