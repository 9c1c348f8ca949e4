import ./fixtures { arm, blues, body, dressed, figure, grays, hat, reds, tool }
import ./parts { Art }

fn ramps_in(project: Project, costume: Size) -> List<RampId> {
  [body, arm, tool, hat].map(id => project.coloring(id, costume).ramp)
}

fn with_red_arm() -> Project {
  var project = dressed(figure())
  project.rig.set_art(arm, Art { ..project.rig.parts[arm].art, ramp: reds })
  project
}

test "a ramp colors its whole branch, and the rest take the first ramp" {
  project = with_red_arm()
  expect ramps_in(project, 0) == [grays, reds, reds, grays]
  expect project.coloring(tool, 0).source == arm and project.coloring(hat, 0).source is none
}

test "a costume's ramp beats the part's own, but not one that's further down" {
  var project = with_red_arm()
  project.dye(body, 1, blues)
  expect ramps_in(project, 1) == [blues, reds, reds, blues]
  project.dye(arm, 1, grays)
  expect ramps_in(project, 1) == [blues, grays, grays, blues]
  expect ramps_in(project, 0) == [grays, reds, reds, grays]
  project.dye(arm, 1, none)
  expect ramps_in(project, 1) == [blues, reds, reds, blues]
}

test "a costume leaves off a whole branch" {
  var project = dressed(figure())
  project.wear_only_in(arm, [0])
  expect [body, arm, tool, hat].filter(id => project.is_worn(id, 1)) == [body, hat]
  expect project.is_worn(tool, 0)
  project.set_worn(arm, 1, true)
  expect project == dressed(figure())
}

test "a ramp can be removed once nothing has chosen it" {
  var project = with_red_arm()
  project.dye(tool, 1, blues)
  for ramp in [grays, reds, blues] { project.remove_ramp(ramp) }
  expect project.ramps.size == 3

  project.remove_branch(arm)
  for ramp in [grays, reds, blues] { project.remove_ramp(ramp) }
  expect project.ramps.keys() == [grays]
}

test "the last costume stays" {
  var project = dressed(figure())
  project.remove_costume(0)
  project.remove_costume(0)
  expect project.costumes.map(costume => copy costume.name) == ["Party"]
}
