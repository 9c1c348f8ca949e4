import ./fixtures { blues, drawn, dressed, figure, grays }
import ./picture { compose }
import ./project { Variant }
import ./project_file

// The figure has four parts and three ramps, so some of these name nothing.
type Id = Int where 1 <= it <= 6

type Choice = own_ramp(part: Id, ramp: Id) | swap(part: Id, ramp: Id) | left_off(part: Id)

test "a file looks as it did, and what's added to it starts afresh" (choices: List<Choice>) {
  var sent = dressed(figure())
  for choice in choices {
    match choice {
      :own_ramp(part, ramp) => sent.rig.change_art(part % 4 + 1, art => art.ramp = ramp)
      :swap(part, ramp) => sent.dye(part, 0, ramp)
      :left_off(part) => sent.set_worn(part, 0, false)
    }
  }

  plain = Variant { pose: 0, costume: 0 }
  var project = project_file.read(project_file.write(sent)) else panic("the file should open")
  for _ in 0..3 {
    added = project.add_ramp(sent.ramps[blues])
    expect not project.is_chosen(added)
    expect compose(project, plain) == compose(sent, plain)

    id = project.rig.add(drawn("Empty", "Eva", "."), none)
    expect project.is_worn(id, 0) and project.coloring(id, 0).ramp == grays
  }
}
