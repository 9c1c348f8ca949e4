// Adds and removes ramps. Their names and shades are typed, so fields.stet changes those.
import colors { Color }
import ../names
import ../parts { RampId }
import ../ramp { Ramp }
import ./document

pub fn add(middle: Color) {
  document.change([], it => {
    name = names.unused("New ramp", it.ramps.map((_, other) => copy other.name))
    _ = it.add_ramp(Ramp.around(name, middle))
  })
}

pub fn remove(id: RampId) { document.change([:ramp(id)], it => it.remove_ramp(id)) }
