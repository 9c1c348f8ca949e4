// Gives a branch its ramp, and says how each costume wears it.
import ../parts { PartId, RampId }
import ./document
import ./variants { change_named }

pub fn set_own_ramp(id: PartId, ramp: RampId?) {
  document.change([:part(id), :ramp(ramp)], it => it.rig.change_art(id, art => art.ramp = ramp))
}

pub fn set_worn(id: PartId, costume: Str, is_worn: Bool) {
  change_named(:costume, costume, (it, at) => it.set_worn(id, at, is_worn), also: [:part(id)])
}

pub fn dye(id: PartId, costume: Str, ramp: RampId?) {
  change_named(:costume, costume, (it, at) => it.dye(id, at, ramp), also: [:part(id), :ramp(ramp)])
}
