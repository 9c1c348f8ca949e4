// A branch's ramp, and how each costume wears it.
import ../parts { Art, PartId, RampId }
import ../project { Project }
import ../state/document

pub view DressPanel(id: PartId, art: Art) {
  fn choose(ramp: RampId?) {
    document.change([:part(id), :ramp(ramp)], it => it.rig.change_art(id, own => own.ramp = ramp))
  }

  <label>
    "Ramp for this branch"
    <RampSelect chosen={art.ramp} unchosen="Inherit" on.pick={choose(value)}/>
  </label>
  <p class="hint">
    "A ramp colors the part and all that hangs from it, down to the next part that has one. A costume can swap it for another."
  </p>
  <h2>"In each costume"</h2>
  <ul>
    for costume in 0..document.current.costumes.size { <Wearing id={id} costume={costume}/> }
  </ul>
}

view Wearing(id: PartId, costume: Size) {
  live outfit = document.current.costumes[costume]

  // This goes by the costume's name, since catching up may shift the list.
  fn dress(ramp: RampId?, make_change: fn(edit Project, Size)) {
    name = copy @outfit.name
    document.change([:part(id), :ramp(ramp), :named(:costume, name)], it => {
      position = it.costumes.find_where(other => other.name == name) else panic("it's a subject")
      make_change(edit it, position)
    })
  }

  <li>
    <label>
      <input
        type="checkbox"
        aria-label="Worn in {@outfit.name}"
        checked={not @outfit.left_off.has(id)}
        on.change={dress(none, (it, position) => it.set_worn(id, position, checked))}
      />
      {@outfit.name}
    </label>
    <RampSelect
      aria-label="Ramp in {@outfit.name}"
      chosen={@outfit.ramps.get(id)}
      unchosen="No swap"
      on.pick={dress(value, (it, position) => it.dye(id, position, value))}
    />
    <p class="hint outcome">{outcome(id, costume)}</p>
    if document.current.is_worn(id, costume) {
      <div class="shades">
        for index, shade in document.current.ramp_of(id, costume).shades key index {
          <span style.background-color="{shade}"></span>
        }
      </div>
    }
  </li>
}

fn outcome(id: PartId, costume: Size) -> Text {
  open = document.current
  if open.costumes[costume].left_off.has(id) { return "Left off" }
  if not open.is_worn(id, costume) { return "Left off with its parent" }

  coloring = open.coloring(id, costume)
  name = open.ramps[coloring.ramp].name
  match coloring.source {
    some(source) if source == id => name
    some(source) => "{name}, from {open.rig.parts[source].art.name}"
    none => "{name}, the first ramp"
  }
}

view RampSelect(chosen: RampId?, unchosen: Str, on.pick: RampId?, ...select) {
  <select value={chosen.map(id => "{id}") else "none"} on.change={on.pick(value.to_int())} ...>
    <option value="none">{unchosen}</option>
    for id, option in document.current.ramps key id { <option value="{id}">{option.name}</option> }
  </select>
}
