// A branch's ramp, and how each costume wears it.
import ../parts { Art, PartId, RampId }
import ../state/document
import ../state/dressing

pub view DressPanel(id: PartId, art: Art) {
  <label>
    "Ramp for this branch"
    <RampSelect chosen={art.ramp} unchosen="Inherit" on.pick={dressing.set_own_ramp(id, value)}/>
  </label>
  <p class="hint">
    "A ramp colors the part and all that hangs from it, down to the next part that has one. A costume can swap it for another."
  </p>
  <h2>"In each costume"</h2>
  <ul>
    for costume in 0..document.current.costumes.size { <Wearing id={id} costume={costume}/> }
  </ul>
}

view Wearing(id: PartId, costume: Size) {
  live outfit = document.current.costumes[costume]

  <li>
    <label>
      <input
        type="checkbox"
        aria-label="Worn in {@outfit.name}"
        checked={not @outfit.left_off.has(id)}
        on.change={dressing.set_worn(id, @outfit.name, checked)}
      />
      {@outfit.name}
    </label>
    <RampSelect
      aria-label="Ramp in {@outfit.name}"
      chosen={@outfit.ramps.get(id)}
      unchosen="No swap"
      on.pick={dressing.dye(id, @outfit.name, value)}
    />
    <p class="hint outcome">{outcome(id, costume)}</p>
    if document.current.is_worn(id, costume) {
      <div class="shades">
        for index, shade in document.current.ramp_of(id, costume).shades key index {
          <span style.background-color="{shade}"></span>
        }
      </div>
    }
  </li>
}

fn outcome(id: PartId, costume: Size) -> Text {
  open = document.current
  if open.costumes[costume].left_off.has(id) { return "Left off" }
  if not open.is_worn(id, costume) { return "Left off with its parent" }

  coloring = open.coloring(id, costume)
  name = open.ramps[coloring.ramp].name
  match coloring.source {
    some(source) if source == id => name
    some(source) => "{name}, from {open.rig.parts[source].art.name}"
    none => "{name}, the first ramp"
  }
}

view RampSelect(chosen: RampId?, unchosen: Str, on.pick: RampId?, ...select) {
  <select value={chosen.map(id => "{id}") else "none"} on.change={on.pick(value.to_int())} ...>
    <option value="none">{unchosen}</option>
    for id, option in document.current.ramps key id { <option value="{id}">{option.name}</option> }
  </select>
}
