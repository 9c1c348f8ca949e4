// The project's ramps, which every part shares.
import colors
import icons { Icon }
import ../parts { RampId }
import ../ramp { Ramp, shade_count }
import ../state/document
import ../state/ramps
import ./buttons { IconButton }
import ./text_field { TextField }

pub view RampsPanel(in_use: RampId) {
  var middle = colors.rgb(24, 160, 170)

  <p class="hint">
    "Change a shade, and every branch that wears the ramp follows. Shades sort themselves from dark to light."
  </p>
  <ul>
    for id, each_ramp in document.current.ramps key id {
      <RampRow id={id} shown={each_ramp} is_in_use={id == in_use}/>
    }
  </ul>
  <div class="row">
    <input type="color" aria-label="The new ramp's middle shade" value={edit @middle}/>
    <button on.click={ramps.add(@middle)}>
      <Icon name={icons.plus}/>"Add a ramp from this color"
    </button>
  </div>
}

view RampRow(id: RampId, shown: Ramp, is_in_use: Bool) {
  <li aria-current={is_in_use}>
    <TextField field={:ramp_name(id)} text={shown.name} aria-label="Name of {shown.name}"/>
    <div class="shades">
      for shade in 1..=shade_count {
        <TextField
          field={:shade(id, shade)}
          text="{shown.color(shade)}"
          type="color"
          aria-label="{shown.name} shade {shade}"
        />
      }
    </div>
    if document.current.can_remove_ramp(id) {
      <IconButton icon={icons.x} label="Remove {shown.name}" on.click={ramps.remove(id)}/>
    }
  </li>
}
