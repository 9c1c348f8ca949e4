// The forms that add a part, and that change its name or its artist.
import widgets/combobox { Combobox }
import ../names
import ../parts { Art, Joint, PartId }
import ../state/bench
import ../state/cast { Label }
import ../state/document
import ./form_dialog { FormDialog }
import ./joint_select { JointSelect }

pub view NewPartDialog(on.close) {
  var typed = Label { name: "", artist: "" }
  var wanted: Joint? = bench.selected.map(id => document.current.rig.joints_of(id)[0])
  var is_for_one_costume = false

  live joints = document.current.rig.joints()
  live joint: Joint? = if document.current.rig.has_joint(@wanted) { @wanted } else { none }

  <FormDialog
    title="A new part"
    accept="Add"
    is_ready={tidied(@typed) is not none}
    on.accept={cast.add(tidied(@typed) else return, @joint, @is_for_one_costume)}
    on.close={on.close()}
  >
    <LabelFields label={edit @typed}/>
    <label>
      "Hangs from" <JointSelect joints={@joints} chosen={@joint} on.pick={@wanted = value}/>
    </label>
    <label>
      <input type="checkbox" checked={edit @is_for_one_costume}/>
      "Wear it only in {document.current.costumes[bench.variant.costume].name}"
    </label>
  </FormDialog>
}

pub view RelabelDialog(id: PartId, art: Art, on.close) {
  var opened = Label { name: art.name, artist: art.artist }
  var typed = @opened

  fn save() {
    name = names.if_changed(@typed.name, @opened.name)
    cast.relabel(id, name, names.if_changed(@typed.artist, @opened.artist))
  }

  <FormDialog
    title="Name and artist"
    accept="Save"
    is_ready={tidied(@typed) is not none}
    on.accept={save()}
    on.close={on.close()}
  >
    <LabelFields label={edit @typed}/>
  </FormDialog>
}

view LabelFields(edit label: Label) {
  live suggestions = cast.artists().filter(artist => {
    artist != @label.artist and names.key_of(artist).contains(names.key_of(@label.artist))
  })

  <label>"Name" <input value={edit @label.name} maxlength={names.max_length} autofocus/></label>
  <label>
    "Artist"
    <Combobox
      aria-label="Artist"
      text={@label.artist}
      options={@suggestions}
      maxlength={names.max_length}
      on.input={@label.artist = value}
      on.pick={@label.artist = value}
    >
      view row(artist) { {artist} }
    </Combobox>
  </label>
}

fn tidied(typed: Label) -> Label? {
  Label { name: try names.tidy(typed.name), artist: try names.tidy(typed.artist) }
}
