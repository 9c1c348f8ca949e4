// Asks for another member's file, a branch of it, and where in this project that's to go.
import icons { Icon }
import uploads { FileButton }
import extra/tree_view
import widgets/dialog
import ../intake { Intake }
import ../names { is_same_name }
import ../parts { AnchorId, Joint, PartId }
import ../project { Project }
import ../project_file
import ../state/bench
import ../state/document
import ../state/files
import ../state/stored
import ../subject { Identity }
import ./intake_preview { Preview }
import ./joint_select { JointSelect }
import ./part_tree { items_under }
import ./sprite { Thumbnail }

type Offer = waiting | refused(reason: Text) | opened(file: Project, first: PartId)

pub view IntakeDialog(on.close) {
  var offer = Offer.waiting
  var file_name = ""
  var files_read = 0

  action read(file: File) {
    restart if running

    text = (await Files.read_text(file)) else ""
    @offer = offer_in(text)
    @file_name = Files.name(file)
    @files_read += 1
  }

  <dialog.AlertDialog
    role="dialog"
    class="intake"
    class.wide={@offer is :opened(_, _)}
    aria-label="Take parts from a file"
    on.close={on.close()}
  >
    <h3>"Take parts from a file"</h3>
    <div class="source">
      <FileButton
        accept=".json"
        multiple={false}
        autofocus
        on.files={for file in value { read(file) }}
      >
        <Icon name={icons.file_up}/>"Choose a file…"
      </FileButton>
      <span class="muted">{@file_name}</span>
    </div>
    if @offer is :opened(file, first) {
      <Choices key={@files_read} file={file} first={first} on.close={on.close()}/>
    } else {
      if @offer is :refused(reason) {
        <p class="alert danger" role="alert">"Nothing can be taken from this file. {reason}"</p>
      } else {
        <p class="hint">
          "Choose a project that a member has downloaded. Nothing of yours is deleted."
        </p>
      }
      <footer><button on.click={on.close()}>"Cancel"</button></footer>
    }
  </dialog.AlertDialog>
}

fn offer_in(text: Str) -> Offer {
  file = project_file.parse(text) catch flaw { return :refused(flaw.message()) }
  first = file.rig.children(none).first() else return :refused("It has no parts.")
  :opened(file, first)
}

// While the dialog is open, another tab may delete a part that was chosen, or give its id to
// another.
fn chosen(id: PartId) -> Identity { stored.identify(:part(id)) }

fn if_there(wanted: Identity?) -> PartId? {
  if wanted is some(part) and stored.still_has(part) { part.subject.part_id() } else { none }
}

view Choices(file: Project, first: PartId, on.close) {
  var top = first
  var is_update = false
  var wanted_parent: Identity? = bench.selected.map(id => chosen(id))
  var wanted_anchor: AnchorId? = bench.selected_part?.art.anchors.keys().first()
  var wanted_target: Identity? = none
  var kept = List<Identity>()
  var was_overtaken = false

  live mine = document.current
  live joint: Joint? = {
    wanted = if_there(@wanted_parent).map(parent => Joint { parent, anchor: @wanted_anchor })
    if @mine.rig.has_joint(wanted) { wanted } else { none }
  }

  live target: PartId? = match @wanted_target {
    some(wanted) => if_there(wanted)
    none => namesake_of(file.rig.name_of(@top))
  }

  live unticked = @kept.filter_map(it => if_there(it))
  live taken: Intake? = if @is_update {
    @target.map(id => intake.update(@mine, file, @top, id, @unticked))
  } else {
    intake.add(@mine, file, @top, @joint)
  }

  live flaw = if @taken is some(taken) { project_file.flaw_in(taken.project) } else { none }
  live changes_nothing = @taken is some(taken) and taken.project == @mine

  fn hang_from(picked: Joint?) {
    (@wanted_parent, @wanted_anchor) = (picked.map(it => chosen(it.parent)), picked?.anchor)
  }

  fn toggle(id: PartId) {
    if @unticked.has(id) { @kept.retain(it => it != chosen(id)) } else { @kept.push(chosen(id)) }
  }

  fn confirm() {
    if files.take_in(copy (@taken else return)) { on.close() } else { @was_overtaken = true }
  }

  <div class="sides">
    <div class="choices">
      <FileTree file={file} top={edit @top}/>
      <Ways is_update={edit @is_update}/>
      if @is_update {
        <TargetSelect target={@target} on.pick={@wanted_target = chosen(value)}/>
      } else {
        <label>
          "Hang it from"
          <JointSelect joints={@mine.rig.joints()} chosen={@joint} on.pick={hang_from(value)}/>
        </label>
      }
    </div>
    if @taken is some(taken) {
      <Preview
        file={file}
        taken={taken}
        unticked={@unticked}
        is_refused={@flaw is not none}
        on.toggle={toggle(value)}
      />
    }
  </div>
  <footer>
    if @flaw is some(flaw) {
      <p class="danger" role="alert">"Nothing can be taken this way. {flaw.message()}"</p>
    } else if @taken is none {
      <p role="status">"Choose the part of yours to update."</p>
    } else if @changes_nothing {
      <p role="status">"There's nothing to change."</p>
    } else if @was_overtaken {
      <p class="warning" role="alert">"Another tab has just changed the project, so look again."</p>
    }
    <button on.click={on.close()}>"Cancel"</button>
    <button
      class="primary"
      disabled={@taken is none or @flaw is not none or @changes_nothing}
      on.click={confirm()}
    >
      if @is_update { "Update" } else { "Add" }
    </button>
  </footer>
}

// The part to update until one is picked. Of several, that's the selected one or else the first.
fn namesake_of(name: Str) -> PartId? {
  ids = document.current.rig.descendants(none).filter(id => is_same_name(bench.name_of(id), name))
  ids.first_where(id => id == bench.selected) else ids.first()
}

view Ways(edit is_update: Bool) {
  <div class="ways" role="radiogroup" aria-label="What to do with it">
    <label>
      <input type="radio" name="way" checked={not @is_update} on.change={@is_update = false}/>
      "Add it"
    </label>
    <label>
      <input
        type="radio"
        name="way"
        checked={@is_update}
        disabled={document.current.rig.parts.is_empty()}
        on.change={@is_update = true}
      />
      "Update one of my parts from it"
    </label>
  </div>
}

view TargetSelect(target: PartId?, on.pick: PartId) {
  <label>
    "My part to update"
    <select
      value={target.map(id => "{id}") else "none"}
      on.change={if value.to_int() is some(id) { on.pick(id) }}
    >
      if target is none { <option value="none">"Choose…"</option> }
      for id in document.current.rig.descendants(none) {
        <option value="{id}">{document.current.rig.name_with_parent(id)}</option>
      }
    </select>
  </label>
}

view FileTree(file: Project, edit top: PartId) {
  live items = items_under(file.rig, none)

  <h2>"Choose a part of {file.title}"</h2>
  <tree_view.Tree
    items={@items}
    label="The file's parts"
    class="offered"
    selected="{@top}"
    selects_branches
    on.select={@top = value.to_int() else panic("a row's id is its part's")}
  >
    view text(row) {
      if row.id.to_int() is some(id) {
        <span class="offer">
          <Thumbnail project={file} id={id} costume={0}/>
          <span class="label">{row.label}</span>
          <small class="muted">{file.rig.parts[id].art.artist}</small>
        </span>
      }
    }
  </tree_view.Tree>
}
