// Asks for another member's file, a branch of it, and where in this project that's to go.
import icons { Icon }
import uploads { FileButton }
import extra/tree_view
import widgets/dialog
import ../intake
import ../parts { Joint, PartId }
import ../project { Project }
import ../project_file
import ../state/bench
import ../state/document
import ../state/files
import ./intake_preview { Preview }
import ./joint_select { JointSelect }
import ./part_tree { items_under }
import ./sprite { Thumbnail }

type Offer = waiting | refused(reason: Text) | opened(file: Project, first: PartId)

pub view IntakeDialog(on.close) {
  var offer = Offer.waiting
  var file_name = ""
  var files_read = 0

  action read(file: File) {
    restart if running

    text = (await Files.read_text(file)) else ""
    @offer = offer_in(text)
    @file_name = Files.name(file)
    @files_read += 1
  }

  <dialog.AlertDialog
    role="dialog"
    class="intake"
    class.wide={@offer is :opened(_, _)}
    aria-label="Take parts from a file"
    on.close={on.close()}
  >
    <h3>"Take parts from a file"</h3>
    <div class="source">
      <FileButton
        accept=".json"
        multiple={false}
        autofocus
        on.files={for file in value { read(file) }}
      >
        <Icon name={icons.file_up}/>"Choose a file…"
      </FileButton>
      <span class="muted">{@file_name}</span>
    </div>
    if @offer is :opened(file, first) {
      <Choices key={@files_read} file={file} first={first} on.close={on.close()}/>
    } else {
      if @offer is :refused(reason) {
        <p class="alert danger" role="alert">"Nothing can be taken from this file. {reason}"</p>
      } else {
        <p class="hint">
          "Choose a project that a member has downloaded. Nothing of yours is deleted."
        </p>
      }
      <footer><button on.click={on.close()}>"Cancel"</button></footer>
    }
  </dialog.AlertDialog>
}

fn offer_in(text: Str) -> Offer {
  file = project_file.parse(text) catch flaw { return :refused(flaw.message()) }
  first = file.rig.children(none).first() else return :refused("It has no parts.")
  :opened(file, first)
}

view Choices(file: Project, first: PartId, on.close) {
  var top = first
  var wanted_joint: Joint? = bench.selected.map(id => document.current.rig.joints_of(id)[0])
  var was_overtaken = false

  live joints = document.current.rig.joints()
  live joint: Joint? = if document.current.rig.has_joint(@wanted_joint) {
    @wanted_joint
  } else {
    none
  }

  live taken = intake.add(document.current, file, @top, @joint)
  live flaw = project_file.flaw_in(@taken.project)

  fn confirm() {
    if files.take_in(copy @taken) { on.close() } else { @was_overtaken = true }
  }

  <div class="sides">
    <div class="choices">
      <FileTree file={file} top={edit @top}/>
      <label>
        "Hang it from"
        <JointSelect joints={@joints} chosen={@joint} on.pick={@wanted_joint = value}/>
      </label>
    </div>
    <Preview file={file} taken={@taken} is_refused={@flaw is not none}/>
  </div>
  <footer>
    if @flaw is some(flaw) {
      <p class="danger" role="alert">"Nothing can be taken this way. {flaw.message()}"</p>
    } else if @was_overtaken {
      <p class="warning" role="alert">"Another tab has just changed the project, so look again."</p>
    }
    <button on.click={on.close()}>"Cancel"</button>
    <button class="primary" disabled={@flaw is not none} on.click={confirm()}>"Add"</button>
  </footer>
}

view FileTree(file: Project, edit top: PartId) {
  live items = items_under(file.rig, none)

  <h2>"Choose a part of {file.title}"</h2>
  <tree_view.Tree
    items={@items}
    label="The file's parts"
    class="offered"
    selected="{@top}"
    selects_branches
    on.select={@top = value.to_int() else panic("a row's id is its part's")}
  >
    view text(row) {
      if row.id.to_int() is some(id) {
        <span class="offer">
          <Thumbnail project={file} id={id} costume={0}/>
          <span class="label">{row.label}</span>
          <small class="muted">{file.rig.parts[id].art.artist}</small>
        </span>
      }
    }
  </tree_view.Tree>
}
