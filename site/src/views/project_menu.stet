import icons { Icon }
import uploads { FileButton }
import widgets/menus { Menu, MenuItem }
import ../project { Project }
import ../sample/sample
import ../state/document
import ../state/files
import ../state/unreadable
import ./form_dialog { NameDialog }
import ./intake_dialog { IntakeDialog }

pub view ProjectMenu() {
  var is_renaming = false
  var is_taking_parts = false

  <FileButton
    class="ghost icon"
    aria-label="Open a project"
    data-tip="Open a project"
    accept=".json"
    multiple={false}
    on.files={for file in value { files.open_file(file) }}
  >
    <Icon name={icons.file_up}/>
  </FileButton>
  <Menu aria-label="Project: {document.current.title}">
    view label() {
      <Icon name={icons.folder}/>
      <span class="title">{document.current.title}</span>
      <Icon name={icons.chevron_down}/>
    }
    <MenuItem on.click={files.download_project()}>"Download the project"</MenuItem>
    for at, text in unreadable.saves key at {
      <MenuItem on.click={unreadable.download(text)}>
        if unreadable.saves.size == 1 {
          "Download the unreadable save"
        } else {
          "Download unreadable save {at + 1} of {unreadable.saves.size}"
        }
      </MenuItem>
    }
    <MenuItem on.click={@is_taking_parts = true}>"Take parts from a file…"</MenuItem>
    <MenuItem on.click={@is_renaming = true}>"Rename…"</MenuItem>
    <hr/>
    <MenuItem on.click={files.switch_to(Project.blank())}>"Start an empty project"</MenuItem>
    <MenuItem on.click={files.switch_to(sample.project())}>"Start from the sample"</MenuItem>
  </Menu>

  if @is_taking_parts { <IntakeDialog on.close={@is_taking_parts = false}/> }
  if @is_renaming {
    <NameDialog
      title="Rename the project"
      name={document.current.title}
      on.accept={document.change([], it => it.title = value)}
      on.close={@is_renaming = false}
    />
  }
}
