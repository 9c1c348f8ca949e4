import icons { Icon }
import widgets/menus { Menu, MenuItem }
import ../project { Project }
import ../sample/sample
import ../state/document
import ../state/files
import ./form_dialog { NameDialog }

pub view ProjectMenu() {
  var is_renaming = false
  var files_chosen = 0

  <Menu aria-label="Project: {document.current.title}">
    view label() {
      <Icon name={icons.folder}/>
      <span class="title">{document.current.title}</span>
      <Icon name={icons.chevron_down}/>
    }
    <MenuItem on.click={files.download_project()}>"Download the project"</MenuItem>
    <MenuItem on.click={Window.click_match("#project-file", 0)}>"Open a project…"</MenuItem>
    <MenuItem on.click={@is_renaming = true}>"Rename…"</MenuItem>
    <hr/>
    <MenuItem on.click={files.switch_to(Project.blank())}>"Start an empty project"</MenuItem>
    <MenuItem on.click={files.switch_to(sample.project())}>"Start from the sample"</MenuItem>
  </Menu>

  // A new key replaces the field, so that the same file can be chosen again.
  <input
    type="file"
    id="project-file"
    aria-label="Project file"
    accept=".json"
    hidden
    key={@files_chosen}
    on.change={
      for file in event.files { files.open_file(file) }
      @files_chosen += 1
    }
  />
  if @is_renaming {
    <NameDialog
      title="Rename the project"
      name={document.current.title}
      on.accept={document.change(it => it.title = value)}
      on.close={@is_renaming = false}
    />
  }
}
