// Opens and downloads whole projects, and takes parts from them.
import widgets/dialog
import widgets/toasts
import ../intake { Intake }
import ../project { Project }
import ../project_file
import ./bench
import ./document

pub fn download_text(name: Str, content_type: Str, text: Str) {
  Files.download(Files.from_bytes(name, content_type, text.bytes))
}

pub fn download_project() {
  open = document.current
  download_text("{open.title}.sprite.json", "application/json", project_file.write(open))
}

pub action open_file(file: File) {
  queue if running

  text = (await Files.read_text(file)) else ""
  match project_file.read(text) {
    some(opened) => switch_to(opened)
    none => toasts.show("{Files.name(file)} isn't a project that this page can open.", kind: :error)
  }
}

// It asks first, since Undo doesn't outlast a reload.
pub action switch_to(next: Project) {
  queue if running

  is_sure = await dialog.confirm(
    "Replace {document.current.title} with {next.title}?",
    detail: "This browser keeps one project. To keep this one too, cancel and download it first.",
    accept: "Replace",
  )
  if not is_sure { return }
  document.replace_with(next)
  bench.clear()
}

// Gives false, and takes nothing, if another tab has changed the project since it was shown.
pub fn take_in(taken: Intake) -> Bool {
  shown = project_file.write(document.current)
  var is_up_to_date = false
  is_saved = document.change([], it => {
    is_up_to_date = project_file.write(it) == shown
    if is_up_to_date { it = taken.project }
  })

  if is_up_to_date and is_saved { bench.select(taken.top) }
  is_up_to_date
}
