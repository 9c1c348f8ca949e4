// Opens and downloads whole projects.
import widgets/dialog
import widgets/toasts
import ../project { Project }
import ../project_file
import ./bench
import ./document

pub fn download_text(name: Str, content_type: Str, text: Str) {
  Files.download(Files.from_bytes(name, content_type, text.bytes))
}

pub fn download_project() {
  open = document.current
  download_text("{open.title}.sprite.json", "application/json", project_file.write(open))
}

pub action open_file(file: File) {
  queue if running

  text = (await Files.read_text(file)) else ""
  match project_file.read(text) {
    some(opened) => switch_to(opened)
    none => toasts.show("{Files.name(file)} isn't a project that this page can open.", kind: :error)
  }
}

// It asks first, since Undo doesn't outlast a reload.
pub action switch_to(next: Project) {
  queue if running

  is_sure = await dialog.confirm(
    "Replace {document.current.title} with {next.title}?",
    detail: "This browser keeps one project. To keep this one too, cancel and download it first.",
    accept: "Replace",
  )
  if not is_sure { return }
  document.replace_with(next)
  bench.clear()
}
