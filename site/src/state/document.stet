// The open project, which is saved in the browser. Every change to it goes through this file.
import storage
import ../project { Project }
import ../sample/sample

live saved = storage.slot("project", sample.project())

pub live current: Project = @saved.value
