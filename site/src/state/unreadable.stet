// The saves that this browser holds and the page can't read, so that they can be handed back.
import storage
import ./document
import ./draft
import ./files
import ./stored

// The slot leaves such a save where it is until the next one. It then moves it to this key, or if
// that's taken, to "project.unread.2" and so on.
const set_aside_key = "{stored.storage_key}.unread"

// The one that the sample is standing in for.
pub var current_save: Text? = none

// All of them, oldest first.
pub var saves = List<Text>()

live other_tabs = storage.watch(stored.storage_key, on.outside_change: look_again())

// This waits out a drag, or the warning would take the picture with it as it went.
task follow_saves {
  run while not draft.is_open
  restart on stored.revision, stored.is_unreadable

  loop {
    look_again()

    // A tab that has slept has heard nothing.
    await Window.wait_for(["visibilitychange", "pageshow"])
  }
}

fn look_again() {
  keys = Storage.keys(:local).filter(key => key.starts_with(set_aside_key))
  @saves = keys.sorted_by(key => (key.size, key[..])).filter_map(key => Storage.get(:local, key))
  @current_save = if stored.is_unreadable { Storage.get(:local, stored.storage_key) } else { none }
  if @current_save is some(text) and not @saves.has(text) { @saves.push(text) }
}

pub fn download(text: Str) {
  files.download_text("Unreadable save.sprite.json", "application/json", text)
}
