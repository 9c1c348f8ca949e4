import widgets/dialog
import widgets/tabs
import widgets/toasts
import widgets/tooltips
import ./project { Variant }
import ./state/bench
import ./state/commands
import ./state/document
import ./state/draft
import ./state/scrolling
import ./state/unreadable
import ./views/sheet_screen { SheetScreen }
import ./views/top_bar { Screen, TopBar }
import ./views/workbench { Workbench }

var screen = Screen.workbench

view Page() {
  // A draft outlasts its pointer only if the surface that it was begun on has gone.
  <div
    class="app dark"
    style.--held-at="{scrolling.held_at}px"
    on.keydown={press(event)}
    on.pointerup={draft.drop()}
  >
    <TopBar screen={edit @screen}/>
    if unreadable.current_save is some(text) {
      <p class="alert warning" role="alert">
        "The project that this browser saved can't be read, so this is the sample."
        <button class="link" on.click={unreadable.download(text)}>"Download that save"</button>
      </p>
    }
    <main>
      <tabs.Panel id="screens">
        match @screen {
          :workbench => <Workbench/>
          :sheet => <SheetScreen on.open={put_on_bench(value)}/>
        }
      </tabs.Panel>
    </main>
    <dialog.ConfirmDialog/>
    <toasts.ToastList/>
    <tooltips.Tooltips/>
  </div>
}

fn put_on_bench(variant: Variant) {
  bench.show(variant)
  @screen = :workbench
  Window.focus("stage")
}

fn press(key: KeyEvent) {
  if key.key == "Escape" { draft.drop() }
  commands.press(key, commands.anywhere)
}

// A button that's let go in another window is never reported.
task drop_abandoned_draft {
  loop {
    await Window.wait_for(["blur"])
    draft.drop()
  }
}
