import widgets/toasts
import widgets/tooltips
import ./state/commands
import ./state/document
import ./views/top_bar { TopBar }
import ./views/workbench { Workbench }

view Page() {
  // A draft outlasts its pointer only if the surface that it was begun on has gone.
  <div class="app dark" on.keydown={press(event)} on.pointerup={document.drop_draft()}>
    <TopBar/>
    <main><Workbench/></main>
    <toasts.ToastList/>
    <tooltips.Tooltips/>
  </div>
}

fn press(key: KeyEvent) {
  if key.key == "Escape" { document.drop_draft() }
  commands.press(key, commands.anywhere)
}

// A button that's let go in another window is never reported.
task drop_abandoned_draft {
  loop {
    await Window.wait_for(["blur"])
    document.drop_draft()
  }
}
