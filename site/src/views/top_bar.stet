import icons
import ./buttons { CommandButton }

pub view TopBar() {
  <header>
    <h1><img src="/icon.svg" alt="" width="28" height="28"/>"Shared Sprite Part Tree"</h1>
    <div class="actions">
      <CommandButton icon={icons.undo_2} command={:undo}/>
      <CommandButton icon={icons.redo_2} command={:redo}/>
    </div>
  </header>
}
