import icons
import widgets/tabs
import ./buttons { CommandButton }
import ./help { Help }
import ./project_menu { ProjectMenu }

pub table Screen | label: Str {
  workbench      | "Workbench"
  sheet          | "All variants"
}

pub view TopBar(edit screen: Screen) {
  <header>
    <h1><img src="/icon.svg" alt="" width="28" height="28"/>"Shared Sprite Part Tree"</h1>
    <tabs.Tabs
      id="screens"
      class="screens"
      aria-label="Screens"
      items={Screen.all}
      selected={@screen}
      on.select={@screen = value}
    >
      view label(tab) { {tab.label} }
    </tabs.Tabs>
    <div class="actions">
      <CommandButton icon={icons.undo_2} command={:undo}/>
      <CommandButton icon={icons.redo_2} command={:redo}/>
      <Help/>
      <ProjectMenu/>
    </div>
  </header>
}
