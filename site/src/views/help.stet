import icons
import widgets/dialog
import widgets/shortcuts
import ../state/commands { Command }
import ./buttons { IconButton }

pub view Help() {
  var is_open = false

  <IconButton icon={icons.info} label="How it works" on.click={@is_open = true}/>
  if @is_open {
    <dialog.Dialog class="help" aria-label="How it works" on.close={@is_open = false}>
      <header>
        <h3>"Draw a part once, and every variant follows"</h3>
        <IconButton icon={icons.x} label="Close" on.click={@is_open = false}/>
      </header>
      <div class="columns">
        <Steps/>
        <div>
          <h2>"Keys, once you've clicked the stage"</h2>
          <shortcuts.Sheet commands={commands.as_shortcuts(Command.all)}/>
        </div>
      </div>
    </dialog.Dialog>
  }
}

view Steps() {
  <ol>
    <li>
      <strong>"Draw"</strong>
      " a part as a small grid. Its characters are shades, from 1 for the darkest to 5 for the lightest."
    </li>
    <li>
      <strong>"Attach"</strong>
      " it to a named point of another part. It then moves, flips and turns with that parent."
    </li>
    <li>
      <strong>"Dress"</strong>
      " a branch in a ramp. Each costume can swap ramps, and leave branches off."
    </li>
    <li><strong>"Pose"</strong>" the parts on the stage. Escape calls off a drag."</li>
    <li>
      <strong>"Check"</strong>
      " the pink marks. Dots outline a part that's completely hidden, and a solid line is where two neighbors' colors merge."
    </li>
    <li>
      <strong>"Share"</strong>
      " the sheet and its credits from All variants. Your work is kept in this browser, so download the project to pass it on. The project menu can also take parts from another member's file."
    </li>
  </ol>
}
