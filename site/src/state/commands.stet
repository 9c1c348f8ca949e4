// What the toolbars and the keyboard can do. Both read this table, so they can't disagree.
import widgets/shortcuts { Keys }
import ../geometry { Point }
import ./bench
import ./document
import ./history
import ./posing

// Redo has two keys, since some programs use one and some the other.
pub table Command | label: Str                     | keys: List<Keys> {
  undo            | "Undo"                         | ["mod+z"]
  redo            | "Redo"                         | ["mod+shift+z", "mod+y"]
  flip_x          | "Flip left to right"           | ["h"]
  flip_y          | "Flip top to bottom"           | ["v"]
  flip_x_in_place | "Flip left to right in place"  | ["shift+h"]
  flip_y_in_place | "Flip top to bottom in place"  | ["shift+v"]
  turn            | "Turn a quarter"               | ["r"]
  behind          | "Draw behind its parent"       | ["b"]
  snap            | "Snap to its attachment point" | ["s"]
  left            | "Nudge left"                   | ["left"]
  right           | "Nudge right"                  | ["right"]
  up              | "Nudge up"                     | ["up"]
  down            | "Nudge down"                   | ["down"]
}

// The keys that a button's tooltip shows. It leaves out any that depend on the device.
pub fn Command.tip_keys(self) -> Text? {
  first = @keys[0]
  if first.strip_prefix("shift+") is some(key) { return "Shift+{key.upper_ascii()}" }
  if first.size == 1 { first.upper_ascii() } else { none }
}

pub fn Command.is_available(self) -> Bool {
  match self {
    :undo => history.can_undo
    :redo => history.can_redo
    :behind => bench.selected_part?.joint is not none
    else => bench.selected is not none
  }
}

pub fn Command.run(self) {
  if not @is_available() { return }
  match self {
    :undo => document.step(:back)
    :redo => document.step(:forward)
    :flip_x => posing.move(:flip_x)
    :flip_y => posing.move(:flip_y)
    :flip_x_in_place => posing.flip_in_place(:left_to_right)
    :flip_y_in_place => posing.flip_in_place(:top_to_bottom)
    :turn => posing.move(:turn)
    :behind => posing.toggle_behind()
    :snap => posing.snap()
    :left => posing.move(:shift(Point(-1, 0)))
    :right => posing.move(:shift(Point(1, 0)))
    :up => posing.move(:shift(Point(0, -1)))
    :down => posing.move(:shift(Point(0, 1)))
  }
}

pub const anywhere: List<Command> = [:undo, :redo]

// These need the focus to be on the stage, since the tree and the tabs have their own keys.
pub const on_stage: List<Command> = Command.all.filter(command => not anywhere.has(command))

pub fn as_shortcuts(commands: [Command]) -> List<shortcuts.Command<Command>> {
  commands.flat_map(it => it.keys.map(keys => shortcuts.Command { id: it, label: it.label, keys }))
}

var listener = shortcuts.Listener()

pub fn press(key: KeyEvent, commands: [Command]) {
  if @listener.press(key, as_shortcuts(commands)) is some(command) { command.run() }
}

// For a text field, whose keys `press` leaves alone. The browser won't act on a key that this
// finds.
pub fn undo_or_redo(key: KeyEvent) -> Command? {
  @listener.press(KeyEvent { ..key, in_text_field: false }, as_shortcuts(anywhere))
}
