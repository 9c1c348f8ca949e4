// Undo and redo in a field whose text the page also writes. The browser's own history replays its
// edits on whatever text is there by then, even from outside the field, so it's never let run.
import browser
import extra/undo { History }
import ../state/commands { Command }

data Contents { text: Text, selection: (Int, Int) }

// Give the field `on.mount={@typing.watch(element)}` and `on.keydown={@typing.press(event)}`.
// `on.retype` gets the text that's brought back, for which the field sends no `input`.
pub helper typing_undo(on.retype: Text) {
  var history = History<Contents>.new()

  // What the field holds as an edit begins. It's only a step if the edit goes through.
  var before: Contents? = none

  // The text as typing left it. It's none if nothing has been typed since the field was entered.
  var typed: Text? = none

  pub fn watch(field: HTMLElement) {
    field.on_focus(_ => @typed = none)
    field.on_paste(_ => @before = contents_of(field))
    field.on_beforeinput(input => {
      @before = contents_of(field)
      if command_for(input.input_type) is some(command) {
        input.prevent_default()
        if field.matches(":focus") { run(field, command) }
      }
    })

    field.on_input(_ => {
      if @before?.text != @typed { @history.clear() }
      if @before.take() is some(contents) { @history.record(contents) }
      @typed = contents_of(field).text
    })
  }

  pub fn press(key: KeyEvent) {
    field = browser.event_of(key.handle)?.target?.as<HTMLElement>() else return
    if key.in_text_field and commands.undo_or_redo(key) is some(command) { run(field, command) }
  }

  fn run(field: HTMLElement, command: Command) {
    var contents = contents_of(field)

    // Typing also ends when the page writes other text, as it does for a finger's stroke.
    if contents.text != @typed {
      @typed = none
      return command.run()
    }

    is_changed = if command == :undo {
      @history.undo(edit contents)
    } else {
      @history.redo(edit contents)
    }

    if not is_changed { return }
    fill(field, contents)
    @typed = contents.text
    on.retype(contents.text)
  }
}

// These come from the browser's menus, and from keys that were pressed elsewhere.
table command_for(input_type: Str) -> Command? {
  "historyUndo" => :undo
  "historyRedo" => :redo
  else          => none
}

fn contents_of(field: HTMLElement) -> Contents {
  if field.as<HTMLTextAreaElement>() is some(area) {
    return Contents { text: area.value, selection: (area.selection_start, area.selection_end) }
  }

  // A color has no selection.
  line = field.as<HTMLInputElement>() else panic("a field is a textarea or an input")
  Contents { text: line.value, selection: (line.selection_start else 0, line.selection_end else 0) }
}

fn fill(field: HTMLElement, contents: Contents) {
  (start, end) = contents.selection
  if field.as<HTMLTextAreaElement>() is some(area) {
    area.value = contents.text
    area.set_selection_range(start, end)
  } else if field.as<HTMLInputElement>() is some(line) {
    line.value = contents.text
    line.set_selection_range(start, end)
  }
}
