import browser
import ../fields { Field }
import ../names
import ../state/document
import ../state/unsaved_typing
import ./typing_undo { typing_undo }

// Saves what was typed when the field is left or Enter is pressed. It then shows the text that
// was really kept, which is the old one if the new made no sense.
pub view TextField(field: Field, text: Str, ...input) {
  live typing = typing_undo(on.retype: document.type_in(field, value))

  // A field that's taken off the page gets no blur.
  task leave_when_removed {
    on_exit(() => document.leave(field))
    await until false
  }

  <input
    value={unsaved_typing.text_in(field) else text}
    maxlength={names.max_length}
    on.mount={@typing.watch(element)}
    on.keydown={@typing.press(event)}
    on.input={document.type_in(field, value)}
    on.keydown.enter={document.leave(field)}
    on.change={document.leave(field)}
    on.blur={document.leave(field)}
    ...
  />
}
