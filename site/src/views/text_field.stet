import ../names

// Reports what was typed when the field is left or Enter is pressed. It then shows the text that
// was really kept, which is the old one if the field was blank.
pub view TextField(text: Str, on.commit: Text, ...input) {
  var typed: Text? = none

  fn finish() {
    entered = replace(edit @typed, none) else return
    on.commit(names.tidy(entered) else return)
  }

  <input
    value={@typed else text}
    maxlength={names.max_length}
    on.input={@typed = value}
    on.keydown.enter={finish()}
    on.blur={finish()}
    ...
  />
}
