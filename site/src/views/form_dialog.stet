import widgets/dialog
import ../names

var open_forms = 0

pub live is_any_open = @open_forms > 0

// A click outside doesn't close it, so a half-filled form isn't lost by a slip.
pub view FormDialog(
  title: Str,
  accept: Str,
  is_ready: Bool,
  children: view(),
  on.accept,
  on.close,
) {
  task count_while_open {
    @open_forms += 1
    on_exit(() => @open_forms -= 1)
    await until false
  }

  <dialog.AlertDialog role="dialog" aria-label={title} on.close={on.close()}>
    <form
      on.submit={
        on.accept()
        on.close()
      }
    >
      <h3>{title}</h3>
      children()
      <footer>
        <button type="button" on.click={on.close()}>"Cancel"</button>
        <button class="primary" disabled={not is_ready}>{accept}</button>
      </footer>
    </form>
  </dialog.AlertDialog>
}

pub view NameDialog(title: Str, name: Str = "", hint: Str = "", on.accept: Text, on.close) {
  var typed: Text = name

  <FormDialog
    title={title}
    accept="Save"
    is_ready={names.tidy(@typed) is not none}
    on.accept={on.accept(names.tidy(@typed) else return)}
    on.close={on.close()}
  >
    <label>"Name" <input value={edit @typed} maxlength={names.max_length} autofocus/></label>
    if not hint.is_empty() { <p class="hint">{hint}</p> }
  </FormDialog>
}
