import widgets/dialog
import ../names
import ../state/document

var open_forms = 0

pub live is_any_open = @open_forms > 0

// A click outside doesn't close it, so a half-filled form isn't lost by a slip.
pub view FormDialog(
  title: Str,
  accept: Str,
  is_ready: Bool,
  children: view(),
  on.accept,
  on.close,
) {
  task count_while_open {
    @open_forms += 1
    on_exit(() => @open_forms -= 1)
    await until false
  }

  <dialog.AlertDialog role="dialog" aria-label={title} on.close={on.close()}>
    <form
      on.submit={
        on.accept()
        on.close()
      }
    >
      <h3>{title}</h3>
      children()
      <footer>
        <button type="button" on.click={on.close()}>"Cancel"</button>
        <button class="primary" disabled={not is_ready}>{accept}</button>
      </footer>
    </form>
  </dialog.AlertDialog>
}

// A name that's left as it opened isn't passed on.
pub view NameDialog(title: Str, name: Str = "", hint: Str = "", on.accept: Text, on.close) {
  var opened: Text = name
  var typed: Text = name

  <FormDialog
    title={title}
    accept="Save"
    is_ready={names.tidy(@typed) is not none}
    on.accept={on.accept(names.if_changed(@typed, @opened) else return document.catch_up())}
    on.close={on.close()}
  >
    <label>"Name" <input value={edit @typed} maxlength={names.max_length} autofocus/></label>
    if not hint.is_empty() { <p class="hint">{hint}</p> }
  </FormDialog>
}
