// The parts that forms share.
import form_state
import widgets/dialog

// An input and its label. If what's typed is refused, Stet puts the reason after the label, inside
// the div.
pub view Field(label: Str, ...input) {<div><label>{label} <input .../></label></div>}

// Without this `min`, the page stops a year such as 0027 itself, and doesn't say which day is the
// earliest. The server's refusal does.
pub view DayField(label: Str, ...input) {
  <div><label>{label} <input type="date" min="0001-01-01" required .../></label></div>
}

pub view LongField(label: Str, ...textarea) {
  <div><label>{label} <textarea ...></textarea></label></div>
}

// Its form has to say `id="dialog-form"`, or the button in FormButtons won't send it. `gone` names
// what the form is about, once that has left the book.
pub view FormDialog(title: Str, gone: Text? = none, on.close, children: view()) {
  // Escape or a click outside may be a slip, and the page keeps nothing from a form that's hidden.
  fn dismiss() {
    may_close = not form_state.is_dirty("dialog-form")
      or await dialog.confirm(
        "Discard your changes?",
        accept: "Discard",
        decline: "Keep editing",
        is_destructive: true,
      )

    if may_close { await on.close() }
  }

  <dialog.Dialog class="form-dialog" aria-label="{title}" on.close={await dismiss()}>
    <h2>{title}</h2>
    if gone is some(name) {
      <p class="alert danger" role="alert">
        "{name} is no longer in the book, so this can't be saved."
      </p>
    }
    children()
  </dialog.Dialog>
}

pub view FormButtons(submit: Str = "Save", on.cancel) {
  <footer>
    <button type="button" on.click={on.cancel()}>"Cancel"</button>
    <button class="primary" form="dialog-form">{submit}</button>
  </footer>
}
