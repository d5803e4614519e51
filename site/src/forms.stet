// What the forms share.
import locale
import widgets/dialog
import ./layout { Field }

pub view FormDialog(title: Str, on.close, children: view()) {
  <dialog.Dialog class="form-dialog" aria-label={title} on.close={on.close()}>
    <div class="stack">
      <h2>{title}</h2>
      children()
    </div>
  </dialog.Dialog>
}

pub view Buttons(submit: Str, on.cancel) {
  <footer>
    <button class="primary">{submit}</button>
    <button type="button" class="ghost" on.click={on.cancel()}>"Cancel"</button>
  </footer>
}

// The day on which something happened, which starts as the user's today.
pub view DayField(label: Str) {
  var today = locale.local_date(Clock.now())

  <Field label={label} name="day" type="date" value={@today} required/>
}

pub view NoteField() {
  <div>
    <label>
      "Note"
      <textarea name="note" placeholder="What they said, and where (optional)"></textarea>
    </label>
  </div>
}
