// Asks for a note to add to the history.
import widgets/dialog
import ../../share/events { Remark }
import ./form_parts { DialogButtons }

pub view NoteDialog(heading: Str, detail: Str, on.add: Remark, on.close) {
  fn add(note: Remark) {
    await on.add(note)
    await on.close()
  }

  <dialog.Dialog aria-label={heading} on.close={on.close()}>
    <form on.submit={await add(form)}>
      <hgroup><h2>{heading}</h2><p>{detail}</p></hgroup>
      <div>
        <label>
          "Your note"
          <textarea name="note" required autofocus></textarea>
        </label>
      </div>
      <p class="muted">"It will have your name on it, and can't be erased."</p>
      <DialogButtons accept="Add the note" on.cancel={on.close()}/>
    </form>
  </dialog.Dialog>
}
