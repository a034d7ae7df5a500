// The head's dialogs for setting up a press.
import editing { Draft }
import widgets/dialog
import ../../share/press_details { PressDetails }
import ../../src/press_setup
import ./layout { DialogButtons, Field }

pub view NewPressDialog(on.close) {
  var draft = Draft<PressDetails>.blank()

  <dialog.Dialog aria-label="New press" on.close={on.close()}>
    <form
      edits={edit @draft}
      key={1}
      on.submit={
        _ = await Server.press_setup.add(form)
        on.close()
      }
    >
      <h2>"New press"</h2>
      <PressFields details={edit @draft}/>
      <DialogButtons accept="Add the press" on.cancel={on.close()}/>
    </form>
  </dialog.Dialog>
}

view PressFields(edit details: Draft<PressDetails>) {
  <Field label="Name" value={edit @details.name} required autofocus/>
  <Field label="How many books it holds" type="number" value={edit @details.capacity} required/>
}
