// The head's dialogs for setting up a press.
import editing { Draft }
import widgets/dialog
import ../../share/press_details { PressDetails }
import ../../src/press_setup
import ../../src/presses { ShownPress }
import ./form_parts { DialogButtons, Field, NameField }

pub view NewPressDialog(on.close) {
  var draft = Draft<PressDetails>.blank()

  <dialog.Dialog aria-label="New press" on.close={on.close()}>
    <form
      edits={edit @draft}
      key={1}
      on.submit={
        _ = await Server.press_setup.add(form)
        on.close()
      }
    >
      <h2>"New press"</h2>
      <PressFields details={edit @draft}/>
      <DialogButtons accept="Add the press" on.cancel={on.close()}/>
    </form>
  </dialog.Dialog>
}

pub view EditPressDialog(press: ShownPress, on.close) {
  var draft = Draft.of(press.details)

  <dialog.Dialog aria-label="Edit the press" on.close={on.close()}>
    <form
      edits={edit @draft}
      key={press.id}
      on.submit={
        await Server.press_setup.revise(press.id, form)
        on.close()
      }
    >
      <h2>"Edit the press"</h2>
      <PressFields details={edit @draft}/>
      <DialogButtons accept="Save" on.cancel={on.close()}/>
    </form>
  </dialog.Dialog>
}

view PressFields(edit details: Draft<PressDetails>) {
  <NameField label="Name" part="name" value={edit @details.name} required autofocus/>
  <Field label="How many books it holds" type="number" value={edit @details.capacity} required/>
}
