// What can be done to one book, other than moving it.
import editing { Draft }
import icons { Icon }
import widgets/dialog
import ../../share/book_details { overtaken }
import ../../share/direction { isolated }
import ../../src/book_work
import ../../src/books { ShownBook }
import ../../src/notes
import ./book_fields { DetailsFields, FindingField }
import ./form_parts { DialogButtons, NoteField }
import ./look_again
import ./note_dialog { NoteDialog }

type Job = edit_details | report | add_note

pub view BookActions(book: ShownBook) {
  var job: Job? = none

  <div class="row actions">
    if book.may_change {
      <button class="ghost" on.click={@job = :edit_details}>"Edit"</button>
      if book.press is none {
        <button on.click={@job = :report}>"Report on its boards"</button>
      } else {
        <WetButton book={book}/>
      }
    }
    <button on.click={@job = :add_note}>"Add a note"</button>
  </div>
  match @job {
    some(:edit_details) => <EditDialog book={book} on.close={@job = none}/>
    some(:report) => <ReportDialog book={book} on.close={@job = none}/>
    some(:add_note) => <NoteDialog
      heading="Add a note on {isolated(book.details.title)}"
      detail="It goes in this book's history."
      on.add={await Server.notes.add_to_book(book.id, value)}
      on.close={@job = none}
    />
    none => {}
  }
}

pub view WetButton(book: ShownBook, ...button) {
  live decision = look_again.deciding_on(look_again.at_book(book))
  live is_wet = book.placement.is_wet
  live title = book.details.title

  <button
    aria-label={if @is_wet { "Lift the mark from {@title}" } else { "Mark {@title} too wet" }}
    on.click={await @decision.send(seen => await Server.book_work.set_wet(seen, not @is_wet))}
    ...
  >
    <Icon name={if @is_wet { icons.droplet_off } else { icons.droplet }}/>
    if @is_wet { "Lift the mark" } else { "Mark too wet" }
  </button>
}

// This and the next dialog stay with the pressing that was the latest when they opened. It's in
// their forms' keys too, so that typing which the page has kept never goes back on a later one.
view EditDialog(book: ShownBook, on.close) {
  var draft = Draft.of(book.details)
  var begun_on = book.pressing

  <dialog.Dialog aria-label="Edit the book" on.close={on.close()}>
    <form
      edits={edit @draft}
      key="{book.id} {@begun_on}"
      on.submit={
        await Server.book_work.revise(book.id, @begun_on, form)
        on.close()
      }
    >
      <hgroup>
        <h2>"Edit the book"</h2>
        <p>
          "The stage and time are the latest pressing's. The history will show what you changed."
        </p>
      </hgroup>
      <DetailsFields details={edit @draft}/>
      <PressingButtons
        accept="Save"
        is_overtaken={book.pressing != @begun_on}
        on.cancel={on.close()}
      />
    </form>
  </dialog.Dialog>
}

view ReportDialog(book: ShownBook, on.close) {
  var begun_on = book.pressing

  <dialog.Dialog aria-label="Report on {book.details.title}" on.close={on.close()}>
    // allow(unchecked-edit): The fields start blank, and go in a new entry.
    <form
      key="{book.id} {@begun_on}"
      on.submit={
        await Server.book_work.inspect(book.id, @begun_on, form)
        on.close()
      }
    >
      <hgroup>
        <h2>"Report on {isolated(book.details.title)}"</h2>
        <p>"This is about pressing {@begun_on}."</p>
      </hgroup>
      <FindingField/>
      <NoteField/>
      <PressingButtons
        accept="Record it"
        is_overtaken={book.pressing != @begun_on}
        on.cancel={on.close()}
      />
    </form>
  </dialog.Dialog>
}

view PressingButtons(accept: Str, is_overtaken: Bool, on.cancel) {
  if is_overtaken {
    <p class="alert danger overtaken" role="alert">{overtaken}</p>
  }
  <DialogButtons accept={accept} is_allowed={not is_overtaken} on.cancel={on.cancel()}/>
}
