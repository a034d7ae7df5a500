// What can be done to one book, other than moving it.
import calls
import editing { Draft }
import icons { Icon }
import widgets/dialog
import ../../src/book_work
import ../../src/books { ShownBook }
import ../../src/notes
import ./book_fields { DetailsFields, FindingField }
import ./layout { DialogButtons, NoteField }
import ./note_dialog { NoteDialog }

type Job = edit_details | inspect | add_note

pub view BookActions(book: ShownBook) {
  var job: Job? = none

  <div class="row actions">
    if book.may_change {
      <button class="ghost" on.click={@job = :edit_details}>"Edit"</button>
      if book.press is none {
        <button on.click={@job = :inspect}>"Report on its boards"</button>
      } else {
        <WetButton book={book}/>
      }
    }
    <button on.click={@job = :add_note}>"Add a note"</button>
  </div>
  match @job {
    some(:edit_details) => <EditDialog book={book} on.close={@job = none}/>
    some(:inspect) => <InspectDialog book={book} on.close={@job = none}/>
    some(:add_note) => <NoteDialog
      heading="Add a note on {book.details.title}"
      detail="It goes in this book's history."
      on.add={await Server.notes.add_to_book(book.id, value)}
      on.close={@job = none}
    />
    none => {}
  }
}

pub view WetButton(book: ShownBook, ...button) {
  live decision = calls.deciding_on(book.placement)
  live is_wet = book.placement.is_wet
  live title = book.details.title

  <button
    aria-label={if @is_wet { "Lift the mark from {@title}" } else { "Mark {@title} too wet" }}
    on.click={await Server.book_work.set_wet(@decision.seen, not @is_wet)}
    ...
  >
    <Icon name={if @is_wet { icons.droplet_off } else { icons.droplet }}/>
    if @is_wet { "Lift the mark" } else { "Mark too wet" }
  </button>
}

view EditDialog(book: ShownBook, on.close) {
  var draft = Draft.of(book.details)

  <dialog.Dialog aria-label="Edit the book" on.close={on.close()}>
    <form
      edits={edit @draft}
      key={book.id}
      on.submit={
        await Server.book_work.revise(book.id, form)
        on.close()
      }
    >
      <hgroup><h2>"Edit the book"</h2><p>"The history will show what you changed."</p></hgroup>
      <DetailsFields details={edit @draft}/>
      <DialogButtons accept="Save" on.cancel={on.close()}/>
    </form>
  </dialog.Dialog>
}

view InspectDialog(book: ShownBook, on.close) {
  <dialog.Dialog aria-label="Report on {book.details.title}" on.close={on.close()}>
    <form
      on.submit={
        await Server.book_work.inspect(book.id, form)
        on.close()
      }
    >
      <h2>"Report on {book.details.title}"</h2>
      <FindingField/>
      <NoteField/>
      <DialogButtons accept="Record it" on.cancel={on.close()}/>
    </form>
  </dialog.Dialog>
}
