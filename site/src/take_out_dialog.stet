// Taking a book out of a press that's open.
import icons { Icon }
import widgets/dialog
import widgets/toasts
import ../../share/book_details { Finding }
import ../../share/direction { isolated }
import ../../share/events { Note }
import ../../src/book_work
import ../../src/books { ShownBook }
import ../../src/presses { ShownPress }
import ./book_fields { FindingField }
import ./book_parts { BookLine }
import ./clock
import ./form_parts { DialogButtons, NoteField }
import ./look_again
import ./press_dialogs { WorkHeading }
import ./progress

pub view TakeOutDialog(press: ShownPress, on.close) {
  live choices = press.books.filter(book => book.may_change)
  var chosen_id = if @choices.size == 1 { @choices[0].id } else { "" }

  <dialog.Dialog aria-label="Take a book out of {press.details.name}" on.close={on.close()}>
    <div class="stack">
      <WorkHeading press={press}>
        <h2>"Take a book out of {isolated(press.details.name)}"</h2>
      </WorkHeading>
      <fieldset class="choices long" aria-label="Which book">
        for book in @choices {
          <label>
            <input
              type="radio"
              name="book"
              aria-label={book.details.title}
              checked={book.id == @chosen_id}
              on.change={@chosen_id = book.id}
            />
            <BookLine book={book}/>
          </label>
        }
      </fieldset>
      if @choices.first_where(book => book.id == @chosen_id) is some(book) {
        // A report that was begun on one pressing mustn't be sent for the next.
        <TakeOutForm key="{book.id} {book.pressing}" book={book} on.close={on.close()}/>
      } else {
        <form><DialogButtons on.cancel={on.close()}/></form>
      }
    </div>
  </dialog.Dialog>
}

view TakeOutForm(book: ShownBook, on.close) {
  live decision = look_again.deciding_on(look_again.at_book(book))
  live so_far = progress.of(book, clock.now)

  fn record(finding: Finding, note: Note) {
    await @decision.send(seen => await Server.book_work.take_out(seen, finding, note))
    toasts.show("It's out. Remember to close the press on anything that's left.")
    await on.close()
  }

  <form on.submit={await record(form)}>
    if not @so_far.is_ready() {
      <p class="alert warning">
        <Icon name={icons.hourglass}/>
        "It isn't ready. It has had {progress.length(@so_far.pressed)} of its {progress.time_asked(book.details.plan())}."
      </p>
    }
    <FindingField/>
    <NoteField/>
    <DialogButtons accept="Take it out" on.cancel={on.close()}/>
  </form>
}
