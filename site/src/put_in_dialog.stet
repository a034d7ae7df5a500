// Putting a book in a press, whether it's new or has been pressed before.
import editing { Draft }
import icons { Icon }
import text_search
import widgets/combobox
import widgets/dialog
import widgets/tabs
import ../../share/book_details { BookDetails, Plan }
import ../../share/direction { isolated, quoted }
import ../../src/book_work
import ../../src/books
import ../../src/presses { ShownPress }
import ./book_fields { DetailsFields, PlanFields, WetField }
import ./book_parts { FindingBadge }
import ./clock
import ./form_parts { DialogButtons }
import ./look_again
import ./press_dialogs { WorkHeading }
import ./progress

table Source | label: Str {
  new        | "A new book"
  again      | "Press one again"
}

pub view PutInDialog(press: ShownPress, on.close) {
  var source = Source.new

  <dialog.Dialog aria-label="Put a book in {press.details.name}" on.close={on.close()}>
    <div class="stack">
      <WorkHeading press={press}>
        <h2>"Put a book in {isolated(press.details.name)}"</h2>
      </WorkHeading>
      if press.wet_refusal is some(refusal) {
        <p class="alert warning">
          <Icon name={icons.lock}/>"You won't be able to fetch it once this is closed. {refusal}"
        </p>
      }
      <tabs.Tabs
        id="source"
        aria-label="Which book"
        items={Source.all}
        selected={@source}
        on.select={@source = value}
      >
        view label(choice) { {choice.label} }
      </tabs.Tabs>
      <tabs.Panel id="source">
        // The other tab's form is only hidden, so that it keeps what's in it.
        <div hidden={@source is not :new}>
          <NewBookForm press_id={press.id} on.close={on.close()}/>
        </div>
        <div hidden={@source is not :again}>
          <PressAgainForm press_id={press.id} on.close={on.close()}/>
        </div>
      </tabs.Panel>
    </div>
  </dialog.Dialog>
}

fn suggest(edit details: Draft<BookDetails>) {
  details.cloth.set(:oxblood)
  details.amount.set(24)
  details.unit.set(:hours)
}

view NewBookForm(press_id: Str, on.close) {
  var draft = Draft<BookDetails>.blank().preset((edit details) => suggest(edit details))

  fn put_in(details: BookDetails, is_wet: Bool) {
    await look_again.as_own_work(() => {
      _ = await Server.book_work.put_in_new(press_id, details, is_wet)
    })

    await on.close()
  }

  <form edits={edit @draft} key={press_id} on.submit={await put_in(form)}>
    <DetailsFields details={edit @draft}/>
    <WetField/>
    <DialogButtons accept="Put it in" on.cancel={on.close()}/>
  </form>
}

type Choice = carry_on | start(Plan)

data PressAgain { book_id: Text?, choice: Choice }

// Only the plan is suggested, since the choice is the person's to make.
fn suggest_plan(edit choice: Draft<Choice>) {
  choice.start.stage.set(:other)
  choice.start.amount.set(24)
  choice.start.unit.set(:hours)
}

view PressAgainForm(press_id: Str, on.close) {
  var draft = Draft<PressAgain>.blank().preset((edit blank) => suggest_plan(edit blank.choice))
  var search = ""
  live all_books = Server.books.list()
  live options = @all_books.map(found => matching_options(found, @search))
  live chosen = @all_books?.first_where(book => @draft.book_id.value() == book.id)

  fn press_again(filled: PressAgain, is_wet: Bool) {
    id = filled.book_id else panic("the field is required")
    await look_again.as_own_work(() => match filled.choice {
      :carry_on => await Server.book_work.put_back(press_id, id, is_wet)
      :start(plan) => await Server.book_work.start_pressing(press_id, id, plan, is_wet)
    })

    await on.close()
  }

  <form edits={edit @draft} key={press_id} on.submit={await press_again(form)}>
    <label>
      "Book"
      <combobox.SelectField
        value={edit @draft.book_id}
        options={@options}
        no_options="No book that you've taken out matches."
        required
        on.search={@search = value}
      />
    </label>
    if @chosen is some(book) { <LatestPressing book={book}/> }
    <fieldset name="pressing" class="choices">
      <legend>"Which pressing is this?"</legend>
      <label>
        <input type="radio" name="pressing" value="carry_on" checked={edit @draft.choice} required/>
        "Carry on"
        <small>"Keeps its latest pressing and that time, and clears the report."</small>
      </label>
      <label>
        <input type="radio" name="pressing" value="start" checked={edit @draft.choice} required/>
        "Start a new pressing"
        <small>"Counts from zero, and can't be undone."</small>
      </label>
    </fieldset>
    if @draft.choice.start.is_on() {
      <PlanFields
        stage={edit @draft.choice.start.stage}
        amount={edit @draft.choice.start.amount}
        unit={edit @draft.choice.start.unit}
      />
    }
    <WetField/>
    <DialogButtons accept="Put it in" on.cancel={on.close()}/>
  </form>
}

// What "Carry on" would carry on.
view LatestPressing(book: books.ShownBook) {
  live had = progress.length(book.stopwatch.reading(clock.now))

  <div class="latest-pressing" role="status">
    <div>
      <small>"Latest pressing of {quoted(book.details.title)}"</small>
      <strong>"Pressing {book.pressing}: {book.details.stage.label}"</strong>
      <span>"{@had} of {progress.time_asked(book.details.plan())}"</span>
    </div>
    if book.finding is some(finding) { <FindingBadge finding={finding}/> }
  </div>
}

const most_options = 50

fn matching_options(all_books: [books.ShownBook], search: Str) -> List<combobox.Option> {
  var options = all_books
    .filter(book => book.may_change and book.press is none)
    .map(book => combobox.Option {
      value: book.id,
      label: "{isolated(book.details.title)} ({isolated(book.owner)})",
    })
    .filter(option => text_search.contains(option.label, search))
  options.truncate(most_options)
  options
}
