// The dialogs that record work on a whole press. Each shows whose books it touches, and if those
// change while it's open, the next press of its button is stopped so that the person looks again.
import icons { Icon }
import locale
import widgets/dialog
import widgets/toasts
import ../../share/direction { isolated }
import ../../share/events { Note, Reason }
import ../../src/press_work
import ../../src/presses { ShownPress }
import ./book_parts { BookLine }
import ./form_parts { DialogButtons, NoteField }
import ./look_again

// A swap of blotters opens the press too, so it shows whose work that disturbs, and a too-wet mark
// stops it. It needs no reason.
pub view OpeningDialog(press: ShownPress, is_swap: Bool, on.close) {
  live decision = look_again.deciding_on(look_again.at_press(press))
  live name = isolated(press.details.name)
  live heading = if is_swap { "Swap the blotters in {@name}" } else { "Open {@name}" }

  fn record(reason: Reason?, note: Note) {
    if is_swap {
      await @decision.send(seen => await Server.press_work.swap_blotters(seen, note))
      toasts.show("It's in the register.", kind: :success)
    } else {
      why = reason else panic("the field is required")
      await @decision.send(seen => await Server.press_work.open(seen, why, note))
      toasts.show("{@name} is open. Close it when you're done.")
    }

    await on.close()
  }

  <dialog.Dialog aria-label={@heading} on.close={on.close()}>
    // allow(unchecked-edit): The fields start blank, and go in a new entry.
    <form on.submit={await record(form)}>
      <WorkInside press={press} question="{@heading}?" effect={disturbance(press, is_swap)}/>
      <WetAlert press={press}/>

      // These are only hidden, so that they keep what's in them if a mark comes and goes.
      <div class="stack" hidden={press.wet_refusal is not none}>
        if not is_swap { <ReasonField/> }
        <NoteField/>
      </div>
      <DialogButtons
        accept={if is_swap { "Record the swap" } else { "Record the opening" }}
        is_allowed={press.wet_refusal is none}
        on.cancel={on.close()}
      />
    </form>
  </dialog.Dialog>
}

fn disturbance(press: ShownPress, is_swap: Bool) -> Text {
  if press.books.is_empty() { return "It's empty, so this disturbs nobody." }
  others = press.books.filter(book => not book.is_mine)
  owners = locale.list(Set.of(others.map(book => isolated(book.owner))).into_list())
  whose = if others.is_empty() { "only your own work" } else { "the work of {owners}" }
  if is_swap {
    "This disturbs {whose}. It's closed again at once, so the clocks keep running."
  } else if others.is_empty() {
    "This disturbs {whose}, and stops its time."
  } else {
    "This disturbs {whose}. No book inside gains time until it's closed again."
  }
}

view WetAlert(press: ShownPress) {
  if press.wet_refusal is some(refusal) {
    <p class="alert danger" role="alert"><Icon name={icons.lock}/>{refusal}</p>
  } else if press.books.any(book => book.placement.is_wet and not book.is_mine) {
    <p class="alert warning">
      <Icon name={icons.droplet}/>
      "As workshop head, you're overriding someone's too-wet mark."
    </p>
  }
}

view ReasonField() {
  <fieldset name="reason" class="choices">
    <legend>"Why are you opening it?"</legend>
    for reason in Reason.all {
      <label><input type="radio" name="reason" value={reason} required/>{reason.label}</label>
    }
  </fieldset>
}

// The chores that need nothing but an optional note.
pub table Chore | verb: Str                | effect: Str                                     | accept: Str {
  close         | "Close and tighten"      | "Every book inside starts gaining time."        | "Record the closing"
  tighten       | "Tighten"                | "It stays closed, so the clocks keep running."  | "Record the tightening"
  blotters      | "Change the blotters in" | "This goes in the history of each book inside." | "Record the change"
}

pub view ChoreDialog(press: ShownPress, chore: Chore, on.close) {
  live decision = look_again.deciding_on(look_again.at_press(press))
  live heading = "{chore.verb} {isolated(press.details.name)}"

  fn record(note: Note) {
    await @decision.send(seen => match chore {
      :close => await Server.press_work.close(seen, note)
      :tighten => await Server.press_work.tighten(seen, note)
      :blotters => await Server.press_work.change_blotters(seen, note)
    })

    toasts.show("It's in the register.", kind: :success)
    await on.close()
  }

  <dialog.Dialog aria-label={@heading} on.close={on.close()}>
    // allow(unchecked-edit): The note starts blank, and goes in a new entry.
    <form on.submit={await record(form)}>
      <WorkInside press={press} question="{@heading}?" effect={chore.effect}/>
      if chore is :close and press.wet_refusal is some(refusal) {
        <p class="alert warning">
          <Icon name={icons.lock}/>"You won't be able to open it again. {refusal}"
        </p>
      }
      <NoteField/>
      <DialogButtons accept={chore.accept} on.cancel={on.close()}/>
    </form>
  </dialog.Dialog>
}

// The heading takes the focus, since a browser would otherwise scroll past the books to the first
// field.
view WorkInside(press: ShownPress, question: Str, effect: Str) {
  <WorkHeading press={press} tabindex="-1" autofocus>
    <h2>{question}</h2><p>{effect}</p>
  </WorkHeading>
  if not press.books.is_empty() {
    <ul class="list book-lines" aria-label="Books inside">
      for book in press.books { <li><BookLine book={book}/></li> }
    </ul>
  }
}

// The top of any dialog for work at a press. It's in view at first, and comes back into view
// whenever a book goes in or comes out.
pub view WorkHeading(press: ShownPress, children: view(), ...hgroup) {
  live book_ids = press.books.map(book => book.id)

  task show_heading {
    restart on @book_ids

    Window.scroll_into_view("work-heading")
  }

  <hgroup id="work-heading" ...>children()</hgroup>
}
