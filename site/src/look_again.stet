// Stops someone's next click if what they're about to act on has changed, so that they look again.
// `calls.deciding_on` can't do that here, since it misses a change that `clock.InStep` has held
// back, or that was undone during a sleep. This goes by the `Alterations` that are drawn.
//
// A click is stopped by sending something that the server is sure to refuse. So a change stops it
// in the same words whichever side notices, and Stet drops the rest of a double click.
import calls { CallError, Seen }
import ../../src/alterations { Alterations }
import ../../src/books { Placement, ShownBook }
import ../../src/presses { Contents, ShownPress }
import ./clock

// What a button acts on. It sends `drawn`, or `refused` in order to be stopped.
pub type Subject<T> { row: Row, alterations: Alterations, drawn: T, refused: T }

type Row = book(id: Text) | press(id: Text)

pub fn at_book(book: ShownBook) -> Subject<Placement> {
  Subject {
    row: :book(book.id),
    alterations: book.alterations,
    drawn: book.placement,
    refused: in_no_press(book.id),
  }
}

pub fn at_press(press: ShownPress) -> Subject<Contents> {
  Subject {
    row: :press(press.id),
    alterations: press.alterations,
    drawn: press.contents,
    refused: Contents { ..press.contents, books: [in_no_press("made-up")] },
  }
}

// Every book that's in a press has an `entry_number`, so this matches none, whatever its id.
fn in_no_press(book_id: Str) -> Placement {
  Placement { book_id, entry_number: none, is_wet: false }
}

pub helper deciding_on<T: Copy + Equal + Owned>(subject: Subject<T>) {
  var looked_at = subject.alterations
  var refusals = 0

  // Any refusal has them look again. Unlike a handler, a task sees what came with it.
  task look_again {
    restart on @refusals

    @looked_at = subject.alterations
  }

  // What they do on this page is no news to them, unlike what they do on another device.
  task pass_own_work {
    restart on subject.alterations.by_me

    if @own_work_to_draw > 0 { @looked_at.by_me = subject.alterations.by_me }
  }

  // While the page is catching up, there may be more than it has drawn.
  fn has_news() -> Bool {
    subject.alterations != @looked_at
      or (clock.is_catching_up and await alterations_now(subject.row) != subject.alterations)
  }

  pub fn send(save: fn(Seen<T>) fails CallError) {
    seen = if await has_news() { subject.refused } else { subject.drawn }

    // allow(unchecked-edit): `has_news` is the check.
    await as_own_work(() => await save(Seen.of(seen))) catch error {
      if error.kind is :invalid | :forbidden { @refusals += 1 }
      fail error
    }
  }
}

fn alterations_now(row: Row) -> Alterations {
  match row {
    :book(id) => (await Server.books.one(id)).alterations
    :press(id) => (await Server.presses.one(id)).alterations
  }
}

// How much of this page's work is being saved, or has been saved and not yet drawn.
var own_work_to_draw = 0

// Make any save that alters a book or a press through this, as `deciding_on` does.
pub fn as_own_work(save: fn() fails CallError) {
  @own_work_to_draw += 1
  on_exit(() => @own_work_to_draw -= 1)
  await save()
  count_until_drawn()
}

// It's an action so that whoever saved needn't wait.
action count_until_drawn() {
  overlap if running

  @own_work_to_draw += 1
  on_exit(() => @own_work_to_draw -= 1)

  // Each sleep lets the page draw. The reply itself may be what starts it catching up.
  await sleep(0s)
  await until not clock.is_catching_up
  await sleep(0s)
}
