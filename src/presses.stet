// The presses, as the page shows them.
import unicode
import server/backend { Now, User }
import ../share/press_details { PressDetails }
import ./access
import ./alterations { Alterations }
import ./books { Placement, ShownBook }
import ./promises { credits, is_book_shown_truly, is_current, may_disturb, was_never_closed }
import ./records { Press }
import ./state { State }

// All that someone needs to know before they touch a press. `since` is when it was last opened or
// closed, so a request that arrives late can't undo what someone has done in the meantime.
pub data Contents { press_id: Text, is_closed: Bool, since: Moment, books: List<Placement> }

pub data ShownPress {
  key id: Text,
  details: PressDetails,
  is_retired: Bool,
  contents: Contents,
  alterations: Alterations = Alterations {},
  turned_by: Text?,        // who last closed or opened it, or none if it has never been closed
  loose_since: Moment?,    // since when it has stood open on a book that's inside
  books: List<ShownBook>,  // from the top of the stack down
  wet_refusal: Text?,      // why this member couldn't open it, once it's closed
}

export query list(user: User, db: State) -> List<ShownPress> {
  claim succeeds and every press in result { is_shown_truly(db, user, press) }
  claim succeeds and every id: Text {
    if db.presses.row(id) is not none { result.any(press => press.id == id) }
  }

  access.press_ids(db, user)
    .map(id => shown(db, user, id))
    .sorted_by(press => unicode.name_key(press.details.name))
}

export query one(user: User, db: State, id: Text) -> ShownPress {
  claim succeeds == (db.presses.row(id) is not none)
  claim if succeeds { result.id == id and is_shown_truly(db, user, result) }

  shown(db, user, id)
}

// The opening dialog draws `books`, disables its button by `wet_refusal`, and sends `contents`
// back.
spec fn is_shown_truly(db: State, user: User, press: ShownPress) -> Bool {
  db.presses.row(press.id) is some(saved)
    and press.details == saved.details
    and press.is_retired == saved.is_retired
    and (press.turned_by is none) == was_never_closed(db, press.id)
    and (press.turned_by is not some(name) or credits(db, name, saved.last_turn))
    and press.contents.press_id == press.id
    and is_current(db, press.contents)
    and (press.wet_refusal is none) == may_disturb(db, press.id, user.id, user.role)
    and is_stack_shown_truly(db, user, press.id, press.books)
}

spec fn is_stack_shown_truly(db: State, user: User, press_id: Str, stack: [ShownBook]) -> Bool {
  is_permutation(stack.map(book => book.id), db.books_in(press_id))
    and stack.all(book => is_book_shown_truly(db, user, book))
}

// Stopwatches are read by this clock, since a device's own may be wrong.
export query server_time(_: User, now: Now) -> Moment { now }

fn shown(db: State, user: User, id: Str) -> ShownPress {
  claim succeeds == (db.presses.row(id) is not none)
  claim if succeeds { result.id == id and is_shown_truly(db, user, result) }

  press = db.press(id)
  ShownPress {
    id,
    details: press.details,
    is_retired: press.is_retired,
    contents: contents(db, id),
    alterations: alterations.of(db, user, id),
    turned_by: db.turned_by(id),
    loose_since: loose_since(db, id, press),
    books: stack_of(db, user, id),
    wet_refusal: access.wet_refusal(db, id, user.id, user.role),
  }
}

fn loose_since(db: State, id: Str, press: Press) -> Moment? {
  if press.is_closed() { return none }
  arrivals = db.books_in(id).filter_map(book_id => db.books.get(book_id)?.stay?.entry_number)
  first = db.entry(try arrivals.min())
  max(press.last_turn.at, first.signature.at)
}

fn stack_of(db: State, user: User, id: Str) -> List<ShownBook> {
  claim succeeds and is_stack_shown_truly(db, user, id, result)

  inside = db.books_in(id).map(book_id => books.shown(db, user, book_id))
  prove inside.map(book => book.id) == db.books_in(id)
  prove inside.all(book => is_book_shown_truly(db, user, book))
  spec unsorted = inside
  from_top = inside.sorted_by(book => book.placement.entry_number else 0).reversed()
  prove is_permutation(from_top, unsorted)
  proof permutation_map(from_top, unsorted, book => book.id)
  proof permutation_all(from_top, unsorted, book => is_book_shown_truly(db, user, book))
  from_top
}

pub fn contents(db: State, id: Str) -> Contents {
  claim succeeds == (db.presses.row(id) is not none)
  claim if succeeds { result.press_id == id and is_current(db, result) }

  press = db.press(id)
  Contents {
    press_id: id,
    is_closed: press.is_closed(),
    since: press.last_turn.at,
    books: db.books_in(id).map(book_id => books.placement(book_id, db.book(book_id))),
  }
}
