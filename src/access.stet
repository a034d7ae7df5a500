// Who may see and do what. Queries and mutations ask these functions, and don't test the member
// themselves. What's for the head alone takes `Staff` instead.
import calls
import server/backend { Tx, User }
import server/store
import ../share/direction { isolated, quoted }
import ./account
import ./promises { is_closed_and_in_use, may_disturb }
import ./records { Book, Entry, Press }
import ./roles
import ./state { State }

// ## Reading
// The register is shared, so these ask only for a member who is signed in.

pub fn press_ids(db: State, _member: User) -> List<Text> { db.presses.all().keys() }

pub fn book_ids(db: State, _member: User) -> List<Text> { db.books.all().keys() }

pub type Entries<Order: store.Order<Int, Entry, store.InMemory>> =
  store.Iter<Int, Entry, store.InMemory, Order>

pub fn entries(db: State, _member: User) -> Entries<store.ByKey> {
  from db
  claim not result.has_started

  db.entries.all()
}

pub fn entries_of_press(db: State, _member: User, id: Str) -> Entries<store.ByIndex<Int>> {
  from db
  claim not result.has_started

  db.entries.all_with_key(it => it.press, id)
}

pub fn entries_of_book(db: State, _member: User, id: Str) -> Entries<store.ByIndex<Int>> {
  from db
  claim not result.has_started

  db.entries.all_with_key(it => it.book, id)
}

// ## At a press

pub type PressAction = open | change_blotters | close | tighten | move_books

// Returns why this can't be done to the press now, or none if it can.
fn press_refusal(press: Press, turned_by: Text?, action: PressAction) -> Text? {
  name = isolated(press.details.name)
  if press.is_retired { return "{name} has been retired." }
  needs_closed = action is :open | :tighten
  if press.is_closed() == needs_closed { return none }
  turner = turned_by else return "{name} hasn't been closed yet."
  match action {
    :open => "{turner} has already opened {name}."
    :tighten => "{turner} has opened {name}, so it needs closing."
    :close => "{turner} has already closed {name}."
    :change_blotters | :move_books => "{turner} has closed {name}. Record an opening first."
  }
}

pub fn check_press(db: State, id: Str, action: PressAction) {
  refusal = press_refusal(db.press(id), db.turned_by(id), action)
  if refusal is some(reason) { fail calls.forbidden(reason) }
}

pub fn check_may_open(db: State, press_id: Str, member_id: Str, rank: Int) {
  claim succeeds
    == (is_closed_and_in_use(db, press_id) and may_disturb(db, press_id, member_id, rank))

  check_press(db, press_id, :open)
  if wet_refusal(db, press_id, member_id, rank) is some(reason) { fail calls.forbidden(reason) }
}

// Returns why a too-wet mark keeps this member from opening the press, or none if none does.
pub fn wet_refusal(db: State, press_id: Str, member_id: Str, rank: Int) -> Text? {
  // The page disables its button by this, so a mistake here would refuse someone too.
  claim (result is none) == may_disturb(db, press_id, member_id, rank)

  if roles.is_head(rank) { return none }
  wet = db.books_in(press_id).filter_map(id => db.books.get(id)).filter(book => book.is_wet())
  book = try wet.first_where(it => it.owner_id != member_id)
  owner = isolated(account.name_of(db, book.owner_id))
  who = if wet.all(it => it.owner_id == book.owner_id) {
    "Only {owner} or the workshop head may open this press."
  } else {
    "More than one person has a wet book here, so only the workshop head may open this press."
  }

  "{owner}'s {quoted(book.details.title)} is too wet to disturb. {who}"
}

pub fn check_has_room(db: State, press_id: Str) {
  check_press(db, press_id, :move_books)
  details = db.press(press_id).details
  if db.book_count(press_id) >= details.capacity {
    fail calls.invalid("{isolated(details.name)} is full.")
  }
}

// ## A book

pub fn may_change(book: Book, member_id: Str, rank: Int) -> Bool {
  book.owner_id == member_id or roles.is_head(rank)
}

// Returns the book if it's the caller's, or if they're the head.
pub fn own_book(db: State, tx: Tx, id: Str) -> Book {
  book = db.book(id)
  if not may_change(book, tx.user_id, tx.role) {
    fail calls.forbidden("Only a book's owner or the workshop head can do that.")
  }

  book
}
