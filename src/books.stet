// The books, as the page shows them.
import server/backend { User }
import ../share/book_details { BookDetails, Finding, Plan }
import ../share/stopwatch { Stopwatch }
import ./access
import ./account
import ./alterations { Alterations }
import ./history { Mention }
import ./promises { is_book_shown_truly, lists_pressings }
import ./records { Book }
import ./state { State }

// Where a book was when someone decided what to do with it. `entry_number` is the number of the
// entry that put it in its press, or none if it's out.
pub data Placement { book_id: Text, entry_number: Int?, is_wet: Bool }

// Its details, stopwatch and finding are those of its latest pressing, which is number `pressing`.
pub data ShownBook {
  key id: Text,
  details: BookDetails,
  owner: Text,
  press: Mention?,
  placement: Placement,
  alterations: Alterations = Alterations {},
  pressing: Int,
  stopwatch: Stopwatch,
  finding: Finding?,
  is_mine: Bool,
  may_change: Bool,
}

// Only the latest pressing's stopwatch ever runs.
pub data ShownPressing {
  key number: Int,
  plan: Plan,
  stopwatch: Stopwatch,
  finding: Finding?,
  is_latest: Bool,
}

// Those that are in a press come first, and then the newest.
export query list(user: User, db: State) -> List<ShownBook> {
  access.book_ids(db, user)
    .reversed()
    .map(id => shown(db, user, id))
    .sorted_by(book => book.press is none)
}

export query one(user: User, db: State, id: Text) -> ShownBook { shown(db, user, id) }

// The first comes first.
export query pressings(_: User, db: State, id: Text) -> List<ShownPressing> {
  claim succeeds == (db.books.row(id) is not none)
  claim if succeeds { lists_pressings(db, id, result) }

  pressings_of(db, id)
}

pub fn pressings_of(db: State, id: Str) -> List<ShownPressing> {
  claim succeeds == (db.books.row(id) is not none)
  claim if succeeds { lists_pressings(db, id, result) }

  book = db.book(id)
  List.filled_by(book.pressing, i => shown_pressing(db, id, book, i + 1))
}

fn shown_pressing(db: State, id: Str, book: Book, number: Int) -> ShownPressing {
  if number == book.pressing {
    (plan, stopwatch) = (book.details.plan(), db.stopwatch_of(book))
    return ShownPressing { number, plan, stopwatch, finding: book.finding, is_latest: true }
  }

  earlier = db.earlier_pressings.get((id, number)) else panic("pressings are never deleted")
  stopwatch = Stopwatch { banked: earlier.time_had }
  ShownPressing {
    number,
    plan: earlier.plan,
    stopwatch,
    finding: earlier.finding,
    is_latest: false,
  }
}

pub fn shown(db: State, user: User, id: Str) -> ShownBook {
  claim succeeds == (db.books.row(id) is not none)
  claim if succeeds { result.id == id and is_book_shown_truly(db, user, result) }

  book = db.book(id)
  ShownBook {
    id,
    details: book.details,
    owner: account.name_of(db, book.owner_id),
    press: book.press_id().map(press_id => history.mention_press(db, press_id)),
    placement: placement(id, book),
    alterations: alterations.of(db, user, id),
    pressing: book.pressing,
    stopwatch: db.stopwatch_of(book),
    finding: book.finding,
    is_mine: book.owner_id == user.id,
    may_change: access.may_change(book, user.id, user.role),
  }
}

pub fn placement(id: Str, book: Book) -> Placement {
  Placement { book_id: id, entry_number: book.stay?.entry_number, is_wet: book.is_wet() }
}
