// The presses, as the page shows them.
import unicode
import server/backend { Now, User }
import ../share/press_details { PressDetails }
import ./access
import ./books { Placement, ShownBook }
import ./state { State }

// All that someone needs to know before they touch a press. `since` is when it was last opened or
// closed, so a request that arrives late can't undo what someone has done in the meantime.
pub data Contents { press_id: Text, is_closed: Bool, since: Moment, books: List<Placement> }

pub data ShownPress {
  key id: Text,
  details: PressDetails,
  is_retired: Bool,
  contents: Contents,
  turned_by: Text,
  books: List<ShownBook>,  // from the top of the stack down
  wet_refusal: Text?,      // why this member couldn't open it, once it's closed
}

export query list(user: User, db: State) -> List<ShownPress> {
  access.press_ids(db, user)
    .map(id => shown(db, user, id))
    .sorted_by(press => unicode.name_key(press.details.name))
}

export query one(user: User, db: State, id: Text) -> ShownPress { shown(db, user, id) }

// Stopwatches are read by this clock, since a device's own may be wrong.
export query server_time(_: User, now: Now) -> Moment { now }

fn shown(db: State, user: User, id: Str) -> ShownPress {
  press = db.press(id)
  stack = db.books_in(id).map(book_id => books.shown(db, user, book_id))
  ShownPress {
    id,
    details: press.details,
    is_retired: press.is_retired,
    contents: contents(db, id),
    turned_by: press.last_turn.name,
    books: stack.sorted_by(book => book.placement.entry_number else 0).reversed(),
    wet_refusal: access.wet_refusal(db, id, user.id, user.role),
  }
}

pub fn contents(db: State, id: Str) -> Contents {
  press = db.press(id)
  Contents {
    press_id: id,
    is_closed: press.is_closed(),
    since: press.last_turn.at,
    books: db.books_in(id).map(book_id => books.placement(book_id, db.book(book_id))),
  }
}
