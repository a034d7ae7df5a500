// What members do with their books.
import calls { Edit, Seen }
import server/backend { Tx }
import ../share/book_details { BookDetails, Finding }
import ../share/events { Note }
import ./access
import ./books { Placement }
import ./changes
import ./state { State }

// Registers a book as the caller's, by putting it in a press.
export mutation put_in_new(
  edit db: State,
  edit tx: Tx,
  press_id: Text,
  details: BookDetails,
  is_wet: Bool,
) -> Text {
  access.check_has_room(db, press_id)
  id = tx.new_id()
  changes.add_book(edit db, tx.user_id, id, details)
  changes.put_in(edit db, db.signature(tx), id, press_id, is_wet)
  id
}

// Presses a book again, which keeps the time that it has had.
export mutation put_back(edit db: State, edit tx: Tx, press_id: Text, id: Text, is_wet: Bool) {
  book = access.own_book(db, tx, id)
  if book.stay is some(stay) {
    fail calls.invalid(
      "“{book.details.title}” is already in {db.press(stay.press_id).details.name}."
    )
  }

  access.check_has_room(db, press_id)
  changes.put_in(edit db, db.signature(tx), id, press_id, is_wet)
}

export mutation take_out(
  edit db: State,
  edit tx: Tx,
  seen: Seen<Placement>,
  finding: Finding,
  note: Note,
) {
  id = seen.value.book_id
  book = access.own_book(db, tx, id)
  stay = book.stay else fail calls.invalid("“{book.details.title}” has already been taken out.")
  access.check_press(db, stay.press_id, :move_books)
  seen.check_unchanged(books.placement(id, book))
  changes.take_out(edit db, db.signature(tx), id, finding, note)
}

// Marks a book as too wet to disturb, or lifts the mark.
export mutation set_wet(edit db: State, edit tx: Tx, seen: Seen<Placement>, is_wet: Bool) {
  id = seen.value.book_id
  book = access.own_book(db, tx, id)
  if book.stay is none {
    fail calls.invalid("“{book.details.title}” isn't in a press.")
  }

  seen.check_unchanged(books.placement(id, book))
  changes.set_wet(edit db, db.signature(tx), id, is_wet)
}

export mutation revise(
  edit db: State,
  edit tx: Tx,
  id: Text,
  change: Edit<BookDetails>,
) -> BookDetails {
  details = change.over(access.own_book(db, tx, id).details)
  changes.revise_book(edit db, db.signature(tx), id, details)
  details
}

// A board often warps only after the book has come out.
export mutation inspect(edit db: State, edit tx: Tx, id: Text, finding: Finding, note: Note) {
  book = access.own_book(db, tx, id)
  if book.stay is not none { fail calls.invalid("“{book.details.title}” is in a press.") }
  changes.inspect(edit db, db.signature(tx), id, finding, note)
}
