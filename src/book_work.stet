// What members do with their books.
import calls { Edit, Seen }
import server/backend { Tx }
import ../share/book_details { BookDetails, Finding, Plan, Title, overtaken }
import ../share/direction { isolated, quoted }
import ../share/events { Note, Start }
import ./access
import ./books { Placement }
import ./changes
import ./names { blank_refusal, is_visible }
import ./promises {
  has_name, is_inside, is_open_and_in_use, is_placed, may_handle, records, records_for_book,
  takes_a_book,
}
import ./state { State }

// Registers a book as the caller's, by putting it in a press.
export mutation put_in_new(
  edit db: State,
  edit tx: Tx,
  press_id: Text,
  details: BookDetails,
  is_wet: Bool,
) -> Text {
  claim succeeds
    == (has_name(old db, old tx.user_id)
      and takes_a_book(old db, press_id)
      and is_visible(details.title))
  spec start = Start { number: 1, plan: details.plan(), is_wet }
  claim if succeeds { records(old db, db, :started(start), press_id, "") }
  claim if succeeds {
    (old db).books.row(result) is none and is_inside(db, result, press_id)
  }

  claim if succeeds {
    db.books.row(result) is some(book)
      and book.owner_id == old tx.user_id
      and book.details == details
  }

  check_new_title(details.title)
  access.check_has_room(db, press_id)
  id = tx.new_id()
  changes.put_in_new(edit db, db.signature(tx), id, details, press_id, is_wet)
  id
}

// Carries on with a book's latest pressing, which keeps the time that it has had.
export mutation put_back(edit db: State, edit tx: Tx, press_id: Text, id: Text, is_wet: Bool) {
  spec is_out = (old db).books.row(id)?.stay is none
  spec is_warped = (old db).books.row(id)?.finding == :warped
  claim succeeds
    == (may_handle(old db, old tx, id)
      and is_out
      and not is_warped
      and takes_a_book(old db, press_id))
  claim if succeeds {
    records_for_book(old db, db, :put_in(is_wet), id, "") and is_inside(db, id, press_id)
  }

  check_may_press_again(db, tx, id, press_id)
  if db.book(id).finding is some(:warped) {
    fail calls.invalid("It came out warped, so start a new pressing.")
  }

  changes.carry_on(edit db, db.signature(tx), id, press_id, is_wet)
}

// Puts a book back for its next pressing, which counts from zero.
export mutation start_pressing(
  edit db: State,
  edit tx: Tx,
  press_id: Text,
  id: Text,
  plan: Plan,
  is_wet: Bool,
) {
  spec is_out = (old db).books.row(id)?.stay is none
  claim succeeds == (may_handle(old db, old tx, id) and is_out and takes_a_book(old db, press_id))
  claim if succeeds {
    db.books.row(id) is some(book)
      and records_for_book(
        old db,
        db,
        :started(Start { number: book.pressing, plan, is_wet }),
        id,
        "",
      )
      and is_inside(db, id, press_id)
  } else {
    identical(db, old db)
  }

  // The book isn't ready on time that it has already had, and loses none of that time.
  claim if succeeds {
    (old db).books.row(id) is some(was)
      and db.books.row(id) is some(book)
      and db.stopwatch_of(book).reading(tx.now) == 0s
      and db.earlier_pressings.row((id, book.pressing - 1))?.time_had
        == (old db).stopwatch_of(was).reading(tx.now)
  }

  check_may_press_again(db, tx, id, press_id)
  changes.start_pressing(edit db, db.signature(tx), id, plan, press_id, is_wet)
}

fn check_may_press_again(db: State, tx: Tx, id: Str, press_id: Str) {
  book = access.own_book(db, tx, id)
  if book.stay is some(stay) {
    place = isolated(db.press(stay.press_id).details.name)
    fail calls.invalid("{quoted(book.details.title)} is already in {place}.")
  }

  access.check_has_room(db, press_id)
}

export mutation take_out(
  edit db: State,
  edit tx: Tx,
  seen: Seen<Placement>,
  finding: Finding,
  note: Note,
) {
  spec book_id = seen.value.book_id
  spec is_loose =
    (old db).books.row(book_id)?.stay is some(place) and is_open_and_in_use(old db, place.press_id)
  claim succeeds
    == (may_handle(old db, old tx, book_id) and is_loose and is_placed(old db, seen.value))
  claim if succeeds {
    records_for_book(old db, db, :taken_out(finding), book_id, note)
  }

  id = seen.value.book_id
  book = access.own_book(db, tx, id)
  stay =
    book.stay else fail calls.invalid("{quoted(book.details.title)} has already been taken out.")
  access.check_press(db, stay.press_id, :move_books)
  seen.check_unchanged(books.placement(id, book))
  changes.take_out(edit db, db.signature(tx), id, finding, note)
}

// Marks a book as too wet to disturb, or lifts the mark.
export mutation set_wet(edit db: State, edit tx: Tx, seen: Seen<Placement>, is_wet: Bool) {
  spec book_id = seen.value.book_id
  claim succeeds == (may_handle(old db, old tx, book_id) and is_placed(old db, seen.value))
  claim if succeeds { db.books.row(book_id)?.stay?.is_wet == is_wet }

  id = seen.value.book_id
  book = access.own_book(db, tx, id)
  if book.stay is none {
    fail calls.invalid("{quoted(book.details.title)} isn't in a press.")
  }

  seen.check_unchanged(books.placement(id, book))
  changes.set_wet(edit db, db.signature(tx), id, is_wet)
}

// `pressing` is the one that was the latest when the edit was begun.
export mutation revise(
  edit db: State,
  edit tx: Tx,
  id: Text,
  pressing: Int,
  change: Edit<BookDetails>,
) -> BookDetails {
  claim if succeeds {
    (old db).books.row(id)?.pressing == pressing and db.books.row(id)?.details == result
  }

  book = access.own_book(db, tx, id)
  check_is_latest(pressing, book.pressing)
  saved = book.details
  details = change.over(saved)
  if details.title != saved.title { check_new_title(details.title) }
  changes.revise_book(edit db, db.signature(tx), id, details)
  details
}

fn check_is_latest(pressing: Int, latest: Int) {
  if pressing != latest { fail calls.invalid(overtaken) }
}

const blank_title = blank_refusal<Title>()

fn check_new_title(title: Str) {
  if not is_visible(title) { fail calls.invalid(blank_title, field: "title") }
}

// A board often warps only after the book has come out. `pressing` is the one that was the latest
// when the report was begun.
export mutation inspect(
  edit db: State,
  edit tx: Tx,
  id: Text,
  pressing: Int,
  finding: Finding,
  note: Note,
) {
  spec was = (old db).books.row(id)
  claim succeeds
    == (may_handle(old db, old tx, id) and was?.stay is none and was?.pressing == pressing)
  claim if succeeds { records_for_book(old db, db, :inspected(finding), id, note) }

  book = access.own_book(db, tx, id)
  check_is_latest(pressing, book.pressing)
  if book.stay is not none {
    fail calls.invalid("{quoted(book.details.title)} is in a press.")
  }

  changes.report(edit db, db.signature(tx), id, finding, note)
}
