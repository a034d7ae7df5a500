// How the workshop head adds presses, changes them and retires them.
import calls { Edit }
import server/backend { Staff, Tx }
import ../share/press_details { PressDetails, PressName }
import ./changes
import ./names { as_read, blank_refusal, is_visible }
import ./state { State }

export mutation add(_: Staff, edit db: State, edit tx: Tx, details: PressDetails) -> Text {
  id = tx.new_id()
  check_new_name(db, id, details.name)
  changes.add_press(edit db, db.signature(tx), id, details)
  id
}

export mutation revise(
  _: Staff,
  edit db: State,
  edit tx: Tx,
  id: Text,
  change: Edit<PressDetails>,
) -> PressDetails {
  saved = db.press(id).details
  details = change.over(saved)
  if details.name != saved.name { check_new_name(db, id, details.name) }
  count = db.book_count(id)
  if details.capacity < count {
    fail calls.invalid("It has {count} books in it now.", field: "capacity")
  }

  changes.revise_press(edit db, db.signature(tx), id, details)
  details
}

// A retired press leaves the panel, and keeps its history.
export mutation set_retired(_: Staff, edit db: State, edit tx: Tx, id: Text, is_retired: Bool) {
  if db.book_count(id) > 0 {
    fail calls.invalid("Take the books out of this press first.")
  }

  changes.set_retired(edit db, db.signature(tx), id, is_retired)
}

const blank_name = blank_refusal<PressName>()

fn check_new_name(db: State, id: Str, name: Str) {
  claim if succeeds { is_visible(name) }

  if not is_visible(name) { fail calls.invalid(blank_name, field: "name") }

  // The history names presses, so two of the same name would make it ambiguous.
  for row in db.presses.all() {
    if row.key() != id and as_read(row.value().details.name) == as_read(name) {
      fail calls.invalid("Another press already has that name.", field: "name")
    }
  }
}
