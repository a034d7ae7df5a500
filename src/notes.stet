// Notes, which any member may add. They're the only way to correct the history.
import calls
import server/backend { Tx }
import ../share/events { Remark }
import ./changes
import ./state { State }

export mutation add_to_book(edit db: State, edit tx: Tx, id: Text, note: Remark) {
  changes.note_book(edit db, db.signature(tx), id, note)
}

// The note also goes in the history of each book that's inside.
export mutation add_to_press(edit db: State, edit tx: Tx, id: Text, note: Remark) {
  _ = db.press(id)
  changes.note_press(edit db, db.signature(tx), id, note)
}

export mutation correct(edit db: State, edit tx: Tx, number: Int, note: Remark) {
  entry = db.entries.get(number) else fail calls.not_found("There's no such entry.")
  if entry.event is :corrected(original) {
    fail calls.invalid("That's a correction. Add another to entry {original} instead.")
  }

  changes.correct(edit db, db.signature(tx), number, note)
}
