// Notes, which any member may add. They're the only way to correct the history.
import calls
import server/backend { Tx }
import ../share/events { Remark }
import ./changes
import ./promises { added, has_name, records, records_for_book }
import ./state { State }

export mutation add_to_book(edit db: State, edit tx: Tx, id: Text, note: Remark) {
  claim succeeds == (has_name(old db, old tx.user_id) and (old db).books.row(id) is not none)
  claim if succeeds { records_for_book(old db, db, :noted, id, note) }

  changes.note_book(edit db, db.signature(tx), id, note)
}

// The note also goes in the history of each book that's inside.
export mutation add_to_press(edit db: State, edit tx: Tx, id: Text, note: Remark) {
  claim succeeds == (has_name(old db, old tx.user_id) and (old db).presses.row(id) is not none)
  claim if succeeds {
    records(old db, db, :noted, id, note) and added(old db, db)?.subject_id is none
  }

  _ = db.press(id)
  changes.note_press(edit db, db.signature(tx), id, note)
}

export mutation correct(edit db: State, edit tx: Tx, number: Int, note: Remark) {
  spec is_original = (old db).entries.row(number) is some(it) and it.event is not :corrected(_)
  claim succeeds == (has_name(old db, old tx.user_id) and is_original)
  claim if succeeds {
    added(old db, db) is some(it) and it.event == :corrected(number) and it.note == note
  }

  entry = db.entries.get(number) else fail calls.not_found("There's no such entry.")
  if entry.event is :corrected(original) {
    fail calls.invalid("That's a correction. Add another to entry {original} instead.")
  }

  changes.correct(edit db, db.signature(tx), number, note)
}
