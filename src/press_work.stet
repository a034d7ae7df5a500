// What members do at a press. Each call brings the press as its caller last saw it, and is refused
// if that's out of date.
import calls { Seen }
import server/backend { Tx }
import ../share/events { Note, Reason }
import ./access
import ./access { PressAction }
import ./changes
import ./presses { Contents }
import ./state { State }

export mutation open(
  edit db: State,
  edit tx: Tx,
  seen: Seen<Contents>,
  reason: Reason,
  note: Note,
) {
  id = seen.value.press_id
  access.check_may_open(db, id, tx.user_id, tx.role)
  check_unchanged(db, seen)
  changes.open(edit db, db.signature(tx), id, reason, note)
}

export mutation change_blotters(edit db: State, edit tx: Tx, seen: Seen<Contents>, note: Note) {
  check(db, seen, :change_blotters)
  changes.change_blotters(edit db, db.signature(tx), seen.value.press_id, note)
}

// Tightens an open press, which starts its clocks.
export mutation close(edit db: State, edit tx: Tx, seen: Seen<Contents>, note: Note) {
  check(db, seen, :close)
  changes.close(edit db, db.signature(tx), seen.value.press_id, note)
}

// Gives a closed press another turn, which leaves its clocks running.
export mutation tighten(edit db: State, edit tx: Tx, seen: Seen<Contents>, note: Note) {
  check(db, seen, :tighten)
  changes.tighten(edit db, db.signature(tx), seen.value.press_id, note)
}

fn check(db: State, seen: Seen<Contents>, action: PressAction) {
  access.check_press(db, seen.value.press_id, action)
  check_unchanged(db, seen)
}

fn check_unchanged(db: State, seen: Seen<Contents>) {
  seen.check_unchanged(
    presses.contents(db, seen.value.press_id),
    message: "This press has changed since you saw it. Look again before you record this.",
  )
}
