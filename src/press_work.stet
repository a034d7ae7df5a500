// What members do at a press. Each call brings the press as its caller last saw it, and is refused
// if that's out of date.
import calls { Seen }
import server/backend { Tx }
import ../share/events { Note, Reason }
import ./access
import ./access { PressAction }
import ./changes
import ./presses { Contents }
import ./promises {
  has_name, is_closed_and_in_use, is_current, is_open_and_in_use, lists_books_inside, may_disturb,
  records,
}
import ./state { State }

export mutation open(
  edit db: State,
  edit tx: Tx,
  seen: Seen<Contents>,
  reason: Reason,
  note: Note,
) {
  spec shown = seen.value
  spec member_id = old tx.user_id
  spec could_open = is_closed_and_in_use(old db, shown.press_id)
    and is_named_and_up_to_date(old db, member_id, shown)

  // The head may disturb any book, so no mark ever traps one in a press, whoever has left.
  claim succeeds == (could_open and may_disturb(old db, shown.press_id, member_id, old tx.role))
  claim if succeeds { records(old db, db, :opened(reason), shown.press_id, note) }

  // Nobody disturbs a book, or overrides a mark, that they weren't sent.
  claim if succeeds { lists_books_inside(old db, shown) }

  // A refused attempt leaves every clock alone.
  claim if fails { identical(db, old db) }

  id = seen.value.press_id
  access.check_may_open(db, id, tx.user_id, tx.role)
  check_unchanged(db, seen)
  changes.open(edit db, db.signature(tx), id, reason, note)
}

export mutation change_blotters(edit db: State, edit tx: Tx, seen: Seen<Contents>, note: Note) {
  spec id = seen.value.press_id
  claim succeeds
    == (is_open_and_in_use(old db, id)
      and is_named_and_up_to_date(old db, old tx.user_id, seen.value))
  claim if succeeds {
    records(old db, db, :blotters_changed, id, note)
  } else {
    identical(db, old db)
  }

  check(db, seen, :change_blotters)
  changes.change_blotters(edit db, db.signature(tx), seen.value.press_id, note)
}

// Opens a closed press, changes its blotters and closes it again, all at once. It disturbs the
// books as any opening does, so it's allowed just when one is.
export mutation swap_blotters(edit db: State, edit tx: Tx, seen: Seen<Contents>, note: Note) {
  spec shown = seen.value
  spec member_id = old tx.user_id
  claim succeeds
    == (is_closed_and_in_use(old db, shown.press_id)
      and is_named_and_up_to_date(old db, member_id, shown)
      and may_disturb(old db, shown.press_id, member_id, old tx.role))
  claim if succeeds {
    records(old db, db, :blotters_swapped, shown.press_id, note)
      and is_closed_and_in_use(db, shown.press_id)
      and lists_books_inside(old db, shown)
  } else {
    identical(db, old db)
  }

  // A book's time comes from its row and its press's stopwatch, so it's the same at any moment.
  claim every any_id: Text {
    db.books.row(any_id) == (old db).books.row(any_id)
      and db.presses.row(any_id)?.stopwatch == (old db).presses.row(any_id)?.stopwatch
  }

  id = seen.value.press_id
  access.check_may_open(db, id, tx.user_id, tx.role)
  check_unchanged(db, seen)
  changes.swap_blotters(edit db, db.signature(tx), id, note)
}

// Tightens an open press, which starts its clocks.
export mutation close(edit db: State, edit tx: Tx, seen: Seen<Contents>, note: Note) {
  spec id = seen.value.press_id
  claim succeeds
    == (is_open_and_in_use(old db, id)
      and is_named_and_up_to_date(old db, old tx.user_id, seen.value))
  claim if succeeds { records(old db, db, :closed, id, note) } else { identical(db, old db) }

  check(db, seen, :close)
  changes.close(edit db, db.signature(tx), seen.value.press_id, note)
}

// Gives a closed press another turn, which leaves its clocks running.
export mutation tighten(edit db: State, edit tx: Tx, seen: Seen<Contents>, note: Note) {
  spec id = seen.value.press_id
  claim succeeds
    == (is_closed_and_in_use(old db, id)
      and is_named_and_up_to_date(old db, old tx.user_id, seen.value))
  claim if succeeds { records(old db, db, :tightened, id, note) } else { identical(db, old db) }

  check(db, seen, :tighten)
  changes.tighten(edit db, db.signature(tx), seen.value.press_id, note)
}

// They can sign an entry, and nothing has changed since they looked.
spec fn is_named_and_up_to_date(db: State, member_id: Str, shown: Contents) -> Bool {
  has_name(db, member_id) and is_current(db, shown)
}

fn check(db: State, seen: Seen<Contents>, action: PressAction) {
  access.check_press(db, seen.value.press_id, action)
  check_unchanged(db, seen)
}

fn check_unchanged(db: State, seen: Seen<Contents>) {
  seen.check_unchanged(
    presses.contents(db, seen.value.press_id),
    message: "This press has changed since you saw it. Look again before you record this.",
  )
}
