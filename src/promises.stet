// The terms in which each call claims when it's accepted, and what it then records. `State.rules`
// would hold on a server that refused everything, so those claims are the other half. These read
// the rows for themselves, so that they don't share a mistake with access.stet.
import server/backend { Tx, User }
import ../share/direction { isolated }
import ../share/events { Event }
import ./books { Placement, ShownBook, ShownPressing }
import ./names { as_read }
import ./presses { Contents }
import ./records { Entry, Signature, is_made_up }
import ./state { State }

const head_rank = 5

pub spec fn is_closed_and_in_use(db: State, press_id: Str) -> Bool {
  db.presses.row(press_id) is some(press)
    and press.stopwatch.running_since is not none
    and not press.is_retired
}

pub spec fn is_open_and_in_use(db: State, press_id: Str) -> Bool {
  db.presses.row(press_id) is some(press)
    and press.stopwatch.running_since is none
    and not press.is_retired
}

pub spec fn was_never_closed(db: State, press_id: Str) -> Bool {
  every number: Int {
    if db.entries.row(number) is some(entry) and entry.event == :closed {
      entry.press_id != press_id
    }
  }
}

pub spec fn is_inside(db: State, book_id: Str, press_id: Str) -> Bool {
  db.books.row(book_id)?.stay?.press_id == press_id
}

pub spec fn is_head(rank: Int) -> Bool { rank >= head_rank }

// They're the head, or they own every book inside that's marked as too wet.
pub spec fn may_disturb(db: State, press_id: Str, member_id: Str, rank: Int) -> Bool {
  is_head(rank) or every id: Text {
    if db.books.row(id) is some(book)
        and is_inside(db, id, press_id)
        and book.stay?.is_wet == true {
      book.owner_id == member_id
    }
  }
}

// Every member is named as they're invited.
pub spec fn has_name(db: State, member_id: Str) -> Bool { db.names.row(member_id) is not none }

// Another account has this name, or has made an entry under it.
pub spec fn is_someone_elses(db: State, name: Str, member_id: Str) -> Bool {
  (any id: Text {
    db.names.row(id) is some(theirs) and is_namesake(id, theirs, member_id, name)
  })
    or any number: Int {
      db.entries.row(number)?.signature is some(it)
        and is_namesake(it.member_id, it.name, member_id, name)
    }
}

spec fn is_namesake(id: Str, theirs: Str, member_id: Str, name: Str) -> Bool {
  id != member_id and not is_made_up(id) and as_read(theirs) == as_read(name)
}

// It's the name that they signed with, followed by today's if that's different.
pub spec fn credits(db: State, shown: Str, signed: Signature) -> Bool {
  today = db.names.row(signed.member_id) else signed.name
  then = isolated(signed.name)
  if today == signed.name { shown == then } else { shown == "{then} (now {isolated(today)})" }
}

// The caller can sign an entry, and is the book's owner or the head.
pub spec fn may_handle(db: State, tx: Tx, book_id: Str) -> Bool {
  has_name(db, tx.user_id)
    and db.books.row(book_id) is some(book)
    and (book.owner_id == tx.user_id or is_head(tx.role))
}

pub spec fn takes_a_book(db: State, press_id: Str) -> Bool {
  is_open_and_in_use(db, press_id)
    and db.presses.row(press_id) is some(press)
    and db.books.rows_with(it => it.press, press_id).size() < press.details.capacity
}

// It's the press as it stands now.
pub spec fn is_current(db: State, contents: Contents) -> Bool {
  ids = db.books_in(contents.press_id)
  db.presses.row(contents.press_id) is some(press)
    and contents.is_closed == (press.stopwatch.running_since is not none)
    and contents.since == press.last_turn.at
    and contents.books.size == ids.size
    and every i, listed in contents.books { listed.book_id == ids[i] and is_placed(db, listed) }
}

pub spec fn is_placed(db: State, placement: Placement) -> Bool {
  db.books.row(placement.book_id)?.stay is some(stay)
    and placement.entry_number == stay.entry_number
    and placement.is_wet == stay.is_wet
}

pub spec fn is_book_shown_truly(db: State, user: User, book: ShownBook) -> Bool {
  db.books.row(book.id) is some(saved)
    and book.details == saved.details
    and book.owner == (db.names.row(saved.owner_id) else "")
    and book.is_mine == (saved.owner_id == user.id)
    and book.may_change == (saved.owner_id == user.id or is_head(user.role))
    and book.press?.id == saved.stay?.press_id
    and book.pressing == saved.pressing
    and book.finding == saved.finding
    and book.placement.book_id == book.id
    and book.placement.entry_number == saved.stay?.entry_number
    and book.placement.is_wet == (saved.stay?.is_wet == true)
    and book.stopwatch == db.stopwatch_of(saved)
}

// It has each of the book's pressings in order, as that stands.
pub spec fn lists_pressings(db: State, book_id: Str, listed: [ShownPressing]) -> Bool {
  listed.size == db.books.row(book_id)?.pressing and every i, sent in listed {
    sent.number == i + 1 and is_pressing_shown_truly(db, book_id, sent)
  }
}

pub spec fn is_pressing_shown_truly(db: State, book_id: Str, sent: ShownPressing) -> Bool {
  db.books.row(book_id) is some(book)
    and sent.is_latest == (sent.number == book.pressing)
    and if sent.is_latest {
      (sent.plan.stage, sent.plan.amount, sent.plan.unit)
          == (book.details.stage, book.details.amount, book.details.unit)
        and sent.stopwatch == db.stopwatch_of(book)
        and sent.finding == book.finding
    } else {
      db.earlier_pressings.row((book_id, sent.number)) is some(saved)
        and sent.plan == saved.plan
        and sent.stopwatch.banked == saved.time_had
        and sent.stopwatch.running_since is none
        and sent.finding == saved.finding
    }
}

pub spec fn stands_warped(db: State, book_id: Str, number: Int) -> Bool {
  db.books.row(book_id) is some(book)
    and 1 <= number <= book.pressing
    and if number == book.pressing {
      book.finding == :warped
    } else {
      db.earlier_pressings.row((book_id, number))?.finding == :warped
    }
}

// It has every book that's inside and no other, each with its too-wet mark as that stands.
pub spec fn lists_books_inside(db: State, contents: Contents) -> Bool {
  (every id: Text {
    contents.books.any(listed => listed.book_id == id) == is_inside(db, id, contents.press_id)
  })
    and every listed in contents.books {
      db.books.row(listed.book_id)?.stay?.is_wet == listed.is_wet
    }
}

// The change added an entry for this event at this press.
pub spec fn records(before: State, after: State, event: Event, press_id: Str, note: Str) -> Bool {
  added(before, after) is some(entry)
    and entry.event == event
    and entry.press_id == press_id
    and entry.note == note
}

// The same, for an event that's about this book.
pub spec fn records_for_book(
  before: State,
  after: State,
  event: Event,
  id: Str,
  note: Str,
) -> Bool {
  added(before, after) is some(entry)
    and entry.event == event
    and entry.subject_id == id
    and entry.note == note
}

pub spec fn added(before: State, after: State) -> Entry? {
  number = before.next_number()
  if before.entries.row(number) is none { after.entries.row(number) } else { none }
}
