// What owners rely on about a book's clock, proved for every book and every time. These say what
// happens between changes, and `rules.no_clock_jumps` says that a change itself adds nothing.
import ./records { Book, Entry }
import ./state { State }

// Durations are clamped at 36,000 years, so exact sums need a limit.
const ages = 24h * 365 * 1_000

// When a press that's being closed starts to count. That's `now`, unless the server's clock has
// been set back behind something that has happened to a book inside. Counting from `now` would then
// give every book the difference, as soon as the clock was put right. What's recorded at a closed
// press is left out, or a swap or a note on a fast clock would cost the books their time.
pub fn closing_counts_from(db: State, press_id: Str, now: Moment) -> Moment {
  spec inside = db.books_in(press_id)

  // No book gains time from before anything that has happened to it in this press, other than while
  // that was closed.
  claim result >= now and every id in inside { may_count_from(db, id, result) }

  // If none of that is dated later, no book loses a moment, whatever was recorded at the closed
  // press.
  claim if (every id in inside { may_count_from(db, id, now) }) { result == now }

  // If they do have to wait, it's no longer than that calls for.
  claim every time: Moment {
    if time >= now and (every id in inside { may_count_from(db, id, time) }) { result <= time }
  }

  var start = now
  ids = db.books_in(press_id)
  for done, id in ids {
    invariant start >= now and every i in 0..done { may_count_from(db, ids[i], start) }
    invariant every time: Moment {
      if time >= now and (every it in inside { may_count_from(db, it, time) }) { start <= time }
    }

    start = held_back_until(db, id, start)
  }

  start
}

// The first time, from `time` on, that this book lets a closing count from. Each entry of its
// present stay holds that back to its own date, unless it was made while the press was closed.
fn held_back_until(db: State, book_id: Str, time: Moment) -> Moment {
  claim result >= time and may_count_from(db, book_id, result)
  claim every other: Moment {
    if other >= time and may_count_from(db, book_id, other) { result <= other }
  }

  stay = db.books.get(book_id)?.stay else return time

  // A proof knows that the keys are in order, which it doesn't of a walk.
  numbers = db.entries.all_with_key(it => it.book, book_id).keys()
  var latest = time, is_closed = false
  spec var closing = 0
  for done, number in numbers {
    invariant latest >= time
    invariant every other: Moment {
      if other >= time and may_count_from(db, book_id, other) { latest <= other }
    }

    invariant every i in 0..done { entry_allows(db, book_id, numbers[i], latest) }
    invariant if is_closed {
      done > 0
        and closing <= numbers[done - 1]
        and is_still_closed(db, book_id, closing, numbers[done - 1])
    }

    invariant if not is_closed and done > 0 {
      every earlier: Int {
        not (earlier <= numbers[done - 1]
          and is_still_closed(db, book_id, earlier, numbers[done - 1]))
      }
    }

    if number < stay.entry_number { continue }
    entry = db.entry(number)
    if entry.event is :opened(_) { is_closed = false }
    if not is_closed { latest = max(latest, entry.signature.at) }
    if entry.event is :closed {
      is_closed = true
      spec closing = number
    }
  }

  latest
}

// No entry of this book's holds a closing back past `time`.
spec fn may_count_from(db: State, book_id: Str, time: Moment) -> Bool {
  every number: Int { entry_allows(db, book_id, number, time) }
}

// An entry that comes between a closing and the next opening may have any date.
spec fn entry_allows(db: State, book_id: Str, number: Int, time: Moment) -> Bool {
  entry = entry_in_stay(db, book_id, number) else return true
  entry.signature.at <= time or any closing: Int {
    closing < number and is_still_closed(db, book_id, closing, number)
  }
}

// Entry `closing` closed the book's press, and none has opened it up to and including `number`.
spec fn is_still_closed(db: State, book_id: Str, closing: Int, number: Int) -> Bool {
  entry_in_stay(db, book_id, closing)?.event == :closed and every later: Int {
    if closing < later <= number {
      entry_in_stay(db, book_id, later)?.event is not some(:opened(_))
    }
  }
}

// The entry, if it's in the book's history and no older than the book's going in.
spec fn entry_in_stay(db: State, book_id: Str, number: Int) -> Entry? {
  stay = try db.books.row(book_id)?.stay
  entry = try db.entries.row(number)
  if number >= stay.entry_number and entry.book_ids.has(book_id) { entry } else { none }
}

spec fn pressed(db: State, book: Book, now: Moment) -> Duration {
  db.stopwatch_of(book).reading(now)
}

// No book is called ready on time that it spent in an open press, or out of one.
pub proof fn gains_nothing_unless_closed(db: State, book: Book, earlier: Moment, later: Moment) {
  require book.stay is none
    or (book.stay is some(stay)
      and db.presses.row(stay.press_id) is some(press)
      and press.stopwatch.running_since is none)
  claim pressed(db, book, earlier) == pressed(db, book, later)
}

pub proof fn gains_all_the_time_while_closed(
  db: State,
  book: Book,
  since: Moment,
  earlier: Moment,
  later: Moment,
) {
  require book.stay is some(stay)
    and db.presses.row(stay.press_id)?.stopwatch.running_since == since
  require since <= earlier <= later
    and later - since < ages
    and db.stopwatch_of(book).banked.abs() < ages
  claim pressed(db, book, later) - pressed(db, book, earlier) == later - earlier
}

// Opening or closing a press doesn't touch the books' rows, so this shows that it's as fair to
// them as it is to the press's own stopwatch.
pub proof fn follows_its_press(db: State, book: Book, now: Moment) {
  claim if book.stay is some(stay)
      and db.presses.row(stay.press_id) is some(press)
      and [
        book.banked,
        stay.start_reading,
        press.stopwatch.banked,
        press.stopwatch.reading(now),
      ].all(time => time.abs() < ages) {
    pressed(db, book, now) == book.banked + (press.stopwatch.reading(now) - stay.start_reading)
  }
}
