// What owners rely on about a book's clock, proved for every book and every time. These say what
// happens between changes, and `rules.no_clock_jumps` says that a change itself adds nothing.
import ./records { Book }
import ./state { State }

// Durations are clamped at 36,000 years, so exact sums need a limit.
const ages = 24h * 365 * 1_000

spec fn pressed(db: State, book: Book, now: Moment) -> Duration {
  db.stopwatch_of(book).reading(now)
}

// No book is called ready on time that it spent in an open press, or out of one.
pub proof fn gains_nothing_unless_closed(db: State, book: Book, earlier: Moment, later: Moment) {
  require book.stay is none
    or (book.stay is some(stay)
      and db.presses.row(stay.press_id) is some(press)
      and press.stopwatch.running_since is none)
  claim pressed(db, book, earlier) == pressed(db, book, later)
}

pub proof fn gains_all_the_time_while_closed(
  db: State,
  book: Book,
  since: Moment,
  earlier: Moment,
  later: Moment,
) {
  require book.stay is some(stay)
    and db.presses.row(stay.press_id)?.stopwatch.running_since == since
  require since <= earlier <= later
    and later - since < ages
    and db.stopwatch_of(book).banked.abs() < ages
  claim pressed(db, book, later) - pressed(db, book, earlier) == later - earlier
}

// Opening or closing a press doesn't touch the books' rows, so this shows that it's as fair to
// them as it is to the press's own stopwatch.
pub proof fn follows_its_press(db: State, book: Book, now: Moment) {
  claim if book.stay is some(stay)
      and db.presses.row(stay.press_id) is some(press)
      and [
        book.banked,
        stay.start_reading,
        press.stopwatch.banked,
        press.stopwatch.reading(now),
      ].all(time => time.abs() < ages) {
    pressed(db, book, now) == book.banked + (press.stopwatch.reading(now) - stay.start_reading)
  }
}
