// The rules that `State.rules` holds every change to. Each compares the register before a change
// with the register after it.
import ../share/events { Event }
import ../share/stopwatch { Stopwatch }
import ./clocks
import ./names { is_visible }
import ./records { Book, EarlierPressing, Entry, Press, Stay, is_made_up }
import ./state { State }

// The entry that the change has added, if any.
fn new_entry(before: State, after: State) -> Entry? {
  number = before.next_number()
  if before.entries.has(number) { none } else { after.entries.get(number) }
}

// ## The history

pub fn history_is_kept(before: State, after: State) -> Bool {
  after.entries.all_old_rows(before.entries, _ => false)
}

// There's at most one new entry, so the other rules need look only at that. This doesn't call
// `State.signature`, or it would share that function's mistakes.
pub fn entry_is_signed(before: State, after: State, member_id: Str, now: Moment) -> Bool {
  after.entries.all_changes(before.entries, (number, _, entry) => {
    signed = entry?.signature else return false
    number == before.next_number()
      and signed.member_id == member_id
      and signed.at == now
      and before.names.get(member_id) == signed.name
      and not signed.name.is_blank()
  })
}

pub fn nothing_is_deleted(before: State, after: State) -> Bool {
  after.presses.all_changes(before.presses, (_, _, press) => press is not none)
    and after.books.all_changes(before.books, (_, _, book) => book is not none)
}

pub fn changes_are_recorded(before: State, after: State) -> Bool {
  entry = new_entry(before, after)
  after.presses.all_changes(before.presses, (id, _, _) => entry?.press_id == id)
    and after.books.all_changes(before.books, (id, _, _) => {
      entry is some(added) and added.subject_id == id and added.book_ids.has(id)
    })
}

// An entry appears in the history of its `press_id`, and of each of its `book_ids`. This has no
// `else`, so a new kind of event won't compile until it's been given its histories.
pub fn entry_is_filed(before: State, after: State) -> Bool {
  entry = new_entry(before, after) else return true
  match entry.event {
    :opened(_) | :blotters_changed | :blotters_swapped | :closed | :tightened =>
      is_filed_under_press(before, entry)
    :put_in(_) | :started(_) => is_filed_under_stack(after, entry)
    :taken_out(_) => is_filed_under_stack(before, entry)
    :marked_wet | :mark_lifted | :book_changed(_) | :inspected(_) =>
      is_filed_under_book(before, entry)
    :noted => is_filed_under_press(before, entry) or is_filed_under_book(before, entry)
    :corrected(number) => before.entries.get(number) is some(original)
      and original.event is not :corrected(_)
      and entry.press_id == original.press_id
      and entry.subject_id == original.subject_id
      and entry.book_ids == original.book_ids
    :press_added | :press_changed(_) | :retired | :restored =>
      entry.press_id is not none and entry.subject_id is none and entry.book_ids.is_empty()
  }
}

// A press, and every book inside.
fn is_filed_under_press(db: State, entry: Entry) -> Bool {
  id = entry.press_id else return false
  db.presses.has(id) and entry.subject_id is none and entry.book_ids == db.books_in(id)
}

// A book, the press that it's in, and its neighbors there.
fn is_filed_under_stack(db: State, entry: Entry) -> Bool {
  (some(id), some(press_id)) = (entry.subject_id, entry.press_id) else return false
  db.books.get(id)?.stay?.press_id == press_id and entry.book_ids == db.books_in(press_id)
}

// A book, and the press that it's in, if any.
fn is_filed_under_book(db: State, entry: Entry) -> Bool {
  id = entry.subject_id else return false
  db.books.get(id) is some(book)
    and entry.press_id == book.stay?.press_id
    and entry.book_ids == [id]
}

// A press opens or closes only with an entry that says so, and no entry says what didn't happen.
pub fn turns_match_entries(before: State, after: State) -> Bool {
  entry = new_entry(before, after)
  has_entries = after.presses.all_changes(before.presses, (id, _, _) => {
    match (before.is_closed(id), after.is_closed(id)) {
      (true, false) => entry?.event is some(:opened(_))
      (false, true) => entry?.event is some(:closed)
      else => true
    }
  })

  added = entry else return has_entries
  id = added.press_id else return has_entries
  has_entries and can_happen(added.event, before.is_closed(id), after.is_closed(id))
}

fn can_happen(event: Event, was_closed: Bool, is_closed: Bool) -> Bool {
  match event {
    :opened(_) => was_closed and not is_closed
    :blotters_changed => not was_closed and not is_closed
    :closed => not was_closed and is_closed
    :tightened | :blotters_swapped => was_closed and is_closed
    else => true
  }
}

// An entry's book has changed in just the way that the entry says. `changes_are_recorded` lets no
// other book change, and `no_clock_jumps` covers the times that this leaves free.
pub fn entry_describes_book(before: State, after: State) -> Bool {
  entry = new_entry(before, after) else return true
  id = entry.subject_id else return true
  (old_book, new_book) = (before.books.get(id), after.books.get(id))
  match entry.event {
    :put_in(is_wet) => old_book is some(was)
      and new_book is some(book)
      and has_just_gone_in(before, book, is_wet)
      and was == Book { ..book, stay: none, finding: was.finding }
    :started(start) => new_book is some(book)
      and has_just_gone_in(before, book, start.is_wet)
      and (book.pressing, book.details.plan()) == (start.number, start.plan)
      and book.pressing - 1 == (old_book?.pressing else 0)
      and (old_book is not some(was)
        or (was.stay is none and book.details == was.details.with_plan(start.plan)))
    :taken_out(finding) => old_book is some(was)
      and was.stay is not none
      and new_book is some(book)
      and book == Book { ..was, banked: book.banked, stay: none, finding }
    :marked_wet | :mark_lifted => old_book is some(was)
      and was.stay is some(stay)
      and stay.is_wet == (entry.event is :mark_lifted)
      and new_book == Book { ..was, stay: Stay { ..stay, is_wet: not stay.is_wet } }
    :book_changed(revision) => old_book is some(was)
      and revision.was == was.details
      and revision.now != was.details
      and new_book == Book { ..was, details: revision.now }
    :inspected(finding) => old_book is some(was)
      and was.stay is none
      and new_book == Book { ..was, finding }
    else => new_book == old_book
  }
}

fn has_just_gone_in(before: State, book: Book, is_wet: Bool) -> Bool {
  book.stay is some(stay)
    and (stay.is_wet, stay.entry_number, book.finding) == (is_wet, before.next_number(), none)
}

// The same for an entry's press. `turns_match_entries` covers whether it's open or closed.
pub fn entry_describes_press(before: State, after: State) -> Bool {
  entry = new_entry(before, after) else return true
  id = entry.press_id else return true
  (old_press, new_press) = (before.presses.get(id), after.presses.get(id))
  match entry.event {
    :opened(_) | :closed => old_press is some(was)
      and new_press is some(press)
      and press == Press { ..was, stopwatch: press.stopwatch, last_turn: entry.signature }
      and entry.counts_from == press.stopwatch.running_since
    :blotters_swapped => old_press is some(was)
      and new_press == Press { ..was, last_turn: entry.signature }
    :press_added => old_press is none
      and new_press is some(press)
      and press == Press { details: press.details, last_turn: entry.signature }
    :press_changed(revision) => old_press is some(was)
      and revision.was == was.details
      and revision.now != was.details
      and new_press == Press { ..was, details: revision.now }
    :retired | :restored => old_press is some(was)
      and was.is_retired == (entry.event is :restored)
      and new_press == Press { ..was, is_retired: not was.is_retired }
    else => new_press == old_press
  }
}

// ## Pressings

pub fn earlier_pressings_are_kept(before: State, after: State) -> Bool {
  after.earlier_pressings.all_old_rows(before.earlier_pressings, _ => false)
}

// With `no_clock_jumps`, which starts the next from zero, this keeps a book's total as it was.
pub fn pressings_end_as_they_stood(before: State, after: State) -> Bool {
  none_is_lost = after.books.all_changes(before.books, (id, old_book, new_book) => {
    was = old_book else return true
    new_book?.pressing == was.pressing
      or after.earlier_pressings.get((id, was.pressing))
        == EarlierPressing { plan: was.details.plan(), time_had: was.banked, finding: was.finding }
  })

  none_is_lost and after.earlier_pressings.all_changes(before.earlier_pressings, (key, _, _) => {
    (id, number) = key
    before.books.get(id)?.pressing == number and after.books.get(id)?.pressing != number
  })
}

pub fn no_warped_book_carries_on(before: State, after: State) -> Bool {
  after.books.all_changes(before.books, (_, old_book, new_book) => {
    (some(was), some(book)) = (old_book, new_book) else return true
    goes_in = was.stay is none and book.stay is not none
    not (goes_in and was.finding is some(:warped) and book.pressing == was.pressing)
  })
}

// ## Names
// These look only at names that change, so a row that an earlier release saved goes on working.

pub fn new_names_are_free(before: State, after: State) -> Bool {
  after.names.all_changes(before.names, (id, _, new_name) => {
    name = new_name else return true
    is_made_up(id) or not after.is_name_taken(name, id)
  })
}

pub fn new_names_are_visible(before: State, after: State) -> Bool {
  after.names.all_new_values(before.names, name => name, name => is_visible(name))
    and after.presses.all_new_values(
      before.presses,
      it => it.details.name,
      name => is_visible(name),
    )
    and after.books.all_new_values(before.books, it => it.details.title, title => is_visible(title))
}

// ## Who may change what

pub fn presses_are_as_set_up(before: State, after: State) -> Bool {
  after.presses.all_new_values(
    before.presses,
    press => (press.details, press.is_retired),
    _ => false,
  )
}

pub fn owners_are_kept(before: State, after: State) -> Bool {
  after.books.all_changes(before.books, (_, old_book, new_book) => {
    old_book is none or old_book?.owner_id == new_book?.owner_id
  })
}

pub fn only_own_books_change(before: State, after: State, member_id: Str) -> Bool {
  after.books.all_changes(before.books, (_, _, book) => book?.owner_id == member_id)
}

// A swap opens the press too, though only its entry shows that.
pub fn opens_only_own_wet_books(before: State, after: State, member_id: Str) -> Bool {
  may_open = after.presses.all_changes(before.presses, (press_id, _, _) => {
    is_opening = before.is_closed(press_id) and not after.is_closed(press_id)
    not is_opening or owns_wet_books(before, press_id, member_id)
  })

  entry = new_entry(before, after) else return may_open
  (:blotters_swapped, some(swapped_id)) = (entry.event, entry.press_id) else return may_open
  may_open and owns_wet_books(before, swapped_id, member_id)
}

fn owns_wet_books(db: State, press_id: Str, member_id: Str) -> Bool {
  db.books_in(press_id).all(id => {
    db.books.get(id) is some(book) and (not book.is_wet() or book.owner_id == member_id)
  })
}

// ## Where books are

pub fn books_move_while_open(before: State, after: State) -> Bool {
  after.books.all_changes(before.books, (_, old_book, new_book) => {
    (source, target) = (old_book?.stay?.press_id, new_book?.stay?.press_id)
    source == target or (is_open_or_none(before, source) and is_open_or_none(before, target))
  })
}

fn is_open_or_none(db: State, press_id: Text?) -> Bool {
  id = press_id else return true
  not db.is_closed(id)
}

// A press can be overfilled by adding a book, or by shrinking or retiring the press.
pub fn books_fit(before: State, after: State) -> Bool {
  after.books.all_new_values(
    before.books,
    book => book.press_id(),
    press_id => {
      id = press_id else return true
      has_room(after, id)
    },
  )
    and after.presses.all_changes(before.presses, (id, old_press, new_press) => {
      old_press is none or old_press?.room() == new_press?.room() or has_room(after, id)
    })
}

fn has_room(db: State, press_id: Str) -> Bool {
  db.presses.get(press_id) is some(press) and db.book_count(press_id) <= press.room()
}

// ## Clocks

// A stopwatch may be started or stopped, but its reading never jumps. A new pressing has a clock of
// its own, which starts from zero.
pub fn no_clock_jumps(before: State, after: State, now: Moment) -> Bool {
  presses_are_steady = after.presses.all_changes(before.presses, (id, old_press, new_press) => {
    press = new_press else return true
    watch = press.stopwatch
    old_watch = old_press?.stopwatch else Stopwatch {}
    watch == old_watch
      or watch == old_watch.stopped(now)
      or (not old_watch.is_running()
        and watch == old_watch.started(clocks.closing_counts_from(before, id, now)))
  })

  presses_are_steady and after.books.all_changes(before.books, (_, old_book, new_book) => {
    is_same_pressing = old_book?.pressing == new_book?.pressing
    had = if is_same_pressing { time_pressed(before, old_book, now) } else { 0s }
    time_pressed(after, new_book, now) == had
  })
}

fn time_pressed(db: State, saved: Book?, now: Moment) -> Duration {
  book = saved else return 0s
  db.stopwatch_of(book).reading(now)
}
