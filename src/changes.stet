// Each thing that can be done in the bindery, with the entry that records it. Callers ask
// access.stet first, and `State.rules` stops one that doesn't.
import ../share/book_details { BookDetails, Finding, Plan }
import ../share/events { Event, Note, Reason, Revision, Start }
import ../share/press_details { PressDetails }
import ./clocks
import ./records { Book, EarlierPressing, Entry, Press, Signature, Stay }
import ./state { State }

fn record(edit db: State, take entry: Entry) { db.entries.insert(db.next_number(), entry) }

// ## At a press

pub fn open(edit db: State, signature: Signature, id: Str, reason: Reason, note: Note) {
  press = db.press(id)
  stopwatch = press.stopwatch.stopped(signature.at)
  db.presses.put(id, Press { ..press, stopwatch, last_turn: signature })
  record_at_press(edit db, signature, id, :opened(reason), note)
}

pub fn change_blotters(edit db: State, signature: Signature, id: Str, note: Note) {
  record_at_press(edit db, signature, id, :blotters_changed, note)
}

// A swap takes no time, so the press's stopwatch is left running.
pub fn swap_blotters(edit db: State, signature: Signature, id: Str, note: Note) {
  db.presses.put(id, Press { ..db.press(id), last_turn: signature })
  record_at_press(edit db, signature, id, :blotters_swapped, note)
}

pub fn close(edit db: State, signature: Signature, id: Str, note: Note) {
  press = db.press(id)
  counts_from = clocks.closing_counts_from(db, id, signature.at)
  stopwatch = press.stopwatch.started(counts_from)
  db.presses.put(id, Press { ..press, stopwatch, last_turn: signature })
  book_ids = db.books_in(id)
  record(edit db, Entry { signature, event: :closed, press_id: id, book_ids, note, counts_from })
}

pub fn tighten(edit db: State, signature: Signature, id: Str, note: Note) {
  record_at_press(edit db, signature, id, :tightened, note)
}

// The entry goes in the history of every book that's inside.
fn record_at_press(edit db: State, signature: Signature, id: Str, event: Event, note: Note) {
  record(edit db, Entry { signature, event, press_id: id, book_ids: db.books_in(id), note })
}

// ## Moving books
// This shifts the stack, so it goes in the neighbors' histories too.

// A book enters the register by being put in a press, for its first pressing.
pub fn put_in_new(
  edit db: State,
  signature: Signature,
  id: Str,
  details: BookDetails,
  press_id: Str,
  is_wet: Bool,
) {
  db.books.insert(id, Book { owner_id: signature.member_id, details })
  start = Start { number: 1, plan: details.plan(), is_wet }
  put_in(edit db, signature, id, press_id, is_wet, :started(start))
}

pub fn carry_on(edit db: State, signature: Signature, id: Str, press_id: Str, is_wet: Bool) {
  put_in(edit db, signature, id, press_id, is_wet, :put_in(is_wet))
}

pub fn start_pressing(
  edit db: State,
  signature: Signature,
  id: Str,
  plan: Plan,
  press_id: Str,
  is_wet: Bool,
) {
  book = db.book(id)
  ended = EarlierPressing {
    plan: book.details.plan(),
    time_had: book.banked,
    finding: book.finding,
  }

  db.earlier_pressings.insert((id, book.pressing), ended)
  number = book.pressing + 1
  db.books.put(id, Book {
    ..book,
    details: book.details.with_plan(plan),
    banked: 0s,
    pressing: number,
  })

  put_in(edit db, signature, id, press_id, is_wet, :started(Start { number, plan, is_wet }))
}

fn put_in(
  edit db: State,
  signature: Signature,
  id: Str,
  press_id: Str,
  is_wet: Bool,
  event: Event,
) {
  start_reading = db.press(press_id).stopwatch.banked
  stay = Stay { press_id, start_reading, entry_number: db.next_number(), is_wet }
  db.books.put(id, Book { ..db.book(id), stay, finding: none })
  book_ids = db.books_in(press_id)
  record(edit db, Entry { signature, event, press_id, subject_id: id, book_ids })
}

pub fn take_out(edit db: State, signature: Signature, id: Str, finding: Finding, note: Note) {
  book = db.book(id)
  press_id = book.press_id() else panic("only a book that's in a press can be taken out")
  book_ids = db.books_in(press_id)
  banked = db.stopwatch_of(book).reading(signature.at)
  db.books.put(id, Book { ..book, banked, stay: none, finding })
  event = Event.taken_out(finding)
  record(edit db, Entry { signature, event, press_id, subject_id: id, book_ids, note })
}

// ## One book

pub fn set_wet(edit db: State, signature: Signature, id: Str, is_wet: Bool) {
  book = db.book(id)
  stay = book.stay else panic("only a book that's in a press can be marked")
  if is_wet == stay.is_wet { return }
  db.books.put(id, Book { ..book, stay: Stay { ..stay, is_wet } })
  record_for_book(edit db, signature, id, if is_wet { :marked_wet } else { :mark_lifted }, "")
}

pub fn revise_book(edit db: State, signature: Signature, id: Str, details: BookDetails) {
  book = db.book(id)
  if details == book.details { return }
  db.books.put(id, Book { ..book, details })
  record_for_book(
    edit db,
    signature,
    id,
    :book_changed(Revision { was: book.details, now: details }),
    "",
  )
}

pub fn report(edit db: State, signature: Signature, id: Str, finding: Finding, note: Note) {
  db.books.put(id, Book { ..db.book(id), finding })
  record_for_book(edit db, signature, id, :inspected(finding), note)
}

// The press's history has the entry too, if the book is in one.
fn record_for_book(edit db: State, signature: Signature, id: Str, event: Event, note: Note) {
  press_id = db.book(id).press_id()
  record(edit db, Entry { signature, event, press_id, subject_id: id, book_ids: [id], note })
}

// ## Notes

pub fn note_book(edit db: State, signature: Signature, id: Str, note: Note) {
  record_for_book(edit db, signature, id, :noted, note)
}

pub fn note_press(edit db: State, signature: Signature, id: Str, note: Note) {
  record_at_press(edit db, signature, id, :noted, note)
}

// A correction goes wherever the original went, even to books that have since left the press.
pub fn correct(edit db: State, signature: Signature, number: Int, note: Note) {
  original = db.entries.get(number) else panic("only an entry that exists can be corrected")
  record(edit db, Entry {
    ..original,
    signature,
    event: :corrected(number),
    note,
    counts_from: none,
  })
}

// ## Setting up presses

pub fn add_press(edit db: State, signature: Signature, id: Str, details: PressDetails) {
  db.presses.insert(id, Press { details, last_turn: signature })
  record(edit db, Entry { signature, event: :press_added, press_id: id })
}

pub fn revise_press(edit db: State, signature: Signature, id: Str, details: PressDetails) {
  press = db.press(id)
  if details == press.details { return }
  db.presses.put(id, Press { ..press, details })
  event = Event.press_changed(Revision { was: press.details, now: details })
  record(edit db, Entry { signature, event, press_id: id })
}

pub fn set_retired(edit db: State, signature: Signature, id: Str, is_retired: Bool) {
  press = db.press(id)
  if is_retired == press.is_retired { return }
  db.presses.put(id, Press { ..press, is_retired })
  event: Event = if is_retired { :retired } else { :restored }
  record(edit db, Entry { signature, event, press_id: id })
}
