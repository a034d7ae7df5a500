// The rows that the server saves.
import server/store
import ../share/book_details { BookDetails, Finding, Plan }
import ../share/events { Event, Note }
import ../share/press_details { PressDetails }
import ../share/stopwatch { Stopwatch }
import ./names { as_read }

// Who did something and when. It has the name that they had then.
pub data Signature { member_id: Text, name: Text, at: Moment }

// The sample's people have rows in `names` and sign entries, but have no accounts.
pub fn is_made_up(member_id: Str) -> Bool { member_id.starts_with("sample-") }

pub data Press {
  details: PressDetails,
  last_turn: Signature,  // who last opened or closed it, as a swap does, or else who added it
  stopwatch: Stopwatch = Stopwatch {},
  is_retired: Bool = false,
}

// Being closed and counting time are the same fact, so they can't disagree.
pub fn Press.is_closed(self) -> Bool { @stopwatch.is_running() }

// How many books it may hold.
pub fn Press.room(self) -> Int {
  if @is_retired { 0 } else { @details.capacity }
}

// `pressing` is the number of its latest pressing, and the other fields describe that one alone.
// `banked` is its time from stays that have ended.
pub data Book {
  owner_id: Text,
  details: BookDetails,
  banked: Duration = 0s,
  stay: Stay? = none,
  finding: Finding? = none,
  pressing: Int = 1,
}

// A pressing as it stood when the book's next one started.
pub data EarlierPressing { plan: Plan, time_had: Duration, finding: Finding? }

// A book's time in one press. It gains whatever the press's stopwatch counts from `start_reading`
// on, so opening a press stops every clock in it without touching a book.
pub data Stay {
  press_id: Text,
  start_reading: Duration,
  entry_number: Int,  // The entry that put it in, which gives the order of the stack.
  is_wet: Bool,       // It's marked as too wet to disturb.
}

pub fn Book.press_id(self) -> Text? { @stay?.press_id }

pub fn Book.is_wet(self) -> Bool { @stay?.is_wet == true }

pub data BookIndexes { press: store.Index<Text> }

pub BookIndexes is store.Indexes<Text, Book> {
  fn add_keys(edit self, _id: Text, book: Book) {
    if book.stay is some(stay) { @press.add(stay.press_id) }
  }
}

// One line of the history. It's saved once, and appears in the history of each of `book_ids`.
// `subject_id` is the one book that it's about, if there is one.
pub data Entry {
  signature: Signature,
  event: Event,
  press_id: Text? = none,
  subject_id: Text? = none,
  book_ids: List<Text> = [],
  note: Note = "",
  counts_from: Moment? = none,  // For a closing, when the press's stopwatch was started.
}

pub data EntryIndexes {
  press: store.Index<Text>,
  book: store.Index<Text>,
  corrects: store.Index<Int>,
  closes: store.Index<Text>,
  signed_as: store.Index<Text>,
  alters: store.Index<Text>,             // the press and the book, if `is_alteration`
  alters_by: store.Index<(Text, Text)>,  // the same, each with its author's id
}

pub EntryIndexes is store.Indexes<Int, Entry> {
  fn add_keys(edit self, _number: Int, entry: Entry) {
    claim every id: Text {
      @book.has(id) == (old @book.has(id) or entry.book_ids.has(id))
    }

    claim every number: Int {
      @corrects.has(number) == (old @corrects.has(number) or entry.event == :corrected(number))
    }

    claim every id: Text {
      @closes.has(id) == (old @closes.has(id) or (entry.event == :closed and entry.press_id == id))
    }

    claim every name: Text {
      @signed_as.has(name) == (old @signed_as.has(name) or name == as_read(entry.signature.name))
    }

    if entry.press_id is some(id) { @press.add(id) }
    for book_id in entry.book_ids { @book.add(book_id) }
    if entry.event is :corrected(number) { @corrects.add(number) }
    if entry.event is :closed and entry.press_id is some(id) { @closes.add(id) }
    @signed_as.add(as_read(entry.signature.name))
    if is_alteration(entry.event) {
      author_id = entry.signature.member_id
      if entry.press_id is some(id) {
        @alters.add(id)
        @alters_by.add((id, author_id))
      }

      if entry.subject_id is some(id) {
        @alters.add(id)
        @alters_by.add((id, author_id))
      }
    }
  }
}

// Whether it changes a press's `Contents`, and the `Placement` of any book that it's about.
fn is_alteration(event: Event) -> Bool {
  match event {
    :opened(_) | :closed | :blotters_swapped => true
    :put_in(_) | :started(_) | :taken_out(_) | :marked_wet | :mark_lifted => true
    :blotters_changed | :tightened | :book_changed(_) | :inspected(_) | :noted | :corrected(_) =>
      false
    :press_added | :press_changed(_) | :retired | :restored => false
  }
}
