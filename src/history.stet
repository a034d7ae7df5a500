// Reading the history.
import server/backend { User }
import server/store
import ../share/events { Event }
import ./access
import ./promises { credits }
import ./records { Entry }
import ./state { State }

// A press or a book that an entry names, under the name that it has today.
pub data Mention { key id: Text, name: Text }

pub data Correction { key number: Int, author: Text, at: Moment, note: Text }

pub data ShownEntry {
  key number: Int,
  author: Text,
  at: Moment,
  event: Event,
  press: Mention?,
  subject: Mention?,
  books: List<Mention>,
  note: Text,
  corrections: List<Correction>,
  corrections_from: Int?,  // If there are too many to list, the number of the first that is.
}

// The newest entries come first. `older` is what to pass as `before` for the following page.
//
// The workshop's and a press's histories use the store's own cursor, which is text. A book's uses
// an entry's number, since that lets `of_book` claim that its pages skip nothing. Both are in
// addresses that people may have kept.
pub data HistoryPage<Cursor> { entries: List<ShownEntry>, older: Cursor? }

const page_size = 40
const latest_count = 5

// Anyone can add to a history and nobody can shorten it, so it's never sent whole.
const book_page_size = 200
const most_corrections = 20

export query latest(user: User, db: State) -> List<ShownEntry> {
  access.entries(db, user)
    .reversed()
    .limit(latest_count)
    .map(row => shown(db, row.key(), row.value()))
}

export query of_workshop(user: User, db: State, before: Text?) -> HistoryPage<Text> {
  page_of(db, access.entries(db, user), before)
}

export query of_press(user: User, db: State, id: Text, before: Text?) -> HistoryPage<Text> {
  page_of(db, access.entries_of_press(db, user, id), before)
}

fn page_of<Order: store.Order<Int, Entry, store.InMemory>>(
  db: State,
  take entries: access.Entries<Order>,
  before: Text?,
) -> HistoryPage<Text> {
  page =
    entries.reversed().page(before else "", page_size, (number, entry) => shown(db, number, entry))
  HistoryPage { entries: page.items, older: page.next }
}

// It has the book's entries from number `older` up to `before`, and none stands for no limit.
export query of_book(user: User, db: State, id: Text, before: Int?) -> HistoryPage<Int> {
  claim succeeds and every number: Int {
    result.entries.any(sent => sent.number == number)
      == (db.entries.row(number) is some(entry)
        and entry.book_ids.has(id)
        and number >= (result.older else number)
        and number < (before else number + 1))
  }

  claim succeeds and every sent in result.entries {
    db.entries.row(sent.number) is some(entry) and is_same(db, sent, entry)
  }

  claim succeeds and result.entries.size <= book_page_size

  // Only a full page has another after it, and that one begins where this one ends.
  claim succeeds
    and if result.older is some(older) {
      result.entries.size == book_page_size and result.entries.any(sent => sent.number == older)
    }

  all_numbers = access.entries_of_book(db, user, id).keys()
  wanted = all_numbers.filter(number => before is not some(end) or number < end)
  (numbers, older) = newest(wanted, book_page_size)
  entries = numbers.reversed().map(number => shown(db, number, db.entry(number)))
  HistoryPage { entries, older }
}

// Returns the `count` highest numbers in order, and the lowest of those if any were left out.
fn newest(numbers: [Int], count: Int) -> (List<Int>, Int?) {
  proved require count > 0
  claim every n: Int {
    result.0.has(n) == (numbers.has(n) and n >= (result.1 else n))
  }

  claim result.0.size <= count
  claim if result.1 is some(lowest) { result.0.size == count and result.0.has(lowest) }

  in_order = numbers.sorted()
  if in_order.size <= count { return (in_order, none) }
  cut = in_order.size - count
  (copy in_order[cut..], in_order[cut])
}

// It's the entry as that was saved, with its corrections.
spec fn is_same(db: State, sent: ShownEntry, entry: Entry) -> Bool {
  credits(db, sent.author, entry.signature)
    and sent.at == entry.signature.at
    and sent.event == entry.event
    and sent.note == entry.note
    and sent.press?.id == entry.press_id
    and sent.subject?.id == entry.subject_id
    and sent.books.map(book => book.id) == entry.book_ids
    and are_corrections_of(db, sent.number, sent.corrections, sent.corrections_from)
}

spec fn are_corrections_of(
  db: State,
  original: Int,
  corrections: [Correction],
  from: Int?,
) -> Bool {
  corrections.size <= most_corrections
    and (from is none or corrections.size == most_corrections)
    and corrections.all(sent => is_same_correction(db, sent))
    and every number: Int {
      corrections.any(sent => sent.number == number)
        == (db.entries.row(number) is some(entry)
          and entry.event == :corrected(original)
          and number >= (from else number))
    }
}

spec fn is_same_correction(db: State, sent: Correction) -> Bool {
  db.entries.row(sent.number) is some(entry)
    and credits(db, sent.author, entry.signature)
    and sent.at == entry.signature.at
    and sent.note == entry.note
}

fn shown(db: State, number: Int, entry: Entry) -> ShownEntry {
  claim result.number == number and is_same(db, result, entry)

  (corrections, corrections_from) = corrections_of(db, number)
  ShownEntry {
    number,
    author: db.credit(entry.signature),
    at: entry.signature.at,
    event: entry.event,
    press: entry.press_id.map(id => mention_press(db, id)),
    subject: entry.subject_id.map(id => mention_book(db, id)),
    books: entry.book_ids.map(id => mention_book(db, id)),
    note: entry.note,
    corrections,
    corrections_from,
  }
}

fn corrections_of(db: State, original: Int) -> (List<Correction>, Int?) {
  claim are_corrections_of(db, original, result.0, result.1)

  all_numbers = db.entries.all_with_key(it => it.corrects, original).keys()
  (numbers, from) = newest(all_numbers, most_corrections)
  corrections = numbers.map(number => {
    entry = db.entry(number)
    Correction {
      number,
      author: db.credit(entry.signature),
      at: entry.signature.at,
      note: entry.note,
    }
  })

  (corrections, from)
}

pub fn mention_press(db: State, id: Str) -> Mention {
  press = db.presses.get(id) else panic("presses are never deleted")
  Mention { id, name: press.details.name }
}

fn mention_book(db: State, id: Str) -> Mention {
  book = db.books.get(id) else panic("books are never deleted")
  Mention { id, name: book.details.title }
}
