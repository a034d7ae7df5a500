// Reading the history.
import server/backend { User }
import ../share/events { Event }
import ./access
import ./records { Entry }
import ./state { State }

// A press or a book that an entry names, under the name that it has today.
pub data Mention { key id: Text, name: Text }

pub data Correction { key number: Int, author: Text, at: Moment, note: Text }

pub data ShownEntry {
  key number: Int,
  author: Text,
  at: Moment,
  event: Event,
  press: Mention?,
  subject: Mention?,
  books: List<Mention>,
  note: Text,
  corrections: List<Correction>,
}

// The newest entries come first. `older` is what to pass as `before` for the following page.
pub data HistoryPage { entries: List<ShownEntry>, older: Text? }

const page_size = 40
const latest_count = 5

// Anyone can add to a history and nobody can shorten it, so no reply may grow with one.
const book_page_size = 200
const most_corrections = 20

export query latest(user: User, db: State) -> List<ShownEntry> {
  access.entries(db, user)
    .reversed()
    .limit(latest_count)
    .map(row => shown(db, row.key(), row.value()))
}

export query of_workshop(user: User, db: State, before: Text?) -> HistoryPage {
  newest_first = access.entries(db, user).reversed()
  page = newest_first.page(before else "", page_size, (number, entry) => shown(db, number, entry))
  HistoryPage { entries: page.items, older: page.next }
}

export query of_press(user: User, db: State, id: Text, before: Text?) -> HistoryPage {
  newest_first = access.entries_of_press(db, user, id).reversed()
  page = newest_first.page(before else "", page_size, (number, entry) => shown(db, number, entry))
  HistoryPage { entries: page.items, older: page.next }
}

// A book is pressed for days and not for years, so its history comes whole. The newest is first.
export query of_book(user: User, db: State, id: Text) -> List<ShownEntry> {
  claim succeeds and every number: Int {
    result.any(sent => sent.number == number)
      == (db.entries.row(number) is some(entry) and entry.book_ids.has(id))
  }

  claim succeeds and every sent in result {
    db.entries.row(sent.number) is some(entry) and is_same(db, sent, entry)
  }

  claim succeeds and result.size <= book_page_size

  access.entries_of_book(db, user, id)
    .reversed()
    .to_list()
    .map(((number, entry)) => shown(db, number, entry))
}

// It's the entry as that was saved, with each of its corrections.
spec fn is_same(db: State, sent: ShownEntry, entry: Entry) -> Bool {
  sent.author == entry.signature.name
    and sent.at == entry.signature.at
    and sent.event == entry.event
    and sent.note == entry.note
    and are_corrections_of(db, sent.number, sent.corrections)
}

spec fn are_corrections_of(db: State, original: Int, corrections: [Correction]) -> Bool {
  every number: Int {
    corrections.any(sent => sent.number == number)
      == (db.entries.row(number) is some(entry) and entry.event == :corrected(original))
  }
}

fn shown(db: State, number: Int, entry: Entry) -> ShownEntry {
  claim result.number == number and is_same(db, result, entry)
  claim result.corrections.size <= most_corrections

  ShownEntry {
    number,
    author: entry.signature.name,
    at: entry.signature.at,
    event: entry.event,
    press: entry.press_id.map(id => mention_press(db, id)),
    subject: entry.subject_id.map(id => mention_book(db, id)),
    books: entry.book_ids.map(id => mention_book(db, id)),
    note: entry.note,
    corrections: corrections_of(db, number),
  }
}

fn corrections_of(db: State, original: Int) -> List<Correction> {
  claim are_corrections_of(db, original, result)

  db.entries.all_with_key(it => it.corrects, original).to_list().map(((number, entry)) => {
    Correction { number, author: entry.signature.name, at: entry.signature.at, note: entry.note }
  })
}

pub fn mention_press(db: State, id: Str) -> Mention {
  press = db.presses.get(id) else panic("presses are never deleted")
  Mention { id, name: press.details.name }
}

fn mention_book(db: State, id: Str) -> Mention {
  book = db.books.get(id) else panic("books are never deleted")
  Mention { id, name: book.details.title }
}
