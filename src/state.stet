// What the server saves, and the rules that it follows. Rows are held in memory, and each change is
// synced to a log on disk before the reply is sent.
import calls
import server/members
import server/saved_state
import server/store
import ../share/direction { isolated }
import ../share/stopwatch { Stopwatch }
import ./names { as_read }
import ./promises
import ./records {
  Book, BookIndexes, EarlierPressing, Entry, EntryIndexes, Press, Signature, is_made_up,
}
import ./roles
import ./roles { Role }
import ./rules

// A form shows the message that follows each `where`.
pub type UserName = Text
  where not it.is_blank() and it.char_count() <= 100, "Enter a name of up to 100 characters."

// Every member may see all of these rows, so none is private.
pub type State {
  // By user id. Show these to others, and not email addresses.
  pub names: store.Table<Text, UserName> = store.Table(),

  // By id.
  pub presses: store.Table<Text, Press> = store.Table(),
  pub books: store.Table<Text, Book, store.InMemory, BookIndexes> = store.Table(),

  // By book id and number. A book's latest pressing is in the book's own row.
  pub earlier_pressings: store.Table<(Text, Int), EarlierPressing> = store.Table(),

  // By number, which counts from 1.
  pub entries: store.Table<Int, Entry, store.InMemory, EntryIndexes> = store.Table(),

  pub has_sample: Bool = false,
}

pub State is store.Tables

pub const database = saved_state.Database<State>.new()

// Users sign in with an email address that they've shown is theirs. Their session is in a cookie.
pub const store_options: saved_state.Options = saved_state.Options {
  members: members.Options {
    token_transport: :cookie,
    names: :confirmed_emails,
    // So that a head who leaves can be removed by another.
    top_role: Role.head.rank(),
  },
}

pub State is saved_state.Stored {
  keeps_members = true
  keeps_jobs = true
  staff_role = Role.head.rank()  // The lowest rank for an export that takes `Staff`.

  // This runs after every change. If a rule is broken, nothing is saved, and `stet prove` shows
  // that no mutation can break one. state.tests breaks each on purpose.
  fn rules(before: State, after: State, edit tx: saved_state.Tx) {
    // A new table won't compile until it's listed here. Give it its rules in rules.stet.
    State { names: _, presses: _, books: _, earlier_pressings: _, entries: _, has_sample } = after
    is_head = roles.is_head(tx.role)

    kept_names = tx.keeps_rule(
      "only the head names people",
      is_head or after.names.all_changes(before.names, (_, _, _) => false),
    )
    proved require kept_names

    kept_apart = tx.keeps_rule(
      "nobody comes by a name that belongs to someone else",
      rules.new_names_are_free(before, after),
    )
    proved require kept_apart

    kept_earlier = tx.keeps_rule(
      "nothing changes an earlier pressing",
      rules.earlier_pressings_are_kept(before, after),
    )
    proved require kept_earlier

    // The sample is dated in the past, and signed by people who don't exist. It can go only into an
    // empty register, where there's no clock to upset and no history to falsify.
    if is_head and before.is_empty() and has_sample and not before.has_sample { return }

    kept_history =
      tx.keeps_rule("nobody changes or erases an entry", rules.history_is_kept(before, after))
    proved require kept_history

    kept_rows =
      tx.keeps_rule("nobody deletes a press or a book", rules.nothing_is_deleted(before, after))
    proved require kept_rows

    kept_sample = tx.keeps_rule(
      "only the head loads the sample, into an empty register",
      has_sample == before.has_sample,
    )
    proved require kept_sample

    kept_visible = tx.keeps_rule(
      "a new name or title shows as something",
      rules.new_names_are_visible(before, after),
    )
    proved require kept_visible

    kept_setup = tx.keeps_rule(
      "only the head sets up presses",
      is_head or rules.presses_are_as_set_up(before, after),
    )
    proved require kept_setup

    kept_owners = tx.keeps_rule(
      "only its owner or the head changes a book",
      rules.owners_are_kept(before, after)
        and (is_head or rules.only_own_books_change(before, after, tx.user_id)),
    )
    proved require kept_owners

    kept_wet = tx.keeps_rule(
      "only its owner or the head opens a press on a book that's too wet",
      is_head or rules.opens_only_own_wet_books(before, after, tx.user_id),
    )
    proved require kept_wet

    kept_signed = tx.keeps_rule(
      "an entry has its author's name and the server's time",
      rules.entry_is_signed(before, after, tx.user_id, tx.now),
    )
    proved require kept_signed

    kept_recorded =
      tx.keeps_rule("every change is recorded", rules.changes_are_recorded(before, after))
    proved require kept_recorded

    kept_turns = tx.keeps_rule(
      "an entry says what was done to the press",
      rules.turns_match_entries(before, after),
    )
    proved require kept_turns

    kept_moves = tx.keeps_rule(
      "books go in and out only while a press is open",
      rules.books_move_while_open(before, after),
    )
    proved require kept_moves

    kept_room = tx.keeps_rule("a press has room for its books", rules.books_fit(before, after))
    proved require kept_room

    kept_clocks = tx.keeps_rule("no clock jumps", rules.no_clock_jumps(before, after, tx.now))
    proved require kept_clocks

    kept_true = tx.keeps_rule(
      "an entry says just what changed",
      rules.entry_describes_book(before, after) and rules.entry_describes_press(before, after),
    )
    proved require kept_true

    kept_ended = tx.keeps_rule(
      "a pressing ends only as the next starts, and is kept as it stood",
      rules.pressings_end_as_they_stood(before, after),
    )
    proved require kept_ended

    kept_warped = tx.keeps_rule(
      "a book that came out warped doesn't carry on",
      rules.no_warped_book_carries_on(before, after),
    )
    proved require kept_warped

    kept_filed = tx.keeps_rule(
      "an entry is in just the histories that it belongs in",
      rules.entry_is_filed(before, after),
    )
    proved require kept_filed
  }
}

pub fn State.is_empty(self) -> Bool {
  // The sample's exception to the rules rests on this.
  claim if result {
    every number: Int { @entries.row(number) is none }
  }

  claim if result {
    every id: Text { @presses.row(id) is none and @books.row(id) is none }
  }

  @entries.size() == 0 and @presses.size() == 0 and @books.size() == 0
}

pub fn State.press(self, id: Str) -> Press {
  @presses.get(id) else fail calls.not_found("There's no such press.")
}

pub fn State.is_closed(self, press_id: Str) -> Bool {
  @presses.get(press_id) is some(press) and press.is_closed()
}

pub fn State.book(self, id: Str) -> Book {
  @books.get(id) else fail calls.not_found("There's no such book.")
}

// For a number that came from the register itself, since entries are never erased.
pub fn State.entry(self, number: Int) -> Entry {
  @entries.get(number) else panic("that entry exists")
}

pub fn State.books_in(self, press_id: Str) -> List<Text> {
  // The rules and the code both call this, so only this claim would notice a mistake in it.
  claim every id: Text {
    result.has(id) == (@books.row(id) is some(book) and book.stay?.press_id == press_id)
  }

  @books.all_with_key(it => it.press, press_id).keys()
}

pub fn State.book_count(self, press_id: Str) -> Int {
  claim result == min(@books_in(press_id).size, 1 << 50)  // The store counts no higher.

  @books.count_by(it => it.press, press_id)
}

// The clock of a book's latest pressing, which runs only while the book is in a closed press.
pub fn State.stopwatch_of(self, book: Book) -> Stopwatch {
  claim result.is_running() == (book.stay is some(stay) and @is_closed(stay.press_id))

  stay = book.stay else return Stopwatch { banked: book.banked }
  press = @presses.get(stay.press_id) else panic("presses are never deleted")
  gained = press.stopwatch.banked - stay.start_reading
  Stopwatch { ..press.stopwatch, banked: book.banked + gained }
}

// Whether the name belongs to an account other than this one.
pub fn State.is_name_taken(self, name: Str, member_id: Str) -> Bool {
  // The rules and the code both call this, so only this claim would notice a mistake in it.
  claim result == promises.is_someone_elses(self, name, member_id)

  wanted = as_read(name)
  for row in @names.all() {
    id = row.key()
    prove @names.row(id) == row.value()
    if id != member_id and not is_made_up(id) and as_read(row.value()) == wanted { return true }
  }

  for row in @entries.all_with_key(it => it.signed_as, wanted) {
    id = row.value().signature.member_id
    if id != member_id and not is_made_up(id) { return true }
  }

  false
}

pub fn State.next_number(self) -> Int { @entries.size() + 1 }

// What goes on the entry that this change makes. Members are named as they're invited, so only a
// bug could leave one without a name, and they mustn't then write in the history.
pub fn State.signature(self, tx: saved_state.Tx) -> Signature {
  claim succeeds == (@names.row(tx.user_id) is not none)
  claim if succeeds {
    result.member_id == tx.user_id and result.at == tx.now and @names.row(tx.user_id) == result.name
  }

  name = @names.get(tx.user_id) else fail calls.forbidden("Your account has no name to sign with.")
  Signature { member_id: tx.user_id, name, at: tx.now }
}

// How to say who signed something. Never show a signature's name by itself, since it may be one
// that nobody knows them by. The names in it are already isolated.
pub fn State.credit(self, signed: Signature) -> Text {
  match @names.get(signed.member_id) {
    some(today) if today != signed.name => "{isolated(signed.name)} (now {isolated(today)})"
    else => isolated(signed.name)
  }
}

// Who last closed or opened the press, or none if it has never been closed.
pub fn State.turned_by(self, press_id: Str) -> Text? {
  press = @press(press_id)
  if @entries.count_by(it => it.closes, press_id) == 0 { return none }
  @credit(press.last_turn)
}
