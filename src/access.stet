// Who may see and do what. Queries and mutations get their rows from these functions, and don't
// test the user themselves.
import server/backend { User }
import server/store
import ./records { Entry, Press }
import ./state { State }

// ## Reading
// The register is shared, so these ask only for a member who is signed in.

// They come with their ids, oldest first.
pub fn presses(db: State, _member: User) -> List<(Text, Press)> { db.presses.all().to_list() }

pub type Entries = store.Iter<Int, Entry, store.InMemory, store.ByKey>
pub type EntriesOf = store.Iter<Int, Entry, store.InMemory, store.ByIndex<Int>>

pub fn entries(db: State, _member: User) -> Entries {
  from db
  claim not result.has_started

  db.entries.all()
}

pub fn entries_of_press(db: State, _member: User, id: Str) -> EntriesOf {
  from db
  claim not result.has_started

  db.entries.all_with_key(it => it.press, id)
}
