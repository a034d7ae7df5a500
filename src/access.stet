// Who may see and do what. Queries and mutations get their rows from these functions, and don't
// test the user themselves.
import calls
import server/backend { User }
import server/store
import ./records { Entry, Press }
import ./state { State }

// ## Reading
// The register is shared, so these ask only for a member who is signed in.

// The oldest comes first.
pub fn press_ids(db: State, _member: User) -> List<Text> { db.presses.all().keys() }

pub type Entries = store.Iter<Int, Entry, store.InMemory, store.ByKey>
pub type EntriesOf = store.Iter<Int, Entry, store.InMemory, store.ByIndex<Int>>

pub fn entries(db: State, _member: User) -> Entries {
  from db
  claim not result.has_started

  db.entries.all()
}

pub fn entries_of_press(db: State, _member: User, id: Str) -> EntriesOf {
  from db
  claim not result.has_started

  db.entries.all_with_key(it => it.press, id)
}

// ## At a press

pub type PressAction = open | change_blotters | close | tighten

// Returns why this can't be done to the press now, or none if it can.
pub fn press_refusal(press: Press, action: PressAction) -> Text? {
  (name, turner) = (press.details.name, press.last_turn.name)
  if press.is_retired { return "{name} has been retired." }
  match (action, press.is_closed()) {
    (:open, false) => "{turner} has already opened {name}."
    (:tighten, false) => "{turner} has opened {name}, so it needs closing."
    (:close, true) => "{turner} has already closed {name}."
    (:change_blotters, true) => "{turner} has closed {name}. Record an opening first."
    else => none
  }
}

pub fn check_press(db: State, id: Str, action: PressAction) {
  if press_refusal(db.press(id), action) is some(reason) { fail calls.forbidden(reason) }
}
