// The rules that `State.rules` holds every change to. Each compares the register before a change
// with the register after it.
import ./records { Entry, Signature }
import ./state { State }

// The entry that the change has added, if any.
fn new_entry(before: State, after: State) -> Entry? { after.entries.get(before.next_number()) }

pub fn history_is_kept(before: State, after: State) -> Bool {
  after.entries.all_old_rows(before.entries, _ => false)
}

// There's at most one new entry, so the other rules need look only at that.
pub fn entry_is_signed(before: State, after: State, signature: Signature) -> Bool {
  after.entries.all_changes(before.entries, (number, _, entry) => {
    number == before.next_number() and entry?.signature == signature
  })
}

pub fn nothing_is_deleted(before: State, after: State) -> Bool {
  after.presses.all_changes(before.presses, (_, _, press) => press is not none)
}

pub fn changes_are_recorded(before: State, after: State) -> Bool {
  entry = new_entry(before, after)
  is_new = not before.entries.has(before.next_number())
  after.presses.all_changes(before.presses, (id, _, _) => is_new and entry?.press_id == id)
}

pub fn presses_are_as_set_up(before: State, after: State) -> Bool {
  after.presses.all_new_values(
    before.presses,
    press => (press.details, press.is_retired),
    _ => false,
  )
}
