// The rules that `State.rules` holds every change to. Each compares the register before a change
// with the register after it.
import ../share/events { Event }
import ../share/stopwatch { Stopwatch }
import ./records { Entry, Signature }
import ./state { State }

// The entry that the change has added, if any.
fn new_entry(before: State, after: State) -> Entry? {
  number = before.next_number()
  if before.entries.has(number) { none } else { after.entries.get(number) }
}

// ## The history

pub fn history_is_kept(before: State, after: State) -> Bool {
  after.entries.all_old_rows(before.entries, _ => false)
}

// There's at most one new entry, so the other rules need look only at that.
pub fn entry_is_signed(before: State, after: State, signature: Signature) -> Bool {
  after.entries.all_changes(before.entries, (number, _, entry) => {
    number == before.next_number() and entry?.signature == signature
  })
}

pub fn nothing_is_deleted(before: State, after: State) -> Bool {
  after.presses.all_changes(before.presses, (_, _, press) => press is not none)
}

pub fn changes_are_recorded(before: State, after: State) -> Bool {
  entry = new_entry(before, after)
  after.presses.all_changes(before.presses, (id, _, _) => entry?.press_id == id)
}

// ## Who may change what

pub fn presses_are_as_set_up(before: State, after: State) -> Bool {
  after.presses.all_new_values(
    before.presses,
    press => (press.details, press.is_retired),
    _ => false,
  )
}

// ## Clocks

// A stopwatch may be started or stopped, but its reading never jumps.
pub fn no_clock_jumps(before: State, after: State, now: Moment) -> Bool {
  after.presses.all_changes(before.presses, (_, old_press, new_press) => {
    press = new_press else return true
    watch = press.stopwatch
    old_watch = old_press?.stopwatch else Stopwatch {}
    watch == old_watch or watch == old_watch.stopped(now) or watch == old_watch.started(now)
  })
}

// A press opens or closes only with an entry that says so, and no entry says what didn't happen.
pub fn turns_match_entries(before: State, after: State) -> Bool {
  entry = new_entry(before, after)
  has_entries = after.presses.all_changes(before.presses, (id, _, _) => {
    match (before.is_closed(id), after.is_closed(id)) {
      (true, false) => entry?.event is some(:opened(_))
      (false, true) => entry?.event is some(:closed)
      else => true
    }
  })

  added = entry else return has_entries
  id = added.press_id else return has_entries
  has_entries and can_happen(added.event, before.is_closed(id), after.is_closed(id))
}

table can_happen(event: Event, was_closed: Bool, is_closed: Bool) -> Bool {
  :opened(_)        | true                                     | false => true
  :blotters_changed | false                                    | false => true
  :closed           | false                                    | true  => true
  :tightened        | true                                     | true  => true
  :opened(_) or :blotters_changed or :closed or :tightened | _ | _     => false
  _                 | _                                        | _     => true
}
