// Each thing that can be done in the bindery, with the entry that records it. Callers ask
// access.stet first, and `State.rules` stops one that doesn't.
import ../share/events { Event, Revision }
import ../share/press_details { PressDetails }
import ./records { Entry, Press, Signature }
import ./state { State }

fn record(edit db: State, take entry: Entry) { db.entries.insert(db.next_number(), entry) }

// ## Setting up presses

pub fn add_press(edit db: State, signature: Signature, id: Str, details: PressDetails) {
  db.presses.insert(id, Press { details })
  record(edit db, Entry { signature, event: :press_added, press_id: id })
}

pub fn revise_press(edit db: State, signature: Signature, id: Str, details: PressDetails) {
  press = db.press(id)
  if details == press.details { return }
  db.presses.put(id, Press { ..press, details })
  event = Event.press_changed(Revision { was: press.details, now: details })
  record(edit db, Entry { signature, event, press_id: id })
}

pub fn set_retired(edit db: State, signature: Signature, id: Str, is_retired: Bool) {
  press = db.press(id)
  if is_retired == press.is_retired { return }
  db.presses.put(id, Press { ..press, is_retired })
  event: Event = if is_retired { :retired } else { :restored }
  record(edit db, Entry { signature, event, press_id: id })
}
