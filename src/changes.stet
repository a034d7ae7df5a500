// Each thing that can be done in the bindery, with the entry that records it. Callers ask
// access.stet first, and `State.rules` stops one that doesn't.
import ../share/events { Event, Note, Reason, Revision }
import ../share/press_details { PressDetails }
import ./records { Entry, Press, Signature }
import ./state { State }

fn record(edit db: State, take entry: Entry) { db.entries.insert(db.next_number(), entry) }

// ## At a press

pub fn open(edit db: State, signature: Signature, id: Str, reason: Reason, note: Note) {
  press = db.press(id)
  stopwatch = press.stopwatch.stopped(signature.at)
  db.presses.put(id, Press { ..press, stopwatch, last_turn: signature })
  record_at_press(edit db, signature, id, :opened(reason), note)
}

pub fn change_blotters(edit db: State, signature: Signature, id: Str, note: Note) {
  record_at_press(edit db, signature, id, :blotters_changed, note)
}

pub fn close(edit db: State, signature: Signature, id: Str, note: Note) {
  press = db.press(id)
  stopwatch = press.stopwatch.started(signature.at)
  db.presses.put(id, Press { ..press, stopwatch, last_turn: signature })
  record_at_press(edit db, signature, id, :closed, note)
}

pub fn tighten(edit db: State, signature: Signature, id: Str, note: Note) {
  record_at_press(edit db, signature, id, :tightened, note)
}

fn record_at_press(edit db: State, signature: Signature, id: Str, event: Event, note: Note) {
  record(edit db, Entry { signature, event, press_id: id, note })
}

// ## Setting up presses

pub fn add_press(edit db: State, signature: Signature, id: Str, details: PressDetails) {
  db.presses.insert(id, Press { details, last_turn: signature })
  record(edit db, Entry { signature, event: :press_added, press_id: id })
}

pub fn revise_press(edit db: State, signature: Signature, id: Str, details: PressDetails) {
  press = db.press(id)
  if details == press.details { return }
  db.presses.put(id, Press { ..press, details })
  event = Event.press_changed(Revision { was: press.details, now: details })
  record(edit db, Entry { signature, event, press_id: id })
}

pub fn set_retired(edit db: State, signature: Signature, id: Str, is_retired: Bool) {
  press = db.press(id)
  if is_retired == press.is_retired { return }
  db.presses.put(id, Press { ..press, is_retired })
  event: Event = if is_retired { :retired } else { :restored }
  record(edit db, Entry { signature, event, press_id: id })
}
