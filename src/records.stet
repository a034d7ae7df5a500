// The rows that the server saves.
import server/store
import ../share/events { Event, Note }
import ../share/press_details { PressDetails }
import ../share/stopwatch { Stopwatch }

// Who did something and when. It has the name that they had then.
pub data Signature { member_id: Text, name: Text, at: Moment }

pub data Press {
  details: PressDetails,
  last_turn: Signature,  // who last opened or closed it
  stopwatch: Stopwatch = Stopwatch {},
  is_retired: Bool = false,
}

// Being closed and counting time are the same fact, so they can't disagree.
pub fn Press.is_closed(self) -> Bool { @stopwatch.is_running() }

// One line of the history. It's saved once, however many histories it appears in.
pub data Entry { signature: Signature, event: Event, press_id: Text? = none, note: Note = "" }

pub data EntryIndexes { press: store.Index<Text> }

pub EntryIndexes is store.Indexes<Int, Entry> {
  fn add_keys(edit self, _number: Int, entry: Entry) {
    if entry.press_id is some(id) { @press.add(id) }
  }
}
