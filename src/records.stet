// The rows that the server saves.
import server/store
import ../share/events { Event, Note }
import ../share/press_details { PressDetails }

// Who did something and when. It has the name that they had then.
pub data Signature { member_id: Text, name: Text, at: Moment }

pub data Press { details: PressDetails, is_retired: Bool = false }

// One line of the history. It's saved once, however many histories it appears in.
pub data Entry { signature: Signature, event: Event, press_id: Text? = none, note: Note = "" }

pub data EntryIndexes { press: store.Index<Text> }

pub EntryIndexes is store.Indexes<Int, Entry> {
  fn add_keys(edit self, _number: Int, entry: Entry) {
    if entry.press_id is some(id) { @press.add(id) }
  }
}
