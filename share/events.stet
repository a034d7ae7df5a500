// The things that an entry in the history can record.
import ./press_details { PressDetails }

pub type Event = press_added | press_changed(Revision<PressDetails>) | retired | restored

pub data Revision<T> { was: T, now: T }

pub type Note = Text where it.char_count() <= 500, "Keep the note to 500 characters."
