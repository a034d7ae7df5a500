// The things that an entry in the history can record.
import ./book_details { BookDetails, Finding, Plan }
import ./press_details { PressDetails }

pub type Event =
  | opened(Reason)
  | blotters_changed
  | closed                // An open press was tightened.
  | tightened             // A closed press was given another turn.
  | put_in(is_wet: Bool)  // It carried on, or else it went in before there were pressings.
  | taken_out(Finding)
  | marked_wet
  | mark_lifted
  | book_changed(Revision<BookDetails>)
  | inspected(Finding)  // Its boards were looked at again, after it came out.
  | noted
  | corrected(number: Int)
  | press_added
  | press_changed(Revision<PressDetails>)
  | retired
  | restored
  | started(Start)    // A book went in for a new pressing.
  | blotters_swapped  // A closed press was opened, given blotters and closed, in no time.

pub data Start { number: Int, plan: Plan, is_wet: Bool }

// Why a press was opened.
pub table Reason | label: Str          | purpose: Str {
  fetch          | "Take a book out"   | "to take a book out"
  load           | "Put a book in"     | "to put a book in"
  blotters       | "Change blotters"   | "to change the blotters"
  inspect        | "Check on the work" | "to check on the work"
}

pub data Revision<T> { was: T, now: T }

pub type Note = Text where it.char_count() <= 500, "Keep the note to 500 characters."

// A note that stands by itself, and so can't be blank.
pub type Remark = Text
  where not it.is_blank() and it.char_count() <= 500, "Write a note of up to 500 characters."
