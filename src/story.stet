// Sums up each of a book's pressings from its history, for someone who wants to know why a board
// has warped.
import calls
import time
import server/backend { User }
import ../share/events { Reason, Start }
import ../share/spans { Condition, Span }
import ./access
import ./books { ShownPressing }
import ./promises { credits, is_pressing_shown_truly, lists_pressings }
import ./state { State }

// `span_index` is the span that it began, which lasts until the press is closed or the book is out.
// A swap of blotters lasts no time and begins none, so it has the pressed span that it came in.
pub data Opening {
  key number: Int,
  at: Moment,
  is_swap: Bool,
  author: Text,
  is_by_owner: Bool,
  reason: Reason,
  was_wet: Bool,
  pressed_before: time.Milliseconds,
  span_index: Int,
}

pub data Story {
  pressing: ShownPressing,
  spans: List<Span> = [],
  openings: List<Opening> = [],
  blotter_changes: Int = 0,
  press_ids: List<Text> = [],  // those that were closed on it
  report_number: Int? = none,  // the entry that last reported on it
}

// With no number, it's of the latest pressing.
export query of_book(user: User, db: State, id: Text, pressing: Int?) -> Story {
  claim if succeeds {
    every opening in result.openings {
      db.entries.row(opening.number) is some(entry) and credits(db, opening.author, entry.signature)
    }
  }

  claim if succeeds {
    result.pressing.number == (pressing else db.books.row(id)?.pressing)
      and is_pressing_shown_truly(db, id, result.pressing)
  }

  stories = of_each_pressing(db, user, id)
  number = pressing else stories.size
  if not (1 <= number <= stories.size) { fail calls.not_found("There's no such pressing.") }
  stories[number - 1]
}

// The entries come oldest first, and one at a time, since a long history may not fit in memory.
pub fn of_each_pressing(db: State, user: User, book_id: Str) -> List<Story> {
  claim if succeeds {
    lists_pressings(db, book_id, result.map(told => told.pressing))
  }

  owner_id = db.book(book_id).owner_id
  var stories = books.pressings_of(db, book_id).map(pressing => Story { pressing })
  var index = 0, is_wet = false, pressed = 0s

  // A closing that an earlier release saved has no `counts_from`. The nearest that this book's
  // history has is the latest time in its stay.
  var latest = Moment.epoch()
  for row in access.entries_of_book(db, user, book_id) {
    (number, entry) = (row.key(), row.value())
    (signature, is_subject) = (entry.signature, entry.subject_id == book_id)
    latest = max(latest, signature.at)
    if is_subject and entry.event is :started(start) { (index, pressed) = (start.number - 1, 0s) }
    edit story = stories[index]
    match entry.event {
      :put_in(was_marked) | :started(Start { is_wet: was_marked, .. }) if is_subject => {
        latest = signature.at
        is_wet = was_marked
        story.begin(:loose, signature.at)
      }
      :taken_out(_) if is_subject => {
        story.begin(:out, signature.at)
        story.report_number = number
      }
      :inspected(_) => story.report_number = number
      :marked_wet => is_wet = true
      :mark_lifted => is_wet = false
      :closed => {
        // If the books had to wait for the clock, that time is in no span.
        story.end_span(signature.at)
        story.spans.push(Span { condition: :pressed, from: entry.counts_from else latest })
        if entry.press_id is some(id) and not story.press_ids.has(id) { story.press_ids.push(id) }
      }
      :blotters_changed => story.blotter_changes += 1
      :opened(_) | :blotters_swapped => {
        is_swap = entry.event is :blotters_swapped
        span = story.spans.last() else panic("the press was closed on it")
        pressed_before = pressed + span.length(signature.at)
        if is_swap {
          story.blotter_changes += 1
        } else {
          pressed = pressed_before
          story.begin(:loose, signature.at)
        }

        story.openings.push(Opening {
          number,
          at: signature.at,
          is_swap,
          author: db.credit(signature),
          is_by_owner: signature.member_id == owner_id,
          reason: if entry.event is :opened(reason) { reason } else { :blotters },
          was_wet: is_wet,
          pressed_before,
          span_index: story.spans.size - 1,
        })
      }
      else => {}
    }
  }

  stories
}

fn Story.begin(edit self, condition: Condition, at: Moment) {
  @end_span(at)
  @spans.push(Span { condition, from: at })
}

fn Story.end_span(edit self, at: Moment) {
  if not @spans.is_empty() { @spans[@spans.size - 1].to = at }
}
