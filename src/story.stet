// Sums up each of a book's pressings from its history, for someone who wants to know why a board
// has warped.
import calls
import server/backend { User }
import ../share/events { Event, Reason }
import ../share/openings { Opening }
import ../share/spans { Span }
import ../share/stopwatch { Stopwatch }
import ./access
import ./books { ShownPressing }
import ./promises { credits, is_pressing_shown_truly, lists_pressings }
import ./records { Entry }
import ./state { State }

pub data Story {
  pressing: ShownPressing,
  spans: List<Span> = [],
  openings: List<Opening> = [],
  blotter_changes: Int = 0,
  press_ids: List<Text> = [],  // those that were closed on it
  report_number: Int? = none,  // the entry that last reported on it
}

// With no number, it's of the latest pressing.
export query of_book(user: User, db: State, id: Text, pressing: Int?) -> Story {
  claim if succeeds {
    every opening in result.openings {
      db.entries.row(opening.number) is some(entry) and credits(db, opening.author, entry.signature)
    }
  }

  claim if succeeds {
    result.pressing.number == (pressing else db.books.row(id)?.pressing)
      and is_pressing_shown_truly(db, id, result.pressing)
  }

  stories = of_each_pressing(db, user, id)
  number = pressing else stories.size
  if not (1 <= number <= stories.size) { fail calls.not_found("There's no such pressing.") }
  stories[number - 1]
}

// The entries come oldest first, and one at a time, since a long history may not fit in memory.
pub fn of_each_pressing(db: State, user: User, book_id: Str) -> List<Story> {
  claim if succeeds {
    lists_pressings(db, book_id, result.map(story => story.pressing))
  }

  owner_id = db.book(book_id).owner_id
  var stories = books.pressings_of(db, book_id).map(pressing => Story { pressing })
  var standing = Standing {}
  for row in access.entries_of_book(db, user, book_id) {
    (number, entry) = (row.key(), row.value())
    standing.latest_date = max(standing.latest_date, entry.signature.at)

    // A neighbor's going in or coming out is in the book's history, but is no part of its story.
    if entry.subject_id is some(id) and id != book_id { continue }
    standing.follow(entry)
    edit story = stories[standing.pressing - 1]
    if standing.span_begun_by(entry) is some(next) { story.add_span(next, entry.signature.at) }
    story.tally(number, entry)
    if opening_reason(entry.event) is some(reason) {
      story.openings.push(Opening {
        number,
        at: entry.signature.at,
        is_swap: entry.event is :blotters_swapped,
        author: db.credit(entry.signature),
        is_by_owner: entry.signature.member_id == owner_id,
        reason,
        was_wet: standing.is_wet,
        pressed_before: standing.stopwatch.reading(entry.signature.at),
        span_index: story.spans.size - 1,
      })
    }
  }

  stories
}

// How a book stood just after an entry in its history.
data Standing {
  pressing: Int = 1,
  stopwatch: Stopwatch = Stopwatch {},
  is_wet: Bool = false,
  latest_date: Moment = Moment.epoch(),  // of any entry since it last went in
}

fn Standing.follow(edit self, entry: Entry) {
  at = entry.signature.at
  match entry.event {
    :started(start) => self = Standing {
      pressing: start.number,
      is_wet: start.is_wet,
      latest_date: at,
    }
    :put_in(is_wet) => self = Standing { ..self, is_wet, latest_date: at }
    :marked_wet => @is_wet = true
    :mark_lifted => @is_wet = false
    :closed => @stopwatch = @stopwatch.started(@counts_from(entry))
    :opened(_) => @stopwatch = @stopwatch.stopped(at)
    else => {}
  }
}

// A closing that an earlier release saved has no `counts_from`. The nearest that this book's
// history has is the latest date in its stay.
fn Standing.counts_from(self, closing: Entry) -> Moment { closing.counts_from else @latest_date }

fn Standing.span_begun_by(self, entry: Entry) -> Span? {
  at = entry.signature.at
  match entry.event {
    :started(_) | :put_in(_) | :opened(_) => Span { condition: :loose, from: at }
    :taken_out(_) => Span { condition: :out, from: at }

    // If the books had to wait for the clock, that time is in no span.
    :closed => Span { condition: :pressed, from: @counts_from(entry) }
    else => none
  }
}

// Returns none if the event isn't an opening.
fn opening_reason(event: Event) -> Reason? {
  match event {
    :opened(reason) => reason
    :blotters_swapped => Reason.blotters
    else => none
  }
}

// The span before it ends at `last_end`.
fn Story.add_span(edit self, next: Span, last_end: Moment) {
  if not @spans.is_empty() { @spans[@spans.size - 1].to = last_end }
  @spans.push(next)
}

fn Story.tally(edit self, number: Int, entry: Entry) {
  match entry.event {
    :blotters_changed | :blotters_swapped => @blotter_changes += 1
    :closed => if entry.press_id is some(id) and not @press_ids.has(id) { @press_ids.push(id) }
    :taken_out(_) | :inspected(_) => @report_number = number
    else => {}
  }
}
