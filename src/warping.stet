// What the warped pressings have in common, for finding out if a press or an opening is to blame.
import fields
import time
import unicode
import server/backend { User }
import ../share/book_details { Cloth }
import ./access
import ./books { ShownPressing }
import ./history { Mention }
import ./promises { is_pressing_shown_truly, lists_pressings, stands_warped }
import ./state { State }
import ./story { Story, of_each_pressing }

// It counts the pressings that the press was closed on.
pub data PressTally {
  key id: Text,
  name: Text,
  is_retired: Bool,
  warped: Int = 0,
  reported: Int = 0,
}

pub PressTally is fields.Fields

pub data LongestOpening { author: Text, length: time.Milliseconds }

// `report_number` is the entry that last reported on it.
pub data WarpedPressing {
  key report_number: Int,
  book: Mention,
  cloth: Cloth,
  pressing: ShownPressing,
  presses: List<Mention>,
  longest_opening: LongestOpening?,
}

// The newest report comes first.
pub data Warping { presses: List<PressTally>, pressings: List<WarpedPressing> }

export query summary(user: User, db: State) -> Warping {
  claim if succeeds { result.pressings.all(row => is_true_warp(db, row)) }

  // No warp is left out, whatever has been done with the book since.
  claim if succeeds {
    every id: Text { has_every_warp(db, id, result.pressings) }
  }

  var tallies = Map<Text, PressTally>(), pressings = List<WarpedPressing>()
  for id in access.press_ids(db, user) {
    press = db.press(id)
    tallies[id] = PressTally { id, name: press.details.name, is_retired: press.is_retired }
  }

  // One book at a time, so that the whole workshop's history is never in memory.
  book_ids = access.book_ids(db, user)
  for done, book_id in book_ids {
    invariant pressings.all(row => is_true_warp(db, row))
    invariant every i in 0..done { has_every_warp(db, book_ids[i], pressings) }

    stories = of_each_pressing(db, user, book_id)
    for story in stories { count_report(edit tallies, story) }
    pressings.append(warps_of(db, book_id, stories))
  }

  Warping {
    presses: tallies.values().sorted_by(tally => unicode.name_key(tally.name)),
    pressings: pressings.sorted_by(row => -row.report_number),
  }
}

spec fn is_true_warp(db: State, row: WarpedPressing) -> Bool {
  row.pressing.finding == :warped and is_pressing_shown_truly(db, row.book.id, row.pressing)
}

spec fn has_every_warp(db: State, book_id: Str, rows: [WarpedPressing]) -> Bool {
  every number: Int { has_if_warped(db, book_id, number, rows) }
}

spec fn has_if_warped(db: State, book_id: Str, number: Int, rows: [WarpedPressing]) -> Bool {
  if stands_warped(db, book_id, number) {
    rows.any(row => row.book.id == book_id and row.pressing.number == number)
  }
}

fn count_report(edit tallies: Map<Text, PressTally>, story: Story) {
  finding = story.pressing.finding else return
  for press_id in story.press_ids {
    edit tally = tallies.get(press_id) else panic("presses are never deleted")
    tally.reported += 1
    if finding is :warped { tally.warped += 1 }
  }
}

fn warps_of(db: State, book_id: Str, stories: [Story]) -> List<WarpedPressing> {
  proved require lists_pressings(db, book_id, stories.map(story => story.pressing))
  claim if succeeds {
    result.all(row => is_true_warp(db, row)) and has_every_warp(db, book_id, result)
  }

  var rows = List<WarpedPressing>()
  for done, story in stories {
    invariant rows.all(row => is_true_warp(db, row))
    invariant every number in 1..=done { has_if_warped(db, book_id, number, rows) }

    if story.pressing.finding is some(:warped) { rows.push(row_for(db, book_id, story)) }
  }

  rows
}

fn row_for(db: State, book_id: Str, story: Story) -> WarpedPressing {
  claim if succeeds {
    result.book.id == book_id and result.pressing == story.pressing
  }

  details = db.book(book_id).details
  WarpedPressing {
    report_number: story.report_number else panic("every report is an entry"),
    book: Mention { id: book_id, name: details.title },
    cloth: details.cloth,
    pressing: story.pressing,
    presses: story.press_ids.map(id => history.mention_press(db, id)),
    longest_opening: longest_opening(story),
  }
}

// The earlier wins a tie.
fn longest_opening(story: Story) -> LongestOpening? {
  var longest: LongestOpening? = none
  for opening in story.openings {
    span = opening.own_span(story.spans)
    length = span.length(span.to else panic("a book that has a report is out"))
    if longest is not some(so_far) or length > so_far.length {
      longest = LongestOpening { author: opening.author, length }
    }
  }

  longest
}
