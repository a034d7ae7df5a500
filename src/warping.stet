// What the warped pressings have in common, for finding out if a press or an opening is to blame.
import fields
import time
import unicode
import server/backend { User }
import ../share/book_details { Cloth }
import ./access
import ./books { ShownPressing }
import ./history { Mention }
import ./state { State }
import ./story { Story }

// It counts the pressings that the press was closed on.
pub data PressTally {
  key id: Text,
  name: Text,
  is_retired: Bool,
  warped: Int = 0,
  reported: Int = 0,
}

pub PressTally is fields.Fields

pub data LongestOpening { author: Text, length: time.Milliseconds }

// `report_number` is the entry that last reported on it.
pub data WarpedPressing {
  key report_number: Int,
  book: Mention,
  cloth: Cloth,
  pressing: ShownPressing,
  presses: List<Mention>,
  longest_opening: LongestOpening?,
}

// The newest report comes first.
pub data Warping { presses: List<PressTally>, pressings: List<WarpedPressing> }

export query summary(user: User, db: State) -> Warping {
  var tallies = Map<Text, PressTally>(), pressings = List<WarpedPressing>()
  for id in access.press_ids(db, user) {
    press = db.press(id)
    tallies[id] = PressTally { id, name: press.details.name, is_retired: press.is_retired }
  }

  // One book at a time, so that the whole workshop's history is never in memory.
  for book_id in access.book_ids(db, user) {
    for told in story.of_each_pressing(db, user, book_id) {
      finding = told.pressing.finding else continue
      for press_id in told.press_ids {
        edit tally = tallies.get(press_id) else panic("presses are never deleted")
        tally.reported += 1
        if finding is :warped { tally.warped += 1 }
      }

      if finding is :warped { pressings.push(warped(db, book_id, told)) }
    }
  }

  Warping {
    presses: tallies.values().sorted_by(tally => unicode.name_key(tally.name)),
    pressings: pressings.sorted_by(row => row.report_number).reversed(),
  }
}

fn warped(db: State, book_id: Str, told: Story) -> WarpedPressing {
  details = db.book(book_id).details
  WarpedPressing {
    report_number: told.report_number else panic("every report is an entry"),
    book: Mention { id: book_id, name: details.title },
    cloth: details.cloth,
    pressing: told.pressing,
    presses: told.press_ids.map(id => history.mention_press(db, id)),
    longest_opening: longest_opening(told),
  }
}

// The earlier wins a tie.
fn longest_opening(told: Story) -> LongestOpening? {
  var longest: LongestOpening? = none
  for opening in told.openings {
    span = told.spans[opening.span_index]
    length = span.length(span.to else panic("a book that has a report is out"))
    if longest is not some(so_far) or length > so_far.length {
      longest = LongestOpening { author: opening.author, length }
    }
  }

  longest
}
