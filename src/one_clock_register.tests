// one_clock_register/ is a data folder, as it was saved by the last release that gave a book one
// clock. Both books are Ann's, and need 24 hours.
//
// - Birds had 5 hours in Oak, and came out warped.
// - Atlas had 25 hours in Oak, came out warped, and went back in Elm, which has been closed for
//   2 hours when a scene starts.
import test_tabs { css }
import server/scenarios
import ./account { signed_in }
import ./book_work { press_again }
import ./books
import ./old_data { play_on_old_data }
import ./presses
import ./screens/helpers { pressings_on, warping_for }

with scenarios, test_tabs

const journal: [u8] = embed "one_clock_register/state.1"
const journal_end: [u8] = embed "one_clock_register/state.end"
const first_file: [u8] = embed "one_clock_register/state.0"

test "a book that had one clock has one pressing, with its time and report as they stood" {
  set_time_limit(2m)
  play_on_old_data((first_file, journal, journal_end), ["ann"], () => {
    ann = signed_in("ann")
    [atlas, birds] =
      ann.send(Server.books.list()).map(book => copy book.id) else panic("two were saved")
    tab = ann.open_tab("/books/{atlas}")
    expect pressings_on(tab) == ["Pressing 1 | Other | 1d 3h of 24 hours | No report"]
    expect tab.texts(css(".stats dd"))[..3] == ["1d 3h", "of 24 hours · Ready", "1"]
    warping = warping_for(ann)
    expect warping.0 == ["Elm: 0 of 0", "Oak: 1 of 1"]
    expect warping.1 == ["Birds | 1 | Other | Oak | 5h of 24 hours | under 1m by Ann"]

    tab.click("History")
    expect tab.texts(css(".deed")).reversed() == [
      "Workshop head added Oak",
      "Workshop head added Elm",
      "Ann put “Birds” in Oak",
      "Ann closed and tightened Oak",
      "Ann opened Oak to take a book out",
      "Ann took “Birds” out of Oak, and found it warped",
      "Ann put “Atlas” in Oak",
      "Ann closed and tightened Oak",
      "Ann opened Oak to take a book out",
      "Ann took “Atlas” out of Oak, and found it warped",
      "Ann put “Atlas” in Elm",
      "Ann closed and tightened Elm",
    ]

    oak = copy ann.send(Server.presses.list())[1].id
    press_again(ann, oak, birds, stage: :flattening)
    tab.visit("/books/{birds}")
    expect pressings_on(tab) == [
      "Pressing 1 | Other | 5h of 24 hours | Warped",
      "Pressing 2 | Flattening | 0m of 24 hours | No report",
    ]
    expect warping_for(ann) == warping

    // Elm was closed before there were swaps.
    tab.visit("/")
    tab.click("Swap blotters in Elm")
    tab.click("Record the swap")
    tab.visit("/books/{atlas}")
    expect tab.texts(css(".stats dd"))[..3] == ["1d 3h", "of 24 hours · Ready", "2"]
  })
}
