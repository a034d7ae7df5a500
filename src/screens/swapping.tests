import test_tabs { BrowserTab, css }
import server/scenarios { wait }
import ../account { joined }
import ../book_work { fetch, press_again, put_in }
import ../main { play }
import ../press_setup { add_press }
import ../press_work { close_press, open_press, swap_blotters_in }
import ./pressings { pressings_on }
import ./warping { warping_for }

with scenarios, test_tabs

// A line for each opening on a book's screen.
fn openings_on(tab: BrowserTab) -> List<Text> {
  tab.texts(css(".chosen tbody td")).chunks(5).map(cells => cells.join(" | "))
}

test "a swap counts as a blotter change and an opening of no time, in the latest pressing alone" {
  set_time_limit(2m)
  play(() => {
    (ann, bo, oak, elm) = (joined("Ann"), joined("Bo"), add_press("Oak"), add_press("Elm"))
    (atlas, birds) = (put_in(ann, oak, "Atlas"), put_in(bo, oak, "Birds", 10))
    close_press(ann, oak)
    wait(2h)
    swap_blotters_in(bo, oak)
    wait(1h)
    swap_blotters_in(ann, oak)
    wait(2h)
    open_press(ann, oak, :fetch)
    wait(10m)
    fetch(ann, atlas, :warped)

    figures: List<Text> = ["3", "1 by someone else", "10m", "10m at the longest", "2"]
    openings: List<Text> = [
      "Mar 1, 2027, 11:00 AM | Bo | Change blotters | 2h | 0m",
      "Mar 1, 2027, 12:00 PM | Ann | Change blotters | 3h | 0m",
      "Mar 1, 2027, 2:00 PM | Ann | Take a book out | 5h | 10m",
    ]
    first = ann.open_tab("/books/{atlas}")
    expect first.texts(css(".stats dd")) == ["5h", "of 24 hours · 19h left"] + figures
    expect openings_on(first) == openings
    first.close()
    warping = warping_for(bo)
    expect warping.0 == ["Elm: 0 of 0", "Oak: 1 of 1"]
    expect warping.1 == ["Atlas | 1 | Other | Oak | 5h of 24 hours | 10m by Ann"]

    close_press(ann, oak)
    press_again(ann, elm, atlas, stage: :flattening, hours: 48)
    close_press(ann, elm)
    wait(1h)
    swap_blotters_in(bo, elm)
    tab = ann.open_tab("/books/{atlas}")
    expect tab.texts(css(".stats dd"))[..4]
      == ["1h", "of 48 hours · 1d 23h left", "1", "1 by someone else"]
    expect tab.texts(css(".stats dd"))[6] == "1"
    expect openings_on(tab) == ["Mar 1, 2027, 3:10 PM | Bo | Change blotters | 1h | 0m"]
    expect pressings_on(tab)[0] == "Pressing 1 | Other | 5h of 24 hours | Warped"
    tab.click("Pressing 1")
    expect tab.texts(css(".stats dd")) == ["5h", "of 24 hours"] + figures
    expect openings_on(tab) == openings and warping_for(bo) == warping

    tab.visit("/")
    expect tab.texts(css(".spine .time-left")) == ["1d 23h left", "4h left"]
    tab.visit("/books/{birds}")
    expect tab.texts(css(".deed")).filter(deed => deed.contains("swapped")) == [
      "Ann swapped the blotters in Oak, and closed it again",
      "Bo swapped the blotters in Oak, and closed it again",
    ]
  })
}
