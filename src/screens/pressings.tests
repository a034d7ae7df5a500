import test_tabs { BrowserTab, css }
import server/scenarios { wait }
import ../account { joined }
import ../book_work { fetch, press_again, put_in }
import ../main { play }
import ../notes
import ../press_setup { add_press }
import ../press_work { close_press, look, open_press }

with scenarios, test_tabs

pub fn pressings_on(tab: BrowserTab) -> List<Text> {
  tab.texts(css(".pressings tbody td")).chunks(4).map(cells => cells.join(" | "))
}

test "a book's screen shows the chosen pressing alone, and never calls an earlier one ready" {
  play(() => {
    (ann, bo, oak) = (joined("Ann"), joined("Bo"), add_press("Oak"))
    (atlas, diary) = (put_in(ann, oak, "Atlas", 1, stage: :nipping), put_in(bo, oak, "Diary"))
    close_press(ann, oak)
    wait(18h)
    open_press(bo, oak)
    bo.send(Server.press_work.change_blotters(look(bo, oak), ""))
    wait(10m)
    fetch(ann, atlas)
    wait(1h)
    press_again(ann, oak, atlas, stage: :casing_in, hours: 3)

    // A neighbor's new pressing isn't this book's.
    fetch(bo, diary)
    press_again(bo, oak, diary)
    close_press(ann, oak)
    wait(2h)
    open_press(ann, oak, :fetch)
    wait(5m)

    tab = bo.open_tab("/books/{atlas}")
    expect pressings_on(tab) == [
      "Pressing 1 | Nipping | 18h of 1 hour | Flat",
      "Pressing 2 | Casing in | 2h of 3 hours | No report",
    ]
    expect tab.is_visible("Total: 20h")
    expect tab.texts(css(".pressings [aria-current]")) == ["Pressing 2"]
    expect tab.texts(css(".stats dd"))
      == ["2h", "of 3 hours · 1h left", "1", "0 by someone else", "5m", "5m at the longest", "0"]
    expect tab.texts(css(".chosen tbody td"))[1..] == ["Ann", "Take a book out", "2h", "5m so far"]
    expect tab.count(css(".strip > span")) == 3 and tab.count(css(".entry")) == 11

    tab.click("Pressing 1")
    expect tab.texts(css(".chosen h2")) == ["Pressing 1: Nipping"]
    expect tab.texts(css(".pressings [aria-current]")) == ["Pressing 1"]
    expect tab.texts(css(".stats dd"))
      == ["18h", "of 1 hour", "1", "1 by someone else", "10m", "10m at the longest", "1"]
    expect tab.texts(css(".chosen tbody td"))[1..] == ["Bo", "Check on the work", "18h", "10m"]
    expect tab.count(css(".strip > span")) == 3 and tab.count(css(".entry")) == 11
    expect not tab.screen().contains("Ready")

    for number in [0, 3] {
      tab.visit("/books/{atlas}?pressing={number}")
      expect tab.is_visible("There's no such pressing.")
    }
  })
}

test "the chosen pressing stays chosen through the pages of the history" {
  play(() => {
    (ann, oak) = (joined("Ann"), add_press("Oak"))
    atlas = put_in(ann, oak, "Atlas")
    fetch(ann, atlas)
    press_again(ann, oak, atlas)
    for _ in 0..200 { ann.send(Server.notes.add_to_book(atlas, "Hm.")) }
    tab = ann.open_tab("/books/{atlas}?pressing=1")
    for (link, entry_count) in [("Older entries", 3), ("Newest entries", 200)] {
      tab.click(link)
      expect tab.count(css(".entry")) == entry_count
      expect tab.texts(css(".chosen h2")) == ["Pressing 1: Other"]
    }
  })
}
