import test_tabs { css }
import server/scenarios { becomes_true }
import ../account { joined, signed_in }
import ../book_work { fetch, put_in }
import ../main { play }
import ../press_setup { add_press }
import ../sample

with scenarios, test_tabs

test "the list of books has each one's place, state and time, and finds the warped ones" {
  play(() => {
    head = signed_in("admin")
    tab = head.open_tab("/books")
    expect tab.is_visible("A book is listed here once it has been put in a press.")

    head.send(Server.sample.load())
    tab.visit("/books?sort=title")
    expect tab.texts(css("tbody .badge")) == [
      "Too wet", "Pressing", "Warped", "Ready", "Pressing", "Flat", "Pressing", "Loose", "Pressing",
    ]

    tab.type(css("input[type=search]"), "warped")
    expect becomes_true(2s, () => tab.count(css("tbody .badge")) == 1)
    expect tab.texts(css("tbody td")) == [
      "Flora of the Fens", "Marta Okafor", "Out of the press", "Casing in", "Warped", "3d 4h 50m",
      "3 days",
    ]
    tab.click("Flora of the Fens")
    expect tab.address() == "/books/sample-flora"
  })
}

test "the panel lists a member's own books, soonest first, and the latest entries" {
  play(() => {
    (ann, bo, oak, iron) = (joined("ann"), joined("bo"), add_press("Oak"), add_press("Iron"))
    fetch(ann, put_in(ann, oak, "Finished"))
    _ = [put_in(ann, iron, "Atlas", 9), put_in(bo, oak, "Diary"), put_in(ann, oak, "Hymnal", 2)]
    tab = ann.open_tab("/")
    expect tab.texts(css(".your-books .book-title")) == ["Hymnal", "Atlas"]
    expect tab.texts(css(".your-books small")) == ["Oak · 2h left", "Iron · 9h left"]

    tab.click("Mark Atlas too wet")
    expect tab.count(css(".spine .wet")) == 1 and tab.count(css(".entry")) == 5
    expect tab.texts(css(".deed"))[0] == "ann marked “Atlas” as too wet to disturb"
  })
}
