import test_tabs { css, role }
import server/scenarios { wait }
import ../../share/book_details { BookDetails }
import ../account { joined }
import ../book_work { fetch, put_in }
import ../books
import ../main { play }
import ../press_setup { add_press }
import ../press_work { close_press, open_press }

with scenarios, test_tabs

test "a member puts in a wet book, after a mistake that's explained" {
  play(() => {
    (ann, _) = (joined("ann"), add_press("Oak", 1))
    tab = ann.open_tab("/")
    tab.click("Put a book in Oak")
    tab.type("Title", "Atlas")
    tab.type("Stage", "Casing in")
    tab.type("Pressing time", "0")
    tab.type("Unit", "days")
    tab.click("teal")
    tab.click(css("input[name=is_wet]"))
    tab.click("Put it in")
    expect tab.is_visible("Enter a whole number from 1 to 999.")
    tab.type("Pressing time", "3")
    tab.click("Put it in")

    saved = ann.send(Server.books.list())
    expect saved.map(book => book.details)
      == [BookDetails { title: "Atlas", cloth: :teal, amount: 3, unit: :days, stage: :casing_in }]
    expect tab.texts(css(".spine .wet")) == ["Too wet"]
      and tab.texts(css(".spine .time-left")) == ["3d left"]
    expect not tab.is_visible("Put a book in Oak")
  })
}

test "a member takes out one of their own books, and is warned that it's early" {
  play(() => {
    (ann, bo, oak) = (joined("ann"), joined("bo"), add_press("Oak"))
    (atlas, _, _) =
      (put_in(ann, oak, "Atlas"), put_in(ann, oak, "Hymnal"), put_in(bo, oak, "Diary"))
    close_press(ann, oak)
    wait(90m)
    open_press(ann, oak)
    expect not joined("cy").open_tab("/").is_visible("Take a book out of Oak")

    tab = ann.open_tab("/")
    tab.click("Take a book out of Oak")
    expect tab.texts(css("dialog .book-title")) == ["Hymnal", "Atlas"]
    tab.click(role(:radio, "Atlas"))
    expect tab.has_text(css("dialog"), "It isn't ready. It has had 1h 30m of its 24 hours.")
    tab.click("Still damp")
    tab.click("Take it out")
    expect tab.texts(css(".spine .title")) == ["Diary", "Hymnal"] and tab.count(css("dialog")) == 0
    expect ann.send(Server.books.one(atlas)).finding is some(:damp)
  })
}

test "a member presses a book again, and is warned of someone else's wet book" {
  play(() => {
    (ann, bo, oak) = (joined("ann"), joined("bo"), add_press("Oak"))
    fetch(ann, put_in(ann, oak, "Atlas"))
    fetch(bo, put_in(bo, oak, "Almanac"))
    _ = (put_in(ann, oak, "Annals"), put_in(bo, oak, "Diary", is_wet: true))
    tab = ann.open_tab("/")
    tab.click("Put a book in Oak")
    expect tab.has_text(css("dialog"), "You won't be able to fetch it once this is closed.")
    tab.click("Press one again")
    tab.type(css("[role=combobox]"), "a")
    expect tab.texts(css("[role=option]")) == ["Atlas (ann)"]
    tab.click("Atlas (ann)")
    tab.click("Put it in")
    expect tab.count(css("dialog .field-error")) == 1 and tab.count(css(".spine")) == 2
    tab.click(css("input[value=carry_on]"))
    tab.click("Put it in")
    expect tab.texts(css(".spine .title")) == ["Atlas", "Diary", "Annals"]
  })
}
