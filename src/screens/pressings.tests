import test_tabs { BrowserTab, css }
import server/scenarios { kill, start, wait }
import ../../share/book_details { BookDetails }
import ../account { joined, signed_in }
import ../book_work { details_of, fetch, press_again, put_in, report }
import ../main { play }
import ../notes
import ../press_setup { add_press }
import ../press_work { close_press, look, open_press }
import ./helpers { choose_atlas, plan_new_pressing, pressings_on }

with scenarios, test_tabs

test "a book that's cased in after its nipping starts from zero, and stays so through a restart" {
  set_time_limit(2m)
  play(() => {
    (ann, bo, oak, elm) = (joined("Ann"), joined("Bo"), add_press("Oak"), add_press("Elm"))
    nipping = BookDetails { ..details_of("Atlas"), stage: :nipping, amount: 30, unit: :minutes }
    atlas = ann.send(Server.book_work.put_in_new(oak, nipping, false))
    close_press(ann, oak)
    wait(45m)
    open_press(ann, oak)
    fetch(ann, atlas, :flat)
    wait(24h)

    tab = ann.open_tab("/")
    choose_atlas(tab, "Elm")
    plan_new_pressing(tab, "Casing in", "24", "hours")
    tab.click(css("div:not([hidden]) > form input[name=is_wet]"))
    tab.click("Put it in")
    tab.close()
    close_press(ann, elm)
    wait(1h)

    for _ in 0..2 {
      expect open_press(bo, elm) fails e and e.message.contains("too wet to disturb")
      screen = bo.open_tab("/")
      expect screen.texts(css(".spine .time-left")) == ["23h left"]
      expect screen.is_visible("1 book inside · 0 ready · 1 too wet to disturb")
      screen.click("Open Elm")
      expect screen.texts(css("dialog li small")) == ["Ann · Casing in"]

      screen.visit("/books")
      expect screen.texts(css("tbody td"))
        == ["Atlas", "Ann", "Elm", "Casing in", "Too wet", "1h", "24 hours"]
      screen.visit("/presses/{elm}")
      expect screen.texts(css(".deed")) == [
        "Ann closed and tightened Elm",
        "Ann put “Atlas” in Elm for pressing 2 (Casing in, 24 hours), too wet to disturb",
        "Workshop head added Elm",
      ]
      screen.visit("/books/{atlas}")
      expect pressings_on(screen) == [
        "Pressing 1 | Nipping | 45m of 30 minutes | Flat",
        "Pressing 2 | Casing in | 1h of 24 hours | No report",
      ]
      expect screen.is_visible("Total: 1h 45m")
      screen.close()
      kill()
      start([])
    }
  })
}

test "a warped book can't carry on, and the same dialog then starts a new pressing" {
  play(() => {
    (ann, oak) = (joined("Ann"), add_press("Oak"))
    fetch(ann, put_in(ann, oak, "Atlas"), :warped)
    tab = ann.open_tab("/")
    choose_atlas(tab, "Oak")

    // A plan that has been given up on doesn't stop the form.
    plan_new_pressing(tab, "Flattening", "0", "days")
    tab.click(css("input[value=carry_on]"))
    tab.click("Put it in")
    expect tab.is_visible("It came out warped, so start a new pressing.")

    tab.click(css("input[value=start]"))
    tab.click("Put it in")
    expect tab.is_visible("Enter a whole number from 1 to 999.")
    tab.type("Pressing time", "2")
    tab.click("Put it in")
    expect tab.texts(css(".spine .time-left")) == ["2d left"] and tab.count(css("dialog")) == 0
  })
}

fn latest_in_dialog(tab: BrowserTab) -> List<Text> {
  tab.texts(css(".latest-pressing :is(strong, span)"))
}

test "once a book is chosen, the dialog shows its latest pressing, and leaves the choice open" {
  play(() => {
    (ann, oak, _) = (joined("Ann"), add_press("Oak"), add_press("Elm"))
    (atlas, birds) = (put_in(ann, oak, "Atlas", stage: :covering), put_in(ann, oak, "Birds"))
    close_press(ann, oak)
    wait(10h)
    open_press(ann, oak)
    fetch(ann, atlas, :damp)
    fetch(ann, birds, :warped)
    press_again(ann, oak, birds, stage: :flattening, hours: 3)
    close_press(ann, oak)
    wait(2h)
    open_press(ann, oak)
    fetch(ann, birds, :flat)

    tab = ann.open_tab("/")
    choose_atlas(tab, "Elm")
    expect latest_in_dialog(tab) == ["Pressing 1: Covering", "10h of 24 hours", "Still damp"]
    expect not tab.is_checked(css("input[value=carry_on]"))
    expect not tab.is_checked(css("input[value=start]"))

    tab.type(css("[role=combobox]"), "")
    expect latest_in_dialog(tab) == []
    tab.type(css("[role=combobox]"), "Bir")
    tab.click("Birds (Ann)")
    expect latest_in_dialog(tab) == ["Pressing 2: Flattening", "2h of 3 hours", "Flat"]
    report(ann, birds, :damp)
    wait(2s)
    expect latest_in_dialog(tab)[2] == "Still damp"

    tab.click(css("input[value=carry_on]"))
    tab.click("Put it in")
    tab.reload()
    expect tab.texts(css(".spine .time-left")) == ["1h left"]
    expect not tab.screen().contains("You had typed")
  })
}

// README.md gives this as a limit.
test "the choice to carry on stays when another book is chosen" {
  play(() => {
    (ann, oak) = (joined("Ann"), add_press("Oak", 12))
    for id in [put_in(ann, oak, "Atlas"), put_in(ann, oak, "Birds")] { fetch(ann, id, :flat) }
    tab = ann.open_tab("/")
    choose_atlas(tab, "Oak")
    tab.click(css("input[value=carry_on]"))
    tab.type(css("[role=combobox]"), "Birds")
    tab.click("Birds (Ann)")
    expect tab.is_checked(css("input[value=carry_on]"))
    tab.click("Put it in")
    expect tab.texts(css(".deed"))[0] == "Ann put “Birds” in Oak"
  })
}

test "of two books with one title, the dialog shows the one that it then puts in" {
  (position, stage, left) = each((1, "Lining", "5h left"), (2, "Nipping", "2h left"))
  play(() => {
    (ann, oak) = (joined("Ann"), add_press("Oak"))
    fetch(ann, put_in(ann, oak, "Atlas", 2, stage: :nipping))
    fetch(ann, put_in(ann, oak, "Atlas", 5, stage: :lining))
    tab = ann.open_tab("/")
    tab.click("Put a book in Oak")
    tab.click("Press one again")
    tab.type(css("[role=combobox]"), "Atlas")
    tab.click(css("[role=option]:nth-child({position})"))
    expect latest_in_dialog(tab)[0] == "Pressing 1: {stage}"
    tab.click(css("input[value=carry_on]"))
    tab.click("Put it in")
    expect tab.texts(css(".spine .time-left")) == [left]
  })
}

test "a book's screen shows the chosen pressing alone, and never calls an earlier one ready" {
  play(() => {
    (ann, bo, oak) = (joined("Ann"), joined("Bo"), add_press("Oak"))
    (atlas, diary) = (put_in(ann, oak, "Atlas", 1, stage: :nipping), put_in(bo, oak, "Diary"))
    close_press(ann, oak)
    wait(18h)
    open_press(bo, oak)
    bo.send(Server.press_work.change_blotters(look(bo, oak), ""))
    wait(10m)
    fetch(ann, atlas)
    wait(1h)
    press_again(ann, oak, atlas, stage: :casing_in, hours: 3)

    // A neighbor's new pressing isn't this book's.
    fetch(bo, diary)
    press_again(bo, oak, diary)
    close_press(ann, oak)
    wait(2h)
    open_press(ann, oak, :fetch)
    wait(5m)

    tab = bo.open_tab("/books/{atlas}")
    expect pressings_on(tab) == [
      "Pressing 1 | Nipping | 18h of 1 hour | Flat",
      "Pressing 2 | Casing in | 2h of 3 hours | No report",
    ]
    expect tab.is_visible("Total: 20h")
    expect tab.texts(css(".pressings [aria-current]")) == ["Pressing 2"]
    expect tab.texts(css(".stats dd"))
      == ["2h", "of 3 hours · 1h left", "1", "0 by someone else", "5m", "5m at the longest", "0"]
    expect tab.texts(css(".chosen tbody td"))[1..] == ["Ann", "Take a book out", "2h", "5m so far"]
    expect tab.count(css(".strip > span")) == 3 and tab.count(css(".entry")) == 11

    tab.click("Pressing 1")
    expect tab.texts(css(".chosen h2")) == ["Pressing 1: Nipping"]
    expect tab.texts(css(".pressings [aria-current]")) == ["Pressing 1"]
    expect tab.texts(css(".stats dd"))
      == ["18h", "of 1 hour", "1", "1 by someone else", "10m", "10m at the longest", "1"]
    expect tab.texts(css(".chosen tbody td"))[1..] == ["Bo", "Check on the work", "18h", "10m"]
    expect tab.count(css(".strip > span")) == 3 and tab.count(css(".entry")) == 11
    expect not tab.screen().contains("Ready")

    for number in [0, 3] {
      tab.visit("/books/{atlas}?pressing={number}")
      expect tab.is_visible("There's no such pressing.")
    }
  })
}

test "the chosen pressing stays chosen through the pages of the history" {
  play(() => {
    (ann, oak) = (joined("Ann"), add_press("Oak"))
    atlas = put_in(ann, oak, "Atlas")
    fetch(ann, atlas)
    press_again(ann, oak, atlas)
    for _ in 0..200 { ann.send(Server.notes.add_to_book(atlas, "Hm.")) }
    tab = ann.open_tab("/books/{atlas}?pressing=1")
    for (link, entry_count) in [("Older entries", 3), ("Newest entries", 200)] {
      tab.click(link)
      expect tab.count(css(".entry")) == entry_count
      expect tab.texts(css(".chosen h2")) == ["Pressing 1: Other"]
    }
  })
}

test "an edit and a report that were begun before a new pressing are refused" {
  set_time_limit(2m)
  hears_in_time = each(true, false)
  play(() => {
    (ann, head, oak) = (joined("Ann"), signed_in("admin"), add_press("Oak"))
    atlas = put_in(ann, oak, "Atlas")
    fetch(ann, atlas, :flat)
    (editor, reporter) = (ann.open_tab("/books/{atlas}"), ann.open_tab("/books/{atlas}"))
    editor.click("Edit")
    editor.type("Pressing time", "48")
    reporter.click("Report on its boards")
    reporter.click("Warped")
    forms = [(editor, "Save"), (reporter, "Record it")]
    if not hears_in_time {
      for (tab, button) in forms {
        tab.set_network(:late_request(5s))
        tab.click(button)
      }
    }

    press_again(head, oak, atlas)
    fetch(head, atlas, :damp)
    wait(20s)
    for (tab, button) in forms {
      expect tab.has_text(css("dialog"), "A new pressing has started since you began this.")
      expect tab.is_disabled(button)
    }

    // Nor does a reload carry the typing over to the new pressing.
    editor.set_network(:ok)
    editor.reload()
    editor.click("Edit")
    expect editor.value("Pressing time") == "24"
    expect pressings_on(editor) == [
      "Pressing 1 | Other | 0m of 24 hours | Flat",
      "Pressing 2 | Other | 0m of 24 hours | Still damp",
    ]
  })
}

test "a form for taking a book out starts over if the book has started a new pressing" {
  play(() => {
    (ann, head, oak) = (joined("Ann"), signed_in("admin"), add_press("Oak"))
    atlas = put_in(ann, oak, "Atlas")
    tab = ann.open_tab("/")
    tab.click("Take a book out of Oak")
    tab.click("Warped")

    // The page never sees the book out of the press.
    tab.set_network(:offline)
    fetch(head, atlas)
    press_again(head, oak, atlas)
    tab.set_network(:ok)
    wait(1m)
    expect not tab.is_checked("Warped")
  })
}
