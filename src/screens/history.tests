import test_tabs { BrowserTab, css, open_blank_tab }
import server/scenarios { becomes_true, wait }
import ../account { joined, sign_in_by_form, signed_in }
import ../book_work { fetch, mark, put_in }
import ../main { play }
import ../notes
import ../press_setup { add_press }
import ../press_work { close_press, look, open_press }

with scenarios, test_tabs

test "a press's history says who did what and when, in the reader's time zone" {
  play(() => {
    (ann, bo, oak, _) = (joined("ann"), joined("bo"), add_press("Oak"), add_press("Iron"))
    atlas = put_in(ann, oak, "Atlas", is_wet: true)
    close_press(ann, oak)
    wait(14h + 30m)
    mark(ann, atlas, false)
    open_press(bo, oak, :blotters)
    bo.send(Server.press_work.change_blotters(look(bo, oak), "Soaked."))
    fetch(ann, atlas, :warped)

    tab = open_blank_tab()
    tab.set_time_zone("Europe/Berlin")
    tab.visit("/")
    sign_in_by_form(tab, "bo", "a-password")
    tab.click("Oak")
    expect tab.texts(css(".deed")) == [
      "ann took “Atlas” out of Oak, and found it warped",
      "bo changed the blotters in Oak",
      "bo opened Oak to change the blotters",
      "ann lifted the too-wet mark from “Atlas”",
      "ann closed and tightened Oak",
      "ann put “Atlas” in Oak for pressing 1 (Other, 24 hours), too wet to disturb",
      "Workshop head added Oak",
    ]
    expect tab.texts(css(".timeline h3")) == ["Tuesday, March 2, 2027", "Monday, March 1, 2027"]
    expect tab.texts(css(".timeline time"))[3..5] == ["12:30 AM", "10:00 AM"]
    expect tab.texts(css(".note")) == ["Soaked."]
  })
}

test "a correction appears under its entry, on everyone's screen" {
  play(() => {
    (ann, oak) = (joined("ann"), add_press("Oak"))
    close_press(ann, oak)
    (writer, reader) = (joined("bo").open_tab("/history"), ann.open_tab("/presses/{oak}"))
    writer.click("Correct entry 2")
    writer.type("Your note", "I closed it.")
    writer.click("Add the note")
    expect becomes_true(
      5s,
      () => reader.texts(css("li:first-child .correction span")) == ["I closed it."],
    )
    expect reader.has_text(css(".correction"), "Correction by bo, Mar 1, 2027, 9:00 AM")
    expect reader.texts(css(".deed")) == ["ann closed and tightened Oak", "Workshop head added Oak"]
  })
}

test "a long history comes in pages, and a correction of an old entry is on both" {
  play(() => {
    (ann, oak) = (joined("ann"), add_press("Oak"))
    for number in 2..=41 { ann.send(Server.notes.add_to_press(oak, "Note {number}")) }
    ann.send(Server.notes.correct(1, "It's beech."))
    tab = ann.open_tab(each("/history", "/presses/{oak}"))
    expect tab.count(css(".entry")) == 40 and tab.texts(css(".deed"))[0] == "ann corrected entry 1"
    expect tab.texts(css(".note"))[39] == "Note 3" and not tab.is_visible("Correct entry 42")
    tab.click("Older entries")
    expect tab.texts(css(".note")) == ["Note 2"]
      and tab.texts(css(".correction span")) == ["It's beech."]
  })
}

fn page_links(tab: BrowserTab) -> List<Text> {
  tab.texts(css("nav[aria-label='Pages of the history'] a"))
}

test "a press's history has a second page only once it has 41 entries" {
  play(() => {
    (ann, oak) = (joined("Ann"), add_press("Oak", 12))
    for _ in 0..39 { ann.send(Server.notes.add_to_press(oak, "Hm.")) }
    tab = ann.open_tab("/presses/{oak}")
    expect tab.count(css(".entry")) == 40 and page_links(tab) == []

    ann.send(Server.notes.add_to_press(oak, "Hm."))
    wait(2s)
    expect tab.count(css(".entry")) == 40 and page_links(tab) == ["Older entries"]
    tab.click("Older entries")
    expect tab.texts(css(".deed")) == ["Workshop head added Oak"]
    expect page_links(tab) == ["Newest entries"]
    tab.click("Newest entries")
    expect tab.address() == "/presses/{oak}"
  })
}

test "an address that names no page gets the newest entries, and one before a book's first, none" {
  play(() => {
    (ann, oak) = (joined("Ann"), add_press("Oak", 12))
    atlas = put_in(ann, oak, "Atlas")
    tab = ann.open_tab("/")
    for address in ["/history", "/presses/{oak}"] {
      tab.visit("{address}?before=nonsense")
      expect tab.count(css(".entry")) == 2 and page_links(tab) == ["Newest entries"]
    }

    tab.visit("/books/{atlas}?before=nonsense")
    expect tab.count(css(".entry")) == 1 and page_links(tab) == []
    tab.visit("/books/{atlas}?before=1")
    expect tab.is_visible("Nothing has been recorded yet.")
      and page_links(tab) == ["Newest entries"]
  })
}

test "a book's long history comes in pages too" {
  play(() => {
    ann = joined("ann")
    atlas = put_in(ann, add_press("Oak"), "Atlas")
    for n in 0..=200 { ann.send(Server.notes.add_to_book(atlas, "Note {n}")) }
    tab = ann.open_tab("/books/{atlas}")
    expect tab.count(css(".entry")) == 200 and tab.texts(css(".note"))[199] == "Note 1"
    tab.click("Older entries")
    expect tab.texts(css(".deed"))
      == ["ann added a note on “Atlas”", "ann put “Atlas” in Oak for pressing 1 (Other, 24 hours)"]
    expect tab.is_visible("Newest entries") and not tab.is_visible("Older entries")
  })
}

test "corrections that are too many to list under their entry get rows of their own" {
  play(() => {
    (ann, _) = (joined("ann"), add_press("Oak"))
    for number in 2..=23 { ann.send(Server.notes.correct(1, "Note {number}")) }
    tab = ann.open_tab("/history")
    expect tab.texts(css(".correction span")) == List.filled_by(20, i => "Note {i + 4}")
    expect tab.texts(css(".note")) == ["Note 3", "Note 2"]
    expect tab.is_visible("Its corrections before No. 4 are listed as entries of their own.")
  })
}

test "the head renames a press, adds a note, retires it and brings it back" {
  play(() => {
    oak = add_press("Oak")
    member = joined("ann").open_tab("/presses/{oak}")
    expect not member.is_visible("Edit") and not member.is_visible("Retire")

    tab = signed_in("admin").open_tab("/presses/{oak}")
    tab.click("Edit")
    tab.type("Name", "Elm")
    tab.click("Save")
    expect tab.texts(css(".deed"))[0] == "Workshop head changed Elm: name from “Oak” to “Elm”"
    tab.click("Add a note")
    tab.type("Your note", "The screw has cracked.")
    tab.click("Add the note")
    expect tab.texts(css(".note")) == ["The screw has cracked."]

    tab.click("Retire")
    tab.click("Presses")
    expect tab.count(css(".press-card")) == 0
    tab.click("Elm")
    tab.click("Bring back into use")
    expect tab.texts(css(".press-state")) == ["Open and empty"]
  })
}

test "an entry names three books at most, and opens to show the rest as links" {
  set_time_limit(2m)
  (count, is_in_a_book, rest) = each(
    (3, false, ""),
    (4, false, " and 1 more"),
    (12, false, " and 9 more"),
    (4, true, ""),
    (12, true, " and 8 more"),
  )
  play(() => {
    (head, oak) = (signed_in("admin"), add_press("Oak", 12))
    ids = List.filled_by(count, n => put_in(head, oak, "Diary {n}"))
    close_press(head, oak)
    tab = head.open_tab(if is_in_a_book { "/books/{ids[0]}" } else { "/history" })
    others =
      List.filled_by(count, n => "Diary {n}").filter(it => not is_in_a_book or it != "Diary 0")
    (reach, links) = (css("li:first-child .reach"), css("li:first-child .reach a"))
    expect tab.texts(links) == others[..3]
    expect tab.texts(reach)[0].ends_with("the history of {others[..3].join(" · ")}{rest}")
    if rest.is_empty() { return }

    tab.click(css("li:first-child .reach button"))
    expect tab.texts(links) == others
    tab.click(css("li:first-child .reach a:last-of-type"))
    expect tab.address() == "/books/{ids[count - 1]}"
  })
}
