import test_tabs { css }
import server/scenarios { wait }
import ../account { joined, signed_in }
import ../book_work { carry_on, fetch, mark, put_in }
import ../main { play }
import ../press_setup { add_press }
import ../press_work { close_press, look, open_press }

with scenarios, test_tabs

test "the head finds out what happened to a warped book" {
  play(() => {
    (ann, bo, head, oak) = (joined("ann"), joined("bo"), signed_in("admin"), add_press("Oak"))
    atlas = put_in(ann, oak, "Atlas", 3, is_wet: true)
    _ = put_in(bo, oak, "Diary")
    wait(5m)
    close_press(ann, oak)
    wait(20m)
    open_press(head, oak, :blotters)
    bo.send(Server.press_work.change_blotters(look(bo, oak), ""))
    mark(ann, atlas, false)
    wait(40m)
    close_press(bo, oak)
    wait(125m)
    open_press(ann, oak, :fetch)
    wait(10m)
    fetch(ann, atlas, :warped)
    close_press(ann, oak)
    wait(1h)

    tab = head.open_tab("/books/{atlas}")
    expect tab.texts(css(".whereabouts > span")) == ["ann's book, out of the press", "Warped"]
    expect tab.texts(css(".stats dd")) == [
      "2h 25m",
      "of 3 hours · 35m left",
      "2",
      "1 by someone else",
      "55m",
      "40m at the longest",
      "1",
    ]
    expect tab.texts(css(".chosen tbody td")) == [
      "Mar 1, 2027, 9:25 AM Too wet", "Workshop head", "Change blotters", "20m", "40m",
      "Mar 1, 2027, 12:10 PM", "ann", "Take a book out", "2h 25m", "10m",
    ]
    expect tab.texts(css(".chosen tbody .warning")) == ["40m"]

    // The strip covers 200 minutes.
    expect tab.count(css(".strip > span")) == 5
    for i, (condition, width) in [
      ("loose", " 2.5%"), ("pressed", " 10%"), ("loose", " 20%"), ("pressed", " 62.5%"),
      ("loose", " 5%"),
    ] {
      style = tab.attribute(css(".strip > .span-{condition}:nth-child({i + 1})"), "style") else ""
      expect style.contains(width)
    }

    expect tab.count(css(".entry")) == 9
    expect tab.texts(css("li:first-child .reach")) == ["Also in the history of Diary"]
  })
}

test "a book that's pressed again shows the time that it spent out, and an opening that goes on" {
  play(() => {
    (ann, bo, oak) = (joined("ann"), joined("bo"), add_press("Oak"))
    atlas = put_in(ann, oak, "Atlas")
    fetch(ann, atlas, :damp)
    wait(50m)
    carry_on(ann, oak, atlas)
    close_press(ann, oak)
    wait(30m)
    open_press(bo, oak)
    wait(20m + 10s)

    tab = ann.open_tab("/books/{atlas}")
    expect tab.attribute(css(".strip > .span-out"), "aria-label")
      == "Out of the press for 50m, from Mar 1, 2027, 9:00 AM"
    expect tab.texts(css(".stats dd"))[..5]
      == ["30m", "of 24 hours · 23h 30m left", "1", "1 by someone else", "20m"]
    expect tab.texts(css(".chosen tbody .warning")) == ["20m so far"]
  })
}

test "an owner marks and edits their book, and others can only add a note" {
  play(() => {
    (ann, oak) = (joined("ann"), add_press("Oak"))
    atlas = put_in(ann, oak, "Atlas")
    tab = ann.open_tab("/")
    tab.click(css(".spine"))
    tab.click("Mark Atlas too wet")
    expect tab.texts(css(".whereabouts > span")) == ["ann's book, in Oak, which is open", "Too wet"]
    tab.click("Lift the mark from Atlas")
    tab.click("Edit")
    tab.type("Stage", "Lining")
    tab.type("Pressing time", "1")
    tab.type("Unit", "days")
    tab.click("Save")

    other = joined("bo").open_tab("/books/{atlas}")
    expect other.texts(css(".actions button")) == ["Add a note"]
    other.click("Add a note")
    other.type("Your note", "It looks dry.")
    other.click("Add the note")
    expect other.texts(css(".deed"))[..4] == [
      "bo added a note on “Atlas”",
      "ann changed “Atlas”: stage from Other to Lining, pressing time from 24 hours to 1 day",
      "ann lifted the too-wet mark from “Atlas”",
      "ann marked “Atlas” as too wet to disturb",
    ]
  })
}

test "an owner reports a warp that shows later" {
  play(() => {
    ann = joined("ann")
    atlas = put_in(ann, add_press("Oak"), "Atlas")
    fetch(ann, atlas, :flat)
    tab = ann.open_tab("/books/{atlas}")
    tab.click("Report on its boards")
    tab.click("Warped")
    tab.click("Record it")
    expect tab.texts(css(".whereabouts .badge")) == ["Warped"]
    expect ann.open_tab("/books/lost").is_visible("There's no such book.")
  })
}
