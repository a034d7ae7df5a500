import test_tabs { BrowserTab, css }
import server/scenarios { TestClient, becomes_true, wait }
import ../account { joined, signed_in }
import ../book_work { mark, put_in }
import ../history
import ../main { play }
import ../press_setup { add_press }
import ../press_work { close_press, open_press }
import ./helpers { Work }

with scenarios, test_tabs

fn ask_to_open(tab: BrowserTab) {
  tab.click("Open Oak")
  tab.click("Take a book out")
}

fn count_openings(member: TestClient) -> Int {
  member.send(Server.history.of_workshop(none)).entries.count(entry => entry.event is :opened(_))
}

test "before an opening, a member sees whose work it will disturb" {
  play(() => {
    (ann, bo, cy, oak) = (joined("ann"), joined("bo"), joined("cy"), add_press("Oak"))
    _ = [
      put_in(ann, oak, "Atlas"),
      put_in(bo, oak, "Diary", 2),
      put_in(bo, oak, "Hymnal", stage: :lining),
      put_in(cy, oak, "Ledger"),
    ]
    _ = put_in(cy, add_press("Iron"), "Elsewhere")
    close_press(ann, oak)
    tab = ann.open_tab("/")
    tab.click("Open Oak")
    expect tab.has_text(css("dialog"), "This disturbs the work of cy and bo.")
    expect tab.texts(css("dialog .book-title")) == ["Ledger", "Hymnal", "Diary", "Atlas"]
    expect tab.texts(css("dialog li small"))
      == ["cy · Other", "bo · Lining", "bo · Other", "Yours · Other"]
    expect tab.texts(css("dialog .time-left")) == ["1d left", "1d left", "2h left", "1d left"]
    tab.click("Cancel")
    expect count_openings(ann) == 0
  })
}

test "a member opens a press, changes its blotters, closes it and tightens it" {
  play(() => {
    (ann, oak) = (joined("ann"), add_press("Oak"))
    atlas = put_in(ann, oak, "Atlas")
    close_press(ann, oak)
    tab = joined("bo").open_tab("/")
    tab.click("Open Oak")
    tab.click("Change blotters")
    tab.type("Note (optional)", "They're due.")
    tab.click("Record the opening")
    for (button, accept) in [
      ("Change blotters in Oak", "Record the change"),
      ("Close Oak", "Record the closing"),
      ("Tighten Oak", "Record the tightening"),
    ] {
      tab.click(button)
      tab.click(accept)
    }

    entries =
      ann.send(Server.history.of_book(atlas, none)).entries.filter(entry => entry.author == "bo")
    expect entries.map(entry => entry.event)
      == [:tightened, :closed, :blotters_changed, :opened(:blotters)]
    expect entries[3].note == "They're due."
  })
}

test "a mark that's made while the dialog is open stops a member, and warns the head" {
  play(() => {
    (ann, oak) = (joined("ann"), add_press("Oak"))
    atlas = put_in(ann, oak, "Atlas")
    close_press(ann, oak)
    (bo, head) = (joined("bo").open_tab("/"), signed_in("admin").open_tab("/"))
    ask_to_open(bo)
    ask_to_open(head)
    mark(ann, atlas, true)
    expect becomes_true(5s, () => bo.is_disabled("Record the opening"))
    expect bo.has_text(css("dialog"), "Only ann or the workshop head may open this press.")

    wait(2s)
    expect head.has_text(css("dialog"), "you're overriding someone's too-wet mark")
    head.click("Record the opening")
    expect count_openings(ann) == 0
    head.click("Record the opening")
    expect count_openings(ann) == 1
  })
}

test "someone whose opening is overtaken is told who got there first" {
  play(() => {
    (ann, oak) = (joined("ann"), add_press("Oak"))
    close_press(ann, oak)
    tab = joined("bo").open_tab("/")
    ask_to_open(tab)
    tab.set_network(:late_request(2s))
    tab.click("Record the opening")
    open_press(ann, oak)
    expect becomes_true(10s, () => tab.has_text(css("dialog"), "ann has already opened Oak."))
    expect count_openings(ann) == 1
  })
}

test "a blotter change is recorded once, whatever the network does" {
  play(() => {
    (ann, oak) = (joined("ann"), add_press("Oak"))
    atlas = put_in(ann, oak, "Atlas")
    tab = ann.open_tab("/")
    tab.click("Change blotters in Oak")
    tab.set_network(each(:lost_request(1), :lost_reply(1), :repeat(5s)))
    tab.click("Record the change")
    wait(45s)
    expect ann.send(Server.history.of_book(atlas, none)).entries.size == 2
      and tab.count(css("dialog")) == 0
  })
}

test "a mark at an open press stops no blotter change or closing, and warns whom it will keep out" {
  set_time_limit(2m)
  play(() => {
    (ann, bo, oak) = (joined("Ann"), joined("Bo"), add_press("Oak", 12))
    atlas = put_in(ann, oak, "Atlas")
    mark(ann, atlas, true)
    tab = bo.open_tab("/")
    tab.click("Change blotters in Oak")
    tab.click("Record the change")
    figures = ann.open_tab("/books/{atlas}").texts(css(".stats dd"))
    expect (figures[2], figures[6]) == ("0", "1")

    for member in [ann, signed_in("admin")] {
      other = member.open_tab("/")
      other.click("Close Oak")
      expect other.is_visible("Record the closing") and other.count(css("dialog .alert")) == 0
    }

    tab.click("Close Oak")
    expect tab.texts(css("dialog .alert")) == [
      "You won't be able to open it again. Ann's “Atlas” is too wet to disturb. Only Ann or the workshop head may open this press.",
    ]
    tab.click("Record the closing")
    expect tab.texts(css(".deed"))[0] == "Bo closed and tightened Oak"
  })
}

test "an opening and a swap each say what they do to your own work, or to an empty press" {
  (work, has_atlas, effect) = each(
    (Work.open, true, "This disturbs only your own work, and stops its time."),
    (
      Work.swap,
      true,
      "This disturbs only your own work. It's closed again at once, so the clocks keep running.",
    ),
    (Work.open, false, "It's empty, so this disturbs nobody."),
    (Work.swap, false, "It's empty, so this disturbs nobody."),
  )
  play(() => {
    (ann, oak) = (joined("Ann"), add_press("Oak", 12))
    if has_atlas { _ = put_in(ann, oak, "Atlas") }
    close_press(ann, oak)
    tab = ann.open_tab("/")
    tab.click("{work.opener} Oak")
    expect tab.texts(css("dialog hgroup p")) == [effect]
    if work is :open { tab.click("Check on the work") }
    tab.click(work.accept)
    expect tab.is_visible(
      if work is :open {
        "Oak is open. Close it when you're done."
      } else {
        "It's in the register."
      }
    )
  })
}
