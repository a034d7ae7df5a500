// A screen's text can be right while it's misshapen or out of sight, so these tests ask Chromium
// where things are.
import test_tabs { BrowserTab, css }
import server/scenarios { TestClient, becomes_true, wait }
import ../account { joined, signed_in }
import ../book_work { fetch, press_again, put_in }
import ../main { play }
import ../people { rename_to }
import ../press_setup { add_press }
import ../press_work { close_press, open_press }
import ../sample
import ./helpers { Work }

with scenarios, test_tabs

fn is_in_view(tab: BrowserTab, target: Str) -> Bool {
  (frame, box) = (tab.bounding_box(css("dialog")), tab.bounding_box(target))
  max(frame.y, 0.0) <= box.y and box.y + box.height <= frame.y + frame.height
}

fn press_of_diaries(owner: TestClient, count: Int) -> Text {
  oak = add_press("Oak", 12)
  for n in 0..count { _ = put_in(owner, oak, "Diary {n}") }
  oak
}

fn on_phone(member: TestClient, width: Int = 390, height: Int = 664) -> BrowserTab {
  tab = member.open_tab("/")
  tab.resize(width, height)
  tab
}

test "however full the press, its owners are in view first, and its books come before the button" {
  set_time_limit(2m)
  (diary_count, width, height) = each((7, 390, 664), (11, 390, 664), (11, 664, 390))
  play(() => {
    (ann, bo, cy) = (joined("ann"), joined("bo"), joined("cy"))
    oak = press_of_diaries(bo, diary_count)
    _ = put_in(cy, oak, "Ledger")
    close_press(ann, oak)
    tab = on_phone(ann, width, height)
    tab.click("Open Oak")
    expect tab.has_text(css("dialog hgroup"), "This disturbs the work of cy and bo.")
    expect is_in_view(tab, css("dialog hgroup"))
    expect is_in_view(tab, css("dialog li", showing: "Ledger"))

    (rows, button) = (tab.bounding_boxes(css("dialog li")), tab.bounding_box("Record the opening"))
    expect rows.size == diary_count + 1 and rows.all(row => row.y + row.height <= button.y)
  })
}

test "a book that goes in while someone is at the foot of the dialog is brought into view" {
  set_time_limit(2m)
  play(() => {
    (ann, bo, cy) = (joined("ann"), joined("bo"), joined("cy"))
    oak = press_of_diaries(bo, 7)
    close_press(ann, oak)
    tab = on_phone(ann)
    tab.click("Open Oak")
    tab.click("Take a book out")
    tab.type("Note (optional)", "Mine is due.")
    expect not is_in_view(tab, css("dialog hgroup"))

    open_press(cy, oak)
    _ = put_in(cy, oak, "Ledger")
    close_press(cy, oak)
    expect becomes_true(5s, () => tab.has_text(css("dialog hgroup"), "the work of cy and bo."))
    expect is_in_view(tab, css("dialog hgroup"))
    expect is_in_view(tab, css("dialog li", showing: "Ledger"))
    expect tab.value("Note (optional)") == "Mine is due."
  })
}

test "the other dialogs for a full press start at the top too" {
  set_time_limit(2m)
  play(() => {
    ann = joined("ann")
    oak = press_of_diaries(ann, 12)
    tab = on_phone(ann)
    for button in ["Change blotters in Oak", "Close Oak"] {
      tab.click(button)
      expect is_in_view(tab, css("dialog hgroup"))
      tab.click("Cancel")
    }

    close_press(ann, oak)
    tab.reload()
    tab.click("Swap blotters in Oak")
    expect is_in_view(tab, css("dialog hgroup"))
    (rows, button) = (tab.bounding_boxes(css("dialog li")), tab.bounding_box("Record the swap"))
    expect rows.size == 12 and rows.all(row => row.y + row.height <= button.y)
  })
}

test "an empty press for one book is drawn much shorter than the full one beside it" {
  set_time_limit(2m)
  play(() => {
    ann = joined("ann")
    _ = (add_press("Nipper", 1), press_of_diaries(ann, 12))
    tab = ann.open_tab("/")
    [small, full] = tab.bounding_boxes(css(".press")) else panic("there are two presses")
    expect small.x < full.x and small.height * 4.0 < full.height
    [small_card, full_card] = tab.bounding_boxes(css(".press-card")) else panic("each has a card")
    expect small_card.y == full_card.y and small_card.height * 2.0 < full_card.height
  })
}

// "More below" is always drawn, but the buttons' footer hides whatever part of it they share.
fn says_more_below(tab: BrowserTab) -> Bool {
  cue = css("dialog .more-below")
  (box, footer) = (tab.bounding_box(cue), tab.bounding_box(css("dialog footer")))
  is_covered = footer.y <= box.y and box.y + box.height <= footer.y + footer.height
  expect is_in_view(tab, cue) and (is_covered or not box.overlaps(footer))
  not is_covered
}

test "a dialog says that there's more below just while its buttons are out of view" {
  set_time_limit(2m)
  (diary_count, height, is_cut_off) =
    each((8, 664, true), (8, 844, true), (12, 664, true), (1, 844, false))
  play(() => {
    ann = joined("ann")
    close_press(ann, press_of_diaries(joined("bo"), diary_count))
    tab = on_phone(ann, height: height)
    tab.click("Open Oak")
    expect is_in_view(tab, "Record the opening") != is_cut_off
    expect says_more_below(tab) == is_cut_off

    tab.scroll_by(css("dialog"), 0.0, 2_000.0)
    expect becomes_true(2s, () => is_in_view(tab, "Record the opening"))
    expect not says_more_below(tab)
  })
}

test "choosing a book from a long list says that there's more below, and a new one goes to the top" {
  set_time_limit(2m)
  (count, width, height) = each((9, 390, 664), (9, 1_280, 720), (5, 664, 390))
  play(() => {
    ann = joined("ann")
    oak = press_of_diaries(ann, count)
    tab = on_phone(ann, width, height)
    tab.click("Take a book out of Oak")
    tab.click(css("dialog label", showing: "Diary {count - 1}"))
    expect not is_in_view(tab, "Take it out") and says_more_below(tab)

    tab.scroll_by(css("dialog"), 0.0, 2_000.0)
    expect becomes_true(2s, () => is_in_view(tab, "Take it out"))
    expect not says_more_below(tab) and not is_in_view(tab, css("dialog h2"))

    _ = put_in(ann, oak, "Ledger")
    expect becomes_true(5s, () => tab.has_text(css("dialog"), "Ledger"))
    expect is_in_view(tab, css("dialog h2")) and says_more_below(tab)
  })
}

// Each dialog as it opens, and the two that have more to show once something is chosen in them.
const views: List<(Work, Text)> =
  Work.all.map(work => (work, Text(""))) + [(:put_in, "Press one again"), (:take_out, "Diary 8")]

fn check_at_top(tab: BrowserTab) {
  expect is_in_view(tab, css("dialog h2"))
  expect not is_in_view(tab, "Cancel") and says_more_below(tab)
}

test "every dialog for work says that there's more below, and goes to its top when a book moves" {
  set_time_limit(3m)
  (work, choice) = each(views)
  play(() => {
    // The longest names make the longest warnings, which push a form down.
    (ann, bo, name) = (joined("ann"), joined("bo"), "Oak ".repeat(9) + "Oak")
    rename_to("bo", "Bo ".repeat(33))
    oak = add_press(name, 12)
    _ = put_in(bo, oak, "Wet ".repeat(20), is_wet: true)
    for n in 0..9 { _ = put_in(ann, oak, "Diary {n}") }
    if work.needs_closed { close_press(bo, oak) }
    tab = on_phone(ann, 568, 320)
    tab.click("{work.opener} {name}")
    check_at_top(tab)
    if not choice.is_empty() { tab.click(choice) }

    var ledger: Text? = none
    for _ in 0..2 {
      tab.scroll_by(css("dialog"), 0.0, 2_000.0)
      expect becomes_true(2s, () => is_in_view(tab, "Cancel"))
      expect not says_more_below(tab) and not is_in_view(tab, css("dialog h2"))

      if work.needs_closed { open_press(bo, oak) }
      if ledger is some(id) { fetch(bo, id) } else { ledger = put_in(bo, oak, "Ledger") }
      if work.needs_closed { close_press(bo, oak) }
      wait(2s)
      check_at_top(tab)
    }
  })
}

test "the head's five links and the widest tables fit a phone and a tablet" {
  set_time_limit(2m)
  play(() => {
    head = signed_in("admin")
    head.send(Server.sample.load())
    tab = head.open_tab("/warping")
    for width in [320, 390, 640, 660, 768, 800, 1_000] {
      tab.resize(width, 800)
      button = tab.bounding_box("Sign out")
      expect button.x + button.width <= F64(width) and not tab.overflows_horizontally(css("html"))
    }

    tab.resize(800, 800)
    tab.visit("/books")
    expect tab.bounding_boxes(css("tbody td")).all(cell => cell.x + cell.width <= 780.0)
  })
}

test "choosing a pressing far down a phone's screen leaves the screen where it is" {
  set_time_limit(2m)
  play(() => {
    (ann, oak) = (joined("ann"), add_press("Oak"))
    atlas = put_in(ann, oak, "Atlas")
    for _ in 0..7 {
      fetch(ann, atlas)
      press_again(ann, oak, atlas)
    }

    tab = on_phone(ann)
    tab.visit("/books/{atlas}")
    tab.click("Pressing 7")
    expect tab.is_visible("Pressing 7: Other") and tab.address() == "/books/{atlas}?pressing=7"
    expect 0.0 < tab.bounding_box("Pressing 7").y < 664.0
  })
}

test "on a phone, the chosen pressing's text stands clear of the edge of its highlight" {
  set_time_limit(2m)
  play(() => {
    ann = joined("ann")
    atlas = put_in(ann, add_press("Oak"), "Atlas")
    tab = ann.open_tab("/books/{atlas}")
    for width in [320, 390, 600] {
      tab.resize(width, 664)
      row = tab.bounding_box(css(".pressings tbody tr:has([aria-current])"))
      cells = tab.bounding_boxes(css(".pressings tbody td"))
      expect cells.size == 4 and cells.all(cell => cell.x >= row.x + 8.0)
      expect row.x >= 0.0 and not tab.overflows_horizontally(css("html"))
    }
  })
}
