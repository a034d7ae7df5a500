// A screen's text can be right while it's misshapen or out of sight, so these tests ask Chromium
// where things are.
import test_tabs { BrowserTab, css }
import server/scenarios { TestClient, becomes_true }
import ../account { joined }
import ../book_work { put_in }
import ../main { play }
import ../press_setup { add_press }
import ../press_work { close_press, open_press }

with scenarios, test_tabs

fn is_in_view(tab: BrowserTab, target: Str) -> Bool {
  (frame, box) = (tab.bounding_box(css("dialog")), tab.bounding_box(target))
  max(frame.y, 0.0) <= box.y and box.y + box.height <= frame.y + frame.height
}

fn press_of_diaries(owner: TestClient, count: Int) -> Text {
  oak = add_press("Oak", 12)
  for n in 0..count { _ = put_in(owner, oak, "Diary {n}") }
  oak
}

fn on_phone(member: TestClient, width: Int = 390, height: Int = 664) -> BrowserTab {
  tab = member.open_tab("/")
  tab.resize(width, height)
  tab
}

test "however full the press, its owners are in view first, and its books come before the button" {
  set_time_limit(2m)
  (diary_count, width, height) = each((7, 390, 664), (11, 390, 664), (11, 664, 390))
  play(() => {
    (ann, bo, cy) = (joined("ann"), joined("bo"), joined("cy"))
    oak = press_of_diaries(bo, diary_count)
    _ = put_in(cy, oak, "Ledger")
    close_press(ann, oak)
    tab = on_phone(ann, width, height)
    tab.click("Open Oak")
    expect tab.has_text(css("dialog hgroup"), "This disturbs the work of cy and bo.")
    expect is_in_view(tab, css("dialog hgroup"))
    expect is_in_view(tab, css("dialog li", showing: "Ledger"))

    (rows, button) = (tab.bounding_boxes(css("dialog li")), tab.bounding_box("Record the opening"))
    expect rows.size == diary_count + 1 and rows.all(row => row.y + row.height <= button.y)
  })
}

test "a book that goes in while someone is at the foot of the dialog is brought into view" {
  set_time_limit(2m)
  play(() => {
    (ann, bo, cy) = (joined("ann"), joined("bo"), joined("cy"))
    oak = press_of_diaries(bo, 7)
    close_press(ann, oak)
    tab = on_phone(ann)
    tab.click("Open Oak")
    tab.click("Take a book out")
    tab.type("Note (optional)", "Mine is due.")
    expect not is_in_view(tab, css("dialog hgroup"))

    open_press(cy, oak)
    _ = put_in(cy, oak, "Ledger")
    close_press(cy, oak)
    expect becomes_true(5s, () => tab.has_text(css("dialog hgroup"), "the work of cy and bo."))
    expect is_in_view(tab, css("dialog hgroup"))
    expect is_in_view(tab, css("dialog li", showing: "Ledger"))
    expect tab.value("Note (optional)") == "Mine is due."
  })
}

test "the other dialogs for a full press start at the top too" {
  set_time_limit(2m)
  play(() => {
    ann = joined("ann")
    _ = press_of_diaries(ann, 12)
    tab = on_phone(ann)
    for button in ["Change blotters in Oak", "Close Oak"] {
      tab.click(button)
      expect is_in_view(tab, css("dialog hgroup"))
      tab.click("Cancel")
    }
  })
}

test "an empty press for one book is drawn much shorter than the full one beside it" {
  set_time_limit(2m)
  play(() => {
    ann = joined("ann")
    _ = (add_press("Nipper", 1), press_of_diaries(ann, 12))
    tab = ann.open_tab("/")
    [small, full] = tab.bounding_boxes(css(".press")) else panic("there are two presses")
    expect small.x < full.x and small.height * 4.0 < full.height
    [small_card, full_card] = tab.bounding_boxes(css(".press-card")) else panic("each has a card")
    expect small_card.y == full_card.y and small_card.height * 2.0 < full_card.height
  })
}
