// What someone has typed in a dialog stays until they send it or cancel.
import test_tabs { css }
import server/scenarios { TestClient, wait }
import ../account { joined }
import ../book_work { fetch, mark, put_in }
import ../history
import ../main { play }
import ../notes
import ../press_setup { add_press }
import ../press_work { close_press, open_press }

with scenarios, test_tabs

test "a correction can still be sent after newer entries have pushed its own off the screen" {
  play(() => {
    (ann, oak) = (joined("ann"), add_press("Oak"))
    for n in 0..4 { ann.send(Server.notes.add_to_press(oak, "Note {n}")) }
    tab = joined("bo").open_tab("/")
    tab.click("Correct entry 1")
    tab.type("Your note", "It's beech.")
    close_press(ann, oak)
    wait(3s)
    expect tab.count(css("dialog")) == 1
    tab.click("Add the note")
    newest = copy ann.send(Server.history.latest())[0]
    expect (newest.event, newest.note) == (:corrected(1), "It's beech.")
  })
}

// In an address, PRESS and BOOK stand for ids.
table Form         | address: Str     | button: Str              | field: Str        | is_closed: Bool {
  opening          | "/"              | "Open Oak"               | "Note (optional)" | true
  tightening       | "/"              | "Tighten Oak"            | "Note (optional)" | true
  swapping         | "/"              | "Swap blotters in Oak"   | "Note (optional)" | true
  closing          | "/"              | "Close Oak"              | "Note (optional)" | false
  blotters         | "/"              | "Change blotters in Oak" | "Note (optional)" | false
  putting_in       | "/"              | "Put a book in Oak"      | "Title"           | false
  taking_out       | "/"              | "Take a book out of Oak" | "Note (optional)" | false
  panel_correction | "/"              | "Correct entry 2"        | "Your note"       | false
  press_correction | "/presses/PRESS" | "Correct entry 2"        | "Your note"       | false
  book_correction  | "/books/BOOK"    | "Correct entry 2"        | "Your note"       | false
  any_correction   | "/history"       | "Correct entry 2"        | "Your note"       | false
  press_note       | "/presses/PRESS" | "Add a note"             | "Your note"       | false
  book_note        | "/books/BOOK"    | "Add a note"             | "Your note"       | false
  book_details     | "/books/BOOK"    | "Edit"                   | "Title"           | false
}

// She fills the press, marks a book, opens and closes it, and writes more than a page of history.
// The pauses let each of those reach an open page.
fn work_busily(ann: TestClient, oak: Str, is_closed: Bool) {
  if is_closed { open_press(ann, oak) }
  diary = put_in(ann, oak, "Diary", is_wet: true)
  wait(2s)
  close_press(ann, oak)
  for n in 0..41 { ann.send(Server.notes.add_to_press(oak, "Note {n}")) }
  wait(2s)
  mark(ann, diary, false)
  open_press(ann, oak)
  fetch(ann, diary)
  if is_closed { close_press(ann, oak) }
  wait(2s)
}

test "each dialog keeps what's typed in it, whatever someone else does at the press" {
  set_time_limit(3m)
  form = each(Form.all)
  play(() => {
    (ann, bo, oak) = (joined("ann"), joined("bo"), add_press("Oak", 2))
    atlas = put_in(bo, oak, "Atlas")
    if form.is_closed { close_press(bo, oak) }
    tab = bo.open_tab(form.address.replace("PRESS", oak).replace("BOOK", atlas))
    tab.click(form.button)
    tab.type(form.field, "Half a thought")
    work_busily(ann, oak, form.is_closed)
    expect tab.count(css("dialog")) == 1 and tab.value(form.field) == "Half a thought"
  })
}

test "a new book's details are still there after a look at the books to press again" {
  play(() => {
    _ = add_press("Oak")
    tab = joined("ann").open_tab("/")
    tab.click("Put a book in Oak")
    tab.type("Title", "Atlas")
    tab.click(css("input[name=is_wet]"))
    tab.click("Press one again")
    tab.click("A new book")
    expect tab.value("Title") == "Atlas"
    tab.click("Put it in")
    expect tab.texts(css(".spine .wet")) == ["Too wet"]
  })
}
