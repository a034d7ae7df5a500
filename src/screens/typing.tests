// What someone has typed in a dialog stays until they send it or cancel.
import test_tabs { css }
import server/scenarios { TestClient, wait }
import ../account { joined }
import ../book_work { fetch, mark, put_in }
import ../history
import ../main { play }
import ../notes
import ../press_setup { add_press }
import ../press_work { close_press, open_press }
import ./helpers { Work }

with scenarios, test_tabs

test "a correction can still be sent after newer entries have pushed its own off the screen" {
  play(() => {
    (ann, oak) = (joined("ann"), add_press("Oak"))
    for n in 0..4 { ann.send(Server.notes.add_to_press(oak, "Note {n}")) }
    tab = joined("bo").open_tab("/")
    tab.click("Correct entry 1")
    tab.type("Your note", "It's beech.")
    close_press(ann, oak)
    wait(3s)
    expect tab.count(css("dialog")) == 1
    tab.click("Add the note")
    newest = copy ann.send(Server.history.latest())[0]
    expect (newest.event, newest.note) == (:corrected(1), "It's beech.")
  })
}

// The dialogs other than those for work at a press. In an address, PRESS and BOOK stand for ids.
table Form         | address: Str     | button: Str       | field: Str {
  panel_correction | "/"              | "Correct entry 2" | "Your note"
  press_correction | "/presses/PRESS" | "Correct entry 2" | "Your note"
  book_correction  | "/books/BOOK"    | "Correct entry 2" | "Your note"
  any_correction   | "/history"       | "Correct entry 2" | "Your note"
  press_note       | "/presses/PRESS" | "Add a note"      | "Your note"
  book_note        | "/books/BOOK"    | "Add a note"      | "Your note"
  book_details     | "/books/BOOK"    | "Edit"            | "Title"
}

// She fills the press, marks a book, opens and closes it, and writes more than a page of history.
// The pauses let each of those reach an open page.
fn work_busily(ann: TestClient, oak: Str, is_closed: Bool) {
  if is_closed { open_press(ann, oak) }
  diary = put_in(ann, oak, "Diary", is_wet: true)
  wait(2s)
  close_press(ann, oak)
  for n in 0..41 { ann.send(Server.notes.add_to_press(oak, "Note {n}")) }
  wait(2s)
  mark(ann, diary, false)
  open_press(ann, oak)
  fetch(ann, diary)
  if is_closed { close_press(ann, oak) }
  wait(2s)
}

fn check_typing_stays(address: Str, button: Str, field: Str, is_closed: Bool) {
  (ann, bo, oak) = (joined("ann"), joined("bo"), add_press("Oak", 2))
  atlas = put_in(bo, oak, "Atlas")
  if is_closed { close_press(bo, oak) }
  tab = bo.open_tab(address.replace("PRESS", oak).replace("BOOK", atlas))
  tab.click(button)
  tab.type(field, "Half a thought")
  work_busily(ann, oak, is_closed)
  expect tab.count(css("dialog")) == 1 and tab.value(field) == "Half a thought"
}

test "each dialog for work keeps what's typed in it, whatever someone else does at the press" {
  set_time_limit(3m)
  work = each(Work.all)
  play(() => check_typing_stays("/", "{work.opener} Oak", work.field, is_closed: work.needs_closed))
}

test "each other dialog keeps what's typed in it, whatever someone else does at the press" {
  set_time_limit(3m)
  form = each(Form.all)
  play(() => check_typing_stays(form.address, form.button, form.field, is_closed: false))
}

test "a new book's details are still there after a look at the books to press again" {
  play(() => {
    _ = add_press("Oak")
    tab = joined("ann").open_tab("/")
    tab.click("Put a book in Oak")
    tab.type("Title", "Atlas")
    tab.click(css("input[name=is_wet]"))
    tab.click("Press one again")
    tab.click("A new book")
    expect tab.value("Title") == "Atlas"
    tab.click("Put it in")
    expect tab.texts(css(".spine .wet")) == ["Too wet"]
  })
}
