// However much is written, each reply stays small, and all of it can still be read.
import server/scenarios { TestClient }
import ./account { joined }
import ./book_work { fetch, mark, put_in }
import ./main { play }
import ./notes
import ./press_setup { add_press }
import ./press_work { close_press, open_press }

type Flood = book_notes | press_notes | corrections | marks | openings | neighbors

// Adds two entries to the book's history.
fn write_two(member: TestClient, flood: Flood, press_id: Str, book_id: Str) {
  for is_first in [true, false] {
    match flood {
      :book_notes => member.send(Server.notes.add_to_book(book_id, "Hm."))
      :press_notes => member.send(Server.notes.add_to_press(press_id, "Hm."))
      :corrections => member.send(Server.notes.correct(2, "Hm."))
      :marks => mark(member, book_id, is_first)
      :openings if is_first => close_press(member, press_id)
      :openings => open_press(member, press_id)
      :neighbors if is_first => fetch(member, put_in(member, press_id, "Diary"))
      :neighbors => {}
    }
  }
}

// Reads a book's history a page at a time, and checks that each page is small.
pub fn whole_history(member: TestClient, book_id: Str) -> List<ShownEntry> {
  var entries = List<ShownEntry>(), before: Int? = none
  loop {
    page = member.send(Server.history.of_book(book_id, before))
    expect page.entries.size <= 200 and page.entries.all(entry => entry.corrections.size <= 20)
    entries.extend(page.entries)
    before = page.older
    if before is none { return entries }
  }
}

test "a long history of any kind comes in small pages, which have every entry once" with scenarios {
  set_time_limit(3m)
  flood = each(Flood.all)
  play(() => {
    (ann, oak) = (joined("ann"), add_press("Oak"))
    atlas = put_in(ann, oak, "Atlas")
    for _ in 0..105 { write_two(ann, flood, oak, atlas) }

    expect whole_history(ann, atlas).map(entry => entry.number) == List.filled_by(211, i => 212 - i)
  })
}
