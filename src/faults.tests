// Crashes and failing disks.
import server/scenarios { TestClient, kill, start, wait }
import ./account { joined }
import ./book_work { minutes_pressed, put_in }
import ./history
import ./main { play }
import ./press_setup { add_press }
import ./press_work { close_press, look }
import ./presses

with scenarios

test "an opening is saved once and for every book, even if the server crashes or its disk fails" {
  set_time_limit(3m)
  play(() => {
    (ann, oak) = (joined("ann"), add_press("Oak"))
    book_ids = [put_in(ann, oak, "Atlas"), put_in(ann, oak, "Diary")]
    close_press(ann, oak)
    (opening, same_call) = (
      Server.press_work.open(look(ann, oak), :fetch, ""),
      ann.with_header("idempotency-key", "once"),
    )
    _ = simulate(() => same_call.post_call(opening))
    same_call.send(opening)
    expect not look(ann, oak).value.is_closed
    for id in book_ids {
      expect ann.send(Server.history.of_book(id, none)).entries
          .count(entry => entry.event is :opened(_))
        == 1
    }
  })
}

test "a swap is saved whole or not at all, even if the server crashes or its disk fails" {
  set_time_limit(3m)
  play(() => {
    (ann, bo, oak) = (joined("ann"), joined("bo"), add_press("Oak"))
    book_ids = [put_in(ann, oak, "Atlas"), put_in(ann, oak, "Diary")]
    close_press(ann, oak)
    wait(1h)
    clocks = ann.send(Server.presses.one(oak)).books.map(book => book.stopwatch)
    (swap, same_call) = (
      Server.press_work.swap_blotters(look(bo, oak), ""),
      bo.with_header("idempotency-key", "once"),
    )
    _ = simulate(() => same_call.post_call(swap))

    press = ann.send(Server.presses.one(oak))
    expect press.contents.is_closed and press.books.map(book => book.stopwatch) == clocks
    count = if press.turned_by == "bo" { 1 } else { 0 }
    expect book_ids.map(id => count_swaps(ann, id)) == [count, count]
    same_call.send(swap)
    expect book_ids.map(id => count_swaps(ann, id)) == [1, 1]
  })
}

fn count_swaps(member: TestClient, book_id: Str) -> Int {
  member.send(Server.history.of_book(book_id, none)).entries
    .count(it => it.event is :blotters_swapped)
}

test "a closed press goes on pressing while the server is down" {
  play(() => {
    (ann, oak) = (joined("ann"), add_press("Oak"))
    atlas = put_in(ann, oak, "Atlas")
    close_press(ann, oak)
    kill()
    wait(2h)
    start([])
    expect minutes_pressed(ann, atlas) == 120
  })
}
