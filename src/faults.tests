// Crashes, failing disks and clocks that are wrong.
import test_tabs { css }
import server/scenarios { TestClient, kill, move_clock, start, wait }
import ../share/spans
import ./account { joined }
import ./book_work { carry_on, fetch, in_minutes, mark, minutes_pressed, put_in }
import ./history
import ./main { play }
import ./press_setup { add_press }
import ./press_work { close_press, look, open_press, swap_blotters_in }
import ./story
import ./presses

with scenarios

test "an opening is saved once and for every book, even if the server crashes or its disk fails" {
  set_time_limit(3m)
  play(() => {
    (ann, oak) = (joined("ann"), add_press("Oak"))
    book_ids = [put_in(ann, oak, "Atlas"), put_in(ann, oak, "Diary")]
    close_press(ann, oak)
    (opening, same_call) = (
      Server.press_work.open(look(ann, oak), :fetch, ""),
      ann.with_header("idempotency-key", "once"),
    )
    _ = simulate(() => same_call.post_call(opening))
    same_call.send(opening)
    expect not look(ann, oak).value.is_closed
    for id in book_ids {
      expect ann.send(Server.history.of_book(id, none)).entries
          .count(entry => entry.event is :opened(_))
        == 1
    }
  })
}

test "a swap is saved whole or not at all, even if the server crashes or its disk fails" {
  set_time_limit(3m)
  play(() => {
    (ann, bo, oak) = (joined("ann"), joined("bo"), add_press("Oak"))
    book_ids = [put_in(ann, oak, "Atlas"), put_in(ann, oak, "Diary")]
    close_press(ann, oak)
    wait(1h)
    clocks = ann.send(Server.presses.one(oak)).books.map(book => book.stopwatch)
    (swap, same_call) = (
      Server.press_work.swap_blotters(look(bo, oak), ""),
      bo.with_header("idempotency-key", "once"),
    )
    _ = simulate(() => same_call.post_call(swap))

    press = ann.send(Server.presses.one(oak))
    expect press.contents.is_closed and press.books.map(book => book.stopwatch) == clocks
    count = if press.turned_by == "bo" { 1 } else { 0 }
    expect book_ids.map(id => count_swaps(ann, id)) == [count, count]
    same_call.send(swap)
    expect book_ids.map(id => count_swaps(ann, id)) == [1, 1]
  })
}

fn count_swaps(member: TestClient, book_id: Str) -> Int {
  member.send(Server.history.of_book(book_id, none)).entries
    .count(it => it.event is :blotters_swapped)
}

test "a closed press goes on pressing while the server is down" {
  play(() => {
    (ann, oak) = (joined("ann"), add_press("Oak"))
    atlas = put_in(ann, oak, "Atlas")
    close_press(ann, oak)
    kill()
    wait(2h)
    start([])
    expect minutes_pressed(ann, atlas) == 120
  })
}

test "setting the server's clock back doesn't take away time that a book has banked" {
  play(() => {
    (ann, oak) = (joined("ann"), add_press("Oak"))
    atlas = put_in(ann, oak, "Atlas")
    close_press(ann, oak)
    wait(30m)
    open_press(ann, oak)
    close_press(ann, oak)
    move_clock(-3h)
    open_press(ann, oak)
    expect minutes_pressed(ann, atlas) == 30
  })
}

// Ann's atlas has had 30 minutes in the oak press, which has just been opened.
fn half_hour_in_oak(ann: TestClient) -> (Text, Text) {
  oak = add_press("Oak")
  atlas = put_in(ann, oak, "Atlas")
  close_press(ann, oak)
  wait(30m)
  open_press(ann, oak)
  (oak, atlas)
}

// What the book's screen says that it had by its latest opening.
fn minutes_in_story(member: TestClient, id: Str) -> Int {
  openings = member.send(Server.story.of_book(id, none)).openings
  in_minutes(openings[openings.size - 1].pressed_before)
}

test "a closing on a clock that's behind gives a book no extra time when the clock is put right" {
  play(() => {
    ann = joined("ann")
    (oak, atlas) = half_hour_in_oak(ann)
    move_clock(-3h)
    close_press(ann, oak)
    for _ in 0..each(0, 2) {
      open_press(ann, oak)
      close_press(ann, oak)
    }

    move_clock(3h)
    expect minutes_pressed(ann, atlas) == 30
    wait(10m)
    open_press(ann, oak)
    expect minutes_pressed(ann, atlas) == 40
    expect minutes_in_story(ann, atlas) == 40
  })
}

test "a swap on a wrong clock leaves a book's time as it was, once the clock is put right" {
  error = each(-3h, -10m, 3h)
  play(() => {
    ann = joined("ann")
    (oak, atlas) = half_hour_in_oak(ann)
    close_press(ann, oak)
    wait(20m)
    move_clock(error)
    swap_blotters_in(ann, oak)
    move_clock(-error)
    expect minutes_pressed(ann, atlas) == 50
    (told, now) =
      (ann.send(Server.story.of_book(atlas, none)), ann.send(Server.presses.server_time()))
    expect spans.total(told.spans, :pressed, now) / 1m == 50
    wait(10m)
    open_press(ann, oak)
    expect (minutes_pressed(ann, atlas), minutes_in_story(ann, atlas)) == (60, 60)
  })
}

test "a book's figures agree with its clock when a neighbor's entry has held back the closing" {
  play(() => {
    (ann, oak) = (joined("ann"), add_press("Oak"))
    (atlas, diary) = (put_in(ann, oak, "Atlas"), put_in(ann, oak, "Diary"))
    wait(2h)
    mark(ann, diary, true)
    move_clock(-2h)
    close_press(ann, oak)
    wait(3h)
    open_press(ann, oak)
    expect (minutes_pressed(ann, atlas), minutes_in_story(ann, atlas)) == (60, 60)
  })
}

test "while the clock stays behind, the panel says so, and putting a book in afresh restarts it"
    with test_tabs {
  play(() => {
    ann = joined("ann")
    (oak, atlas) = half_hour_in_oak(ann)
    move_clock(-3h)
    close_press(ann, oak)
    wait(10m)
    tab = ann.open_tab("/")
    expect minutes_pressed(ann, atlas) == 30
    expect tab.has_text(css(".alert"), "Nothing in Oak gains time until Mar 1, 2027, 9:30 AM")

    open_press(ann, oak)
    fetch(ann, atlas)
    carry_on(ann, oak, atlas)
    close_press(ann, oak)
    wait(10m)
    expect minutes_pressed(ann, atlas) == 40 and tab.count(css(".alert")) == 0
    open_press(ann, oak)
    expect minutes_in_story(ann, atlas) == 40
  })
}

// README.md gives this as a limit.
test "a clock that's set back can take away what a book has gained since the closing, swap or no swap" {
  play(() => {
    ann = joined("ann")
    (oak, atlas) = half_hour_in_oak(ann)
    close_press(ann, oak)
    wait(3h)
    swap_blotters_in(ann, oak)
    move_clock(-2h)
    expect minutes_pressed(ann, atlas) == 90
    move_clock(-2h)
    expect minutes_pressed(ann, atlas) == 30
  })
}

// README.md gives this as the place where the rules on clocks stop.
test "a clock that jumps forward can't be told from time passing in a closed press" {
  play(() => {
    ann = joined("ann")
    (oak, atlas) = half_hour_in_oak(ann)
    move_clock(2h)
    close_press(ann, oak)
    expect minutes_pressed(ann, atlas) == 30
    move_clock(3h)
    expect minutes_pressed(ann, atlas) == 210
  })
}

test "a panel that's open carries on when the clocks are put right" with test_tabs {
  play(() => {
    (ann, oak) = (joined("ann"), add_press("Oak"))
    tab = ann.open_tab("/")
    move_clock(each(-5h, 5h))
    _ = put_in(ann, oak, "Atlas", 2)
    close_press(ann, oak)
    wait(30m + 20s)
    expect tab.texts(css(".spine .time-left")) == ["1h 30m left"]
  })
}

// In a scene the two clocks move together, so the page is kept from hearing about the server's.
test "setting a device's clock forward doesn't make a book ready" with test_tabs {
  play(() => {
    (ann, oak) = (joined("ann"), add_press("Oak"))
    _ = put_in(ann, oak, "Atlas", 2)
    close_press(ann, oak)
    tab = ann.open_tab("/")
    wait(10s)
    tab.set_network(:offline)
    move_clock(5h)
    wait(20s)
    expect tab.texts(css(".spine .time-left")) == ["2h left"]
  })
}
