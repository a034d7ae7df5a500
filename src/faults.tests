// Crashes, failing disks and clocks that are wrong.
import test_tabs { css }
import server/scenarios { kill, move_clock, start, wait }
import ./account { joined }
import ./book_work { minutes_pressed, put_in }
import ./history
import ./main { play }
import ./press_setup { add_press }
import ./press_work { close_press, look, open_press }

with scenarios

test "an opening is saved once and for every book, even if the server crashes or its disk fails" {
  set_time_limit(3m)
  play(() => {
    (ann, oak) = (joined("ann"), add_press("Oak"))
    book_ids = [put_in(ann, oak, "Atlas"), put_in(ann, oak, "Diary")]
    close_press(ann, oak)
    (opening, same_call) = (
      Server.press_work.open(look(ann, oak), :fetch, ""),
      ann.with_header("idempotency-key", "once"),
    )
    _ = simulate(() => same_call.post_call(opening))
    same_call.send(opening)
    expect not look(ann, oak).value.is_closed
    for id in book_ids {
      expect ann.send(Server.history.of_book(id)).count(entry => entry.event is :opened(_)) == 1
    }
  })
}

test "a closed press goes on pressing while the server is down" {
  play(() => {
    (ann, oak) = (joined("ann"), add_press("Oak"))
    atlas = put_in(ann, oak, "Atlas")
    close_press(ann, oak)
    kill()
    wait(2h)
    start([])
    expect minutes_pressed(ann, atlas) == 120
  })
}

test "setting the server's clock back doesn't take away time that a book has banked" {
  play(() => {
    (ann, oak) = (joined("ann"), add_press("Oak"))
    atlas = put_in(ann, oak, "Atlas")
    close_press(ann, oak)
    wait(30m)
    open_press(ann, oak)
    close_press(ann, oak)
    move_clock(-3h)
    open_press(ann, oak)
    expect minutes_pressed(ann, atlas) == 30
  })
}

test "a panel that's open carries on when the clocks are put right" with test_tabs {
  play(() => {
    (ann, oak) = (joined("ann"), add_press("Oak"))
    tab = ann.open_tab("/")
    move_clock(each(-5h, 5h))
    _ = put_in(ann, oak, "Atlas", 2)
    close_press(ann, oak)
    wait(30m + 20s)
    expect tab.texts(css(".spine .time-left")) == ["1h 30m left"]
  })
}
