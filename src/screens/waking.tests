// A device that sleeps. `move_clock` stands for the sleep, since it moves the time of day, and not
// the monotonic clock that the page counts by.
import test_tabs { BrowserTab, css }
import server/scenarios { TestClient, move_clock, wait }
import ../account { joined }
import ../book_work { put_in }
import ../main { play }
import ../press_setup { add_press }
import ../press_work { close_press, open_press }

with scenarios, test_tabs

// It takes from 9:00 to 12:05, by when a book that was closed in at 9:00 has had 3 hours.
fn work_during_sleep(bo: TestClient, oak: Str) {
  move_clock(1h)
  open_press(bo, oak)
  move_clock(5m)
  close_press(bo, oak)
  move_clock(2h)
}

test "a device that wakes raises no alarm, and names Bo only with the right times" {
  is_slow = each(false, true)
  play(() => {
    (ann, bo, oak) = (joined("Ann"), joined("Bo"), add_press("Oak", 12))
    _ = put_in(ann, oak, "Atlas")
    close_press(ann, oak)
    tab = ann.open_tab("/")
    tab.hide()
    work_during_sleep(bo, oak)
    if is_slow { tab.set_network(:late_reply(3s), only: "server_time") }
    tab.show()
    for _ in 0..50 {
      expect tab.texts(css(".alert")) == []
      if tab.has_text(css(".press-state"), "Bo") {
        expect tab.texts(css(".press-state")) == ["Closed for 2h, by Bo"]
        expect tab.texts(css(".spine .time-left")) == ["21h left"]
      }

      wait(200ms)
    }

    expect tab.has_text(css(".press-state"), "Bo")
  })
}
