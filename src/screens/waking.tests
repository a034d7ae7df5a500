// A device that sleeps. `move_clock` stands for the sleep, since it moves the time of day, and not
// the monotonic clock that the page counts by.
import test_tabs { BrowserTab, css }
import server/scenarios { TestClient, move_clock, wait }
import ../account { joined }
import ../book_work { put_in }
import ../main { play }
import ../press_setup { add_press }
import ../press_work { close_press, open_press }
import ../presses

with scenarios, test_tabs

// It takes from 9:00 to 12:05, by when a book that was closed in at 9:00 has had 3 hours.
fn work_during_sleep(bo: TestClient, oak: Str) {
  move_clock(1h)
  open_press(bo, oak)
  move_clock(5m)
  close_press(bo, oak)
  move_clock(2h)
}

test "a device that wakes raises no alarm, and names Bo only with the right times" {
  is_slow = each(false, true)
  play(() => {
    (ann, bo, oak) = (joined("Ann"), joined("Bo"), add_press("Oak", 12))
    _ = put_in(ann, oak, "Atlas")
    close_press(ann, oak)
    tab = ann.open_tab("/")
    tab.hide()
    work_during_sleep(bo, oak)
    if is_slow { tab.set_network(:late_reply(3s), only: "server_time") }
    tab.show()
    if is_slow { expect tab.is_visible("Catching up…") }
    for _ in 0..50 {
      expect tab.texts(css(".alert")) == []
      if tab.has_text(css(".press-state"), "Bo") {
        expect tab.texts(css(".press-state")) == ["Closed for 2h, by Bo"]
        expect tab.texts(css(".spine .time-left")) == ["21h left"]
      }

      wait(200ms)
    }

    expect tab.has_text(css(".press-state"), "Bo") and not tab.is_visible("Catching up…")
  })
}

// What brings the news to the page.
type Waking =
  | shown         // Its tab is shown again.
  | unannounced   // It's never hidden, so only the news itself shows that time has passed.
  | reconnected   // It wakes with no network, which comes back later.
  | by_link       // The person goes to the screen at once.
  | mid_question  // An answer about the time that was given before the sleep arrives after it.

fn all_on(tab: BrowserTab) -> Text { tab.texts(css("main")).join("") }

test "however a device wakes, a screen shows what it did before, or what a new tab would" {
  set_time_limit(3m)
  (waking, address) = each(
    (Waking.shown, "/presses/OAK"),
    (Waking.shown, "/books"),
    (Waking.shown, "/books/ATLAS"),
    (Waking.unannounced, "/"),
    (Waking.reconnected, "/"),
    (Waking.by_link, "/"),
    (Waking.mid_question, "/"),
  )
  play(() => {
    (ann, bo, oak) = (joined("Ann"), joined("Bo"), add_press("Oak", 12))
    path = address.replace("OAK", oak).replace("ATLAS", put_in(ann, oak, "Atlas"))
    close_press(ann, oak)
    wait(1s)
    tab = ann.open_tab(if waking is :by_link { "/history" } else { path })
    before = if waking is :by_link { "" } else { all_on(tab) }
    if waking is :mid_question {
      tab.set_network(:late_reply(8s), only: "server_time")
      move_clock(10s)
      wait(6s)
    }

    if waking is :reconnected { tab.set_network(:offline) }
    if waking is :shown | :by_link | :mid_question { tab.hide() }
    work_during_sleep(bo, oak)
    if waking is :reconnected { wait(12s) }
    tab.set_network(:late_reply(3s), only: "server_time")
    if waking is :shown | :by_link | :mid_question { tab.show() }
    if waking is :by_link { tab.click("Presses") }
    var seen = Set<Text>()
    for _ in 0..30 {
      _ = seen.add(all_on(tab))
      wait(500ms)
    }

    after = all_on(ann.open_tab(path))
    expect after != before and all_on(tab) == after
    expect seen.into_list().filter(it => it != before and it != after) == []
  })
}

test "a dialog keeps its typing through a sleep, and asks the person to look again" {
  play(() => {
    (ann, bo, oak) = (joined("Ann"), joined("Bo"), add_press("Oak", 12))
    _ = put_in(ann, oak, "Atlas")
    close_press(ann, oak)
    tab = ann.open_tab("/")
    tab.click("Swap blotters in Oak")
    tab.type("Note (optional)", "Soaked.")
    tab.hide()
    work_during_sleep(bo, oak)
    tab.set_network(:late_reply(3s), only: "server_time")
    tab.show()
    wait(10s)
    expect tab.value("Note (optional)") == "Soaked."
    for closer in ["Bo", "Ann"] {
      tab.click("Record the swap")
      expect ann.send(Server.presses.one(oak)).turned_by == closer
    }
  })
}
