// When someone else changes what a person is about to act on, their next click is stopped, and the
// one after it goes through. As in waking.tests, `move_clock` stands for a sleep.
import test_tabs { BrowserTab, css }
import server/scenarios { TestClient, move_clock, wait }
import ../account { joined, signed_in }
import ../book_work { fetch, mark, put_in }
import ../books
import ../history
import ../main { play }
import ../press_setup { add_press }
import ../press_work { close_press, open_press }

with scenarios, test_tabs

data Bindery { head: TestClient, ann: TestClient, bo: TestClient, oak: Text, atlas: Text }

// Ann's Atlas is in Oak, which is open.
fn set_up() -> Bindery {
  (head, ann, bo, oak) = (signed_in("admin"), joined("Ann"), joined("Bo"), add_press("Oak", 12))
  Bindery { head, ann, bo, oak, atlas: put_in(ann, oak, "Atlas") }
}

fn Bindery.last_entry(self) -> history.ShownEntry { @bo.send(Server.history.latest())[0] }

fn Bindery.book(self) -> books.ShownBook { @bo.send(Server.books.one(@atlas)) }

fn messages_on(tab: BrowserTab) -> Text { tab.texts(css(".form-error, #notices > p")).join(" ") }

fn Bindery.expect_stopped(self, tab: BrowserTab, button: Str) {
  before = @last_entry().number
  tab.click(button)
  expect @last_entry().number == before and messages_on(tab).contains("has changed since")
}

fn Bindery.expect_recorded(self, tab: BrowserTab, button: Str) {
  before = @last_entry().number
  tab.click(button)
  expect messages_on(tab) == "" and @last_entry().number == before + 1
}

// The device sleeps for an hour, and has been awake for 10 seconds when this returns.
fn sleep_through(tab: BrowserTab, is_time_slow: Bool, work: fn()) {
  tab.hide()
  move_clock(30m)
  work()
  move_clock(30m)
  if is_time_slow { tab.set_network(:late_reply(3s), only: "server_time") }
  tab.show()
  wait(10s)
}

test "a mark that was set during a sleep isn't lifted by the first click" {
  set_time_limit(2m)
  (is_slow, is_on_panel) = (each(false, true), each(true, false))
  play(() => {
    it = set_up()
    close_press(it.ann, it.oak)
    tab = it.ann.open_tab(if is_on_panel { "/" } else { "/books/{it.atlas}" })
    sleep_through(tab, is_slow, () => mark(it.head, it.atlas, true))
    it.expect_stopped(tab, "Lift the mark from Atlas")
    expect it.book().placement.is_wet
    expect open_press(it.bo, it.oak) fails refusal and refusal.kind is :forbidden
    it.expect_recorded(tab, "Lift the mark from Atlas")
    expect it.last_entry().event is :mark_lifted
  })
}

test "a book that was marked during a sleep isn't taken out by the first click" {
  set_time_limit(2m)
  (is_slow, is_on_panel) = (each(false, true), each(true, false))
  play(() => {
    it = set_up()
    tab = it.head.open_tab(if is_on_panel { "/" } else { "/presses/{it.oak}" })
    tab.click("Take a book out of Oak")
    tab.click("Flat")
    tab.type("Note (optional)", "Dry.")
    sleep_through(tab, is_slow, () => mark(it.ann, it.atlas, true))
    it.expect_stopped(tab, "Take it out")
    expect it.book().press?.id == it.oak and it.book().placement.is_wet
    expect tab.is_checked("Flat") and tab.value("Note (optional)") == "Dry."
    it.expect_recorded(tab, "Take it out")
    expect (it.last_entry().event, it.last_entry().note) == (:taken_out(:flat), "Dry.")
  })
}

test "a book that was out and back in during a sleep isn't taken out by the first click" {
  is_slow = each(false, true)
  play(() => {
    it = set_up()
    tab = it.ann.open_tab("/")
    tab.click("Take a book out of Oak")
    tab.click("Still damp")
    sleep_through(tab, is_slow, () => {
      fetch(it.head, it.atlas, :flat)
      it.head.send(Server.book_work.put_back(it.oak, it.atlas, false))
    })

    it.expect_stopped(tab, "Take it out")
    it.expect_recorded(tab, "Take it out")
    expect it.last_entry().event == :taken_out(:damp)
  })
}

test "a sleep alone stops neither a mark nor a taking out" {
  is_slow = each(false, true)
  play(() => {
    it = set_up()
    tab = it.ann.open_tab("/")
    sleep_through(tab, is_slow, () => {})
    it.expect_recorded(tab, "Mark Atlas too wet")
    tab.click("Take a book out of Oak")
    tab.click("Flat")
    sleep_through(tab, is_slow, () => {})
    it.expect_recorded(tab, "Take it out")
  })
}

test "a double click on a button that has just changed records nothing" {
  play(() => {
    it = set_up()
    tab = it.ann.open_tab("/")
    mark(it.head, it.atlas, true)
    wait(5s)
    tab.double_click("Lift the mark from Atlas")
    expect it.book().placement.is_wet
    wait(1s)
    tab.click("Take a book out of Oak")
    tab.click("Flat")
    mark(it.head, it.atlas, false)
    wait(5s)
    tab.double_click("Take it out")
    expect it.book().press is not none
  })
}
