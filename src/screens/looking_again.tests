// When someone else changes what a person is about to act on, their next click is stopped, and the
// one after it goes through. As in waking.tests, `move_clock` stands for a sleep.
import test_server { every_time }
import test_tabs { BrowserTab, css }
import server/scenarios { TestClient, move_clock, wait }
import ../account { joined, signed_in }
import ../book_work { carry_on, fetch, mark, put_in }
import ../books
import ../history
import ../main { play }
import ../notes
import ../press_setup { add_press }
import ../press_work { close_press, open_press, swap_blotters_in }
import ./helpers { Work }

with scenarios, test_tabs

data Bindery { head: TestClient, ann: TestClient, bo: TestClient, oak: Text, atlas: Text }

// Ann's Atlas is in Oak, which is open.
fn set_up() -> Bindery {
  (head, ann, bo, oak) = (signed_in("admin"), joined("Ann"), joined("Bo"), add_press("Oak", 12))
  Bindery { head, ann, bo, oak, atlas: put_in(ann, oak, "Atlas") }
}

fn Bindery.last_entry(self) -> history.ShownEntry { @bo.send(Server.history.latest())[0] }

fn Bindery.book(self) -> books.ShownBook { @bo.send(Server.books.one(@atlas)) }

fn messages_on(tab: BrowserTab) -> Text { tab.texts(css(".form-error, #notices > p")).join(" ") }

fn Bindery.expect_stopped(self, tab: BrowserTab, button: Str) {
  before = @last_entry().number
  tab.click(button)
  expect @last_entry().number == before and messages_on(tab).contains("has changed since")
}

fn Bindery.expect_recorded(self, tab: BrowserTab, button: Str) {
  before = @last_entry().number
  tab.click(button)
  expect messages_on(tab) == "" and @last_entry().number == before + 1
}

// The device sleeps for an hour.
fn wake_after(tab: BrowserTab, is_time_slow: Bool, work: fn()) {
  tab.hide()
  move_clock(30m)
  work()
  move_clock(30m)
  if is_time_slow { tab.set_network(:late_reply(3s), only: "server_time") }
  tab.show()
}

// The same, with time to catch up.
fn sleep_through(tab: BrowserTab, is_time_slow: Bool, work: fn()) {
  wake_after(tab, is_time_slow, work)
  wait(10s)
}

test "a mark that was set during a sleep isn't lifted by the first click" {
  set_time_limit(2m)
  (is_slow, is_on_panel) = (each(false, true), each(true, false))
  play(() => {
    it = set_up()
    close_press(it.ann, it.oak)
    tab = it.ann.open_tab(if is_on_panel { "/" } else { "/books/{it.atlas}" })
    sleep_through(tab, is_slow, () => mark(it.head, it.atlas, true))
    it.expect_stopped(tab, "Lift the mark from Atlas")
    expect it.book().placement.is_wet
    expect open_press(it.bo, it.oak) fails refusal and refusal.kind is :forbidden
    it.expect_recorded(tab, "Lift the mark from Atlas")
    expect it.last_entry().event is :mark_lifted
  })
}

test "a book that was marked during a sleep isn't taken out by the first click" {
  set_time_limit(2m)
  (is_slow, is_on_panel) = (each(false, true), each(true, false))
  play(() => {
    it = set_up()
    tab = it.head.open_tab(if is_on_panel { "/" } else { "/presses/{it.oak}" })
    tab.click("Take a book out of Oak")
    tab.click("Flat")
    tab.type("Note (optional)", "Dry.")
    sleep_through(tab, is_slow, () => mark(it.ann, it.atlas, true))
    it.expect_stopped(tab, "Take it out")
    expect it.book().press?.id == it.oak and it.book().placement.is_wet
    expect tab.is_checked("Flat") and tab.value("Note (optional)") == "Dry."
    it.expect_recorded(tab, "Take it out")
    expect (it.last_entry().event, it.last_entry().note) == (:taken_out(:flat), "Dry.")
  })
}

test "a book that was out and back in during a sleep isn't taken out by the first click" {
  is_slow = each(false, true)
  play(() => {
    it = set_up()
    tab = it.ann.open_tab("/")
    tab.click("Take a book out of Oak")
    tab.click("Still damp")
    sleep_through(tab, is_slow, () => {
      fetch(it.head, it.atlas, :flat)
      carry_on(it.head, it.oak, it.atlas)
    })

    it.expect_stopped(tab, "Take it out")
    it.expect_recorded(tab, "Take it out")
    expect it.last_entry().event == :taken_out(:damp)
  })
}

test "a sleep alone stops neither a mark nor a taking out" {
  is_slow = each(false, true)
  play(() => {
    it = set_up()
    tab = it.ann.open_tab("/")
    sleep_through(tab, is_slow, () => {})
    it.expect_recorded(tab, "Mark Atlas too wet")
    tab.click("Take a book out of Oak")
    tab.click("Flat")
    sleep_through(tab, is_slow, () => {})
    it.expect_recorded(tab, "Take it out")
  })
}

test "a change at a press during a sleep stops its dialog just once" {
  set_time_limit(2m)
  (work, is_slow) = (each(Work.tighten, Work.open, Work.swap, Work.close), each(false, true))
  play(() => {
    (it, is_closing) = (set_up(), work is :close)
    if not is_closing { close_press(it.ann, it.oak) }
    tab = it.bo.open_tab("/")
    tab.click("{work.opener} Oak")
    if work is :open { tab.click("Check on the work") }
    sleep_through(tab, is_slow, () => {
      if is_closing {
        _ = put_in(it.ann, it.oak, "Birds")
      } else {
        swap_blotters_in(it.ann, it.oak)
      }
    })

    it.expect_stopped(tab, work.accept)
    it.expect_recorded(tab, work.accept)
  })
}

test "after a sleep with no news, a tightening is stopped only by a later swap, and just once" {
  (is_swapped, is_slow) = (each(true, false), each(false, true))
  play(() => {
    it = set_up()
    close_press(it.ann, it.oak)
    tab = it.bo.open_tab("/")
    tab.click("Tighten Oak")
    sleep_through(tab, is_slow, () => {})
    if is_swapped {
      swap_blotters_in(it.ann, it.oak)
      wait(5s)
      it.expect_stopped(tab, "Record the tightening")
    }

    it.expect_recorded(tab, "Record the tightening")
    expect it.last_entry().event is :tightened
  })
}

// What Ann does, on the panel or on the screen of the book or the press.
type Job = marking | dialog(Work)

// Putting a book in is left out, since nothing stops it to be looked at again.
const jobs: List<Job> =
  [Job.marking] + Work.all.filter(work => work is not :put_in).map(work => Job.dialog(work))

fn Job.needs_closed(self) -> Bool { self is not :dialog(work) or work.needs_closed }

fn Bindery.open_for(self, job: Job, is_on_panel: Bool) -> BrowserTab {
  @prepare_for(job)
  own_screen = if job is :marking { "/books/{@atlas}" } else { "/presses/{@oak}" }
  @ann.open_tab(if is_on_panel { "/" } else { own_screen })
}

fn Bindery.prepare_for(self, job: Job) {
  if @book().press is none { carry_on(@head, @oak, @atlas) }
  is_closed = @book().stopwatch.is_running()
  if job.needs_closed() and not is_closed { close_press(@head, @oak) }
  if is_closed and not job.needs_closed() { open_press(@head, @oak) }
}

fn begin(tab: BrowserTab, job: Job) {
  :dialog(work) = job else return
  tab.click("{work.opener} Oak")
  tab.type(work.field, "Typed.")
  if work is :take_out { tab.click("Still damp") }
  if work is :open { tab.click("Check on the work") }
}

fn button_for(tab: BrowserTab, job: Job) -> Str {
  if job is :dialog(work) { return work.accept }
  if tab.is_visible("Mark Atlas too wet") {
    "Mark Atlas too wet"
  } else {
    "Lift the mark from Atlas"
  }
}

// Ann's click is stopped just once if there's news, and otherwise not at all.
fn Bindery.finish(self, tab: BrowserTab, job: Job, has_news: Bool) {
  if has_news { @expect_stopped(tab, button_for(tab, job)) }
  @expect_recorded(tab, button_for(tab, job))
  expect job is :marking or @last_entry().note == "Typed."
  @prepare_for(job)
  wait(2s)
}

type Change =
  | nothing
  | harmless      // The head adds a note.
  | mark          // The head sets the mark, or lifts it.
  | undone        // The head does both.
  | other_device  // Ann does one herself, but not on this page.
  | moved         // The head takes Atlas out, and puts it back.

fn Change.is_news(self) -> Bool { self is not :nothing | :harmless }

fn Bindery.make(self, change: Change, job: Job) {
  is_wet = @book().placement.is_wet
  match change {
    :nothing => {}
    :harmless => @head.send(Server.notes.add_to_book(@atlas, "It looks well."))
    :mark => mark(@head, @atlas, not is_wet)
    :undone => for it in [not is_wet, is_wet] { mark(@head, @atlas, it) }
    :other_device => mark(@ann, @atlas, not is_wet)
    :moved => {
      if job.needs_closed() { open_press(@head, @oak) }
      fetch(@head, @atlas)
      @prepare_for(job)
    }
  }
}

// When the change is made.
type Timing =
  | awake
  | before_sleep
  | asleep
  | asleep_with_slow_time
  | asleep_with_slow_results
  | after_waking
  | asleep_before_beginning  // Ann begins the job while the page is catching up.

fn Bindery.begin_around(self, tab: BrowserTab, job: Job, change: Change, timing: Timing) {
  if timing is not :asleep_before_beginning { begin(tab, job) }
  match timing {
    :awake | :before_sleep | :after_waking => {
      if timing is :after_waking {
        sleep_through(tab, true, () => {})
      }

      @make(change, job)
      wait(2s)
      if timing is :before_sleep {
        sleep_through(tab, true, () => {})
      }
    }
    :asleep => sleep_through(tab, false, () => @make(change, job))
    :asleep_with_slow_time => sleep_through(tab, true, () => @make(change, job))
    :asleep_with_slow_results => sleep_through(tab, false, () => {
      @make(change, job)
      query = if tab.address() == "/" { "presses/list" } else { "/one" }
      tab.set_network(:late_reply(3s), only: query)
    })
    :asleep_before_beginning => {
      wake_after(tab, true, () => @make(change, job))
      begin(tab, job)
      expect tab.is_visible("Catching up…")
      wait(10s)
    }
  }
}

test "news stops each job just once, and nothing else stops it, whenever the device sleeps" {
  set_time_limit(5m)
  (job, is_on_panel) = (each(jobs), each(true, false))
  play(() => {
    it = set_up()
    tab = it.open_for(job, is_on_panel)
    for timing in Timing.all {
      for change in Change.all {
        // A page that's awake takes a book's buttons away while it's out.
        is_awake = timing is :awake | :before_sleep | :after_waking
        if change is :moved and is_awake and job is :marking | :dialog(:take_out) { continue }
        Log.line("{change.name}, {timing.name}")
        it.begin_around(tab, job, change, timing)
        it.finish(tab, job, change.is_news())
      }
    }
  })
}

// A save has the page ask the time again, so a click would cut short a delay of just one answer.
fn withhold_time(tab: BrowserTab) {
  tab.set_network(:lost_reply(every_time), only: "server_time")
}

fn let_catch_up(tab: BrowserTab) {
  expect tab.is_visible("Catching up…")
  tab.set_network(:ok)
  wait(15s)
  expect not tab.is_visible("Catching up…")
}

test "while the page is catching up, no job is recorded over news that it hasn't shown" {
  set_time_limit(5m)
  job = each(jobs)
  play(() => {
    it = set_up()
    tab = it.open_for(job, true)
    for change in Change.all {
      Log.line("{change.name}")
      begin(tab, job)
      withhold_time(tab)
      wake_after(tab, false, () => it.make(change, job))
      if change.is_news() {
        for _ in 0..2 { it.expect_stopped(tab, button_for(tab, job)) }
        let_catch_up(tab)
        it.finish(tab, job, true)
      } else {
        it.finish(tab, job, false)
        let_catch_up(tab)
      }
    }
  })
}

test "news that the server has to break stops each job just once" {
  set_time_limit(5m)
  job = each(jobs)
  play(() => {
    it = set_up()
    tab = it.open_for(job, true)
    for has_slept in [false, true] {
      begin(tab, job)
      if has_slept {
        sleep_through(tab, true, () => {})
      }

      tab.set_network(:late_request(1s))
      tab.click(button_for(tab, job))
      it.make(:mark, job)
      wait(5s)
      expect it.last_entry().author == "Workshop head"
      expect messages_on(tab).contains("has changed since")
      it.finish(tab, job, false)
    }
  })
}

// Why Ann's own work is drawn only after she has begun her next job.
type Delay =
  | slow_reply
  | catching_up
  | unnoticed_sleep  // The page finds that it has slept only when the reply comes.

test "a mark that Ann makes on this page doesn't stop her, however late it's drawn" {
  set_time_limit(5m)
  job = each(jobs)
  play(() => {
    it = set_up()
    tab = it.open_for(job, true)
    for delay in Delay.all {
      Log.line("{delay.name}")
      if delay is :slow_reply { tab.set_network(:late_reply(1s)) } else { withhold_time(tab) }
      if delay is :catching_up {
        wake_after(tab, false, () => {})
      }

      if delay is :unnoticed_sleep { move_clock(1h) }
      tab.click(button_for(tab, :marking))
      begin(tab, job)
      wait(2s)
      if delay is not :slow_reply { let_catch_up(tab) }
      expect it.last_entry().event is :marked_wet | :mark_lifted
      it.finish(tab, job, false)
    }
  })
}

test "work on one book doesn't hide news of another, then or later" {
  has_slept = each(false, true)
  play(() => {
    it = set_up()
    _ = put_in(it.ann, it.oak, "Birds")
    tab = it.open_for(:marking, true)
    if has_slept {
      withhold_time(tab)
      wake_after(tab, false, () => it.make(:mark, :marking))
    } else {
      it.make(:mark, :marking)
    }

    it.expect_recorded(tab, "Mark Birds too wet")
    if has_slept { let_catch_up(tab) }
    wait(11m)
    it.expect_recorded(tab, "Lift the mark from Birds")
    it.finish(tab, :marking, true)
  })
}

test "a click that never reaches the server doesn't count as a look" {
  play(() => {
    it = set_up()
    tab = it.open_for(:dialog(:open), true)
    tab.click("Open Oak")
    tab.type("Note (optional)", "Typed.")
    sleep_through(tab, true, () => it.make(:mark, :dialog(:open)))

    // She hasn't said why she's opening it.
    tab.click("Record the opening")
    tab.click("Check on the work")
    tab.set_network(:offline)
    tab.click("Record the opening")
    wait(1m)
    tab.set_network(:ok)
    wait(10s)
    it.finish(tab, :dialog(:open), true)
  })
}

test "news that has stopped someone doesn't stop them again after another sleep" {
  job = each(Job.marking, Job.dialog(:tighten))
  play(() => {
    it = set_up()
    tab = it.open_for(job, true)
    begin(tab, job)
    sleep_through(tab, true, () => it.make(:mark, job))
    it.expect_stopped(tab, button_for(tab, job))
    sleep_through(tab, true, () => {})
    it.finish(tab, job, false)
  })
}

test "a book that Ann puts in while the page is catching up doesn't stop her closing" {
  is_new = each(true, false)
  play(() => {
    it = set_up()
    fetch(it.ann, put_in(it.ann, it.oak, "Birds"))
    tab = it.open_for(:dialog(:close), true)
    tab.click("Put a book in Oak")
    if is_new {
      tab.type("Title", "Diary")
    } else {
      tab.click("Press one again")
      tab.type(css("[role=combobox]"), "b")
      tab.click("Birds (Ann)")
      tab.click(css("input[value=carry_on]"))
    }

    withhold_time(tab)
    wake_after(tab, false, () => {})
    it.expect_recorded(tab, "Put it in")
    begin(tab, :dialog(:close))
    let_catch_up(tab)
    it.finish(tab, :dialog(:close), false)
  })
}

test "someone whose job is done for them during a sleep is told so at their first click" {
  play(() => {
    it = set_up()
    tab = it.open_for(:dialog(:close), true)
    begin(tab, :dialog(:close))
    sleep_through(tab, true, () => close_press(it.bo, it.oak))
    tab.click("Record the closing")
    expect messages_on(tab) == "Bo has already closed Oak."
  })
}

test "a double click after news records nothing" {
  job = each(jobs)
  play(() => {
    it = set_up()
    tab = it.open_for(job, true)
    begin(tab, job)
    it.make(:mark, job)
    wait(5s)
    tab.double_click(button_for(tab, job))
    expect it.last_entry().author == "Workshop head"
  })
}

test "a mark that's still unanswered when the device goes to sleep doesn't stop its maker" {
  is_answered_asleep = each(true, false)
  play(() => {
    it = set_up()
    tab = it.open_for(:marking, true)
    tab.set_network(:late_reply(1s))
    tab.click("Mark Atlas too wet")
    sleep_through(tab, true, () => if is_answered_asleep { wait(5s) })
    it.expect_recorded(tab, "Lift the mark from Atlas")
  })
}
