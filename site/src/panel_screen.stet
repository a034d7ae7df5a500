// The first screen, which shows every press at a glance.
import icons { Icon }
import locale
import widgets/dialog
import ../../share/direction { isolated }
import ../../src/account
import ../../src/history { ShownEntry }
import ../../src/presses { ShownPress }
import ../../src/sample
import ./clock
import ./layout { Shell }
import ./panel_sections { Latest, YourBooks }
import ./press_card { PressCard }
import ./press_forms { NewPressDialog }
import ./progress

view PanelScreen() at "/" in Shell {
  live me = await Server.account.me()
  live all_presses = await Server.presses.list()
  live latest = await Server.history.latest()

  <title>"Presses"</title>
  <clock.InStep results={(@all_presses, @latest)} dates={@all_presses.map(it => it.contents.since)}>
    view screen(shown) {
      <Panel all_presses={shown.0} latest={shown.1} is_head={@me.is_head}/>
    }
  </clock.InStep>
}

view Panel(all_presses: List<ShownPress>, latest: List<ShownEntry>, is_head: Bool) {
  live in_use = all_presses.filter(press => not press.is_retired)
  var is_adding = false

  <main class="flow">
    <header>
      <hgroup>
        <h1>"Presses"</h1>
        if not @in_use.is_empty() { <Tally presses={@in_use}/> }
      </hgroup>
      if is_head {
        <button on.click={@is_adding = true}><Icon name={icons.plus}/>"New press"</button>
      }
    </header>
    for press in @in_use { <LeftOpenWarning press={press}/> }
    for press in @in_use if not clock.is_catching_up { <ClockBehindWarning press={press}/> }
    if all_presses.is_empty() { <NoPresses is_head={is_head}/> }
    <div class="presses">
      for press in @in_use { <PressCard press={press}/> }
    </div>
    <RetiredPresses presses={all_presses.filter(press => press.is_retired)}/>
    if not @in_use.is_empty() {
      <div class="columns">
        <YourBooks inside={@in_use.flat_map(press => press.books)}/>
        <Latest entries={latest}/>
      </div>
    }
    if @is_adding { <NewPressDialog on.close={@is_adding = false}/> }
  </main>
}

view Tally(presses: List<ShownPress>) {
  live inside = presses.flat_map(press => press.books)
  live ready_count = @inside.count(book => progress.of(book, clock.now).is_ready())
  live wet_count = @inside.count(book => book.placement.is_wet)

  <p class="tally">
    "{@inside.size.with_noun("book", "books")} inside · {@ready_count} ready · {@wet_count} too wet to disturb"
  </p>
}

view LeftOpenWarning(press: ShownPress) {
  live elapsed = clock.now - (press.loose_since else clock.now)

  if @elapsed >= progress.long_opening {
    <p class="alert warning">
      <Icon name={icons.triangle_alert}/>
      "{isolated(press.details.name)} has stood open for {progress.length(@elapsed)} with books in it. They gain no time until someone closes it."
    </p>
  }
}

// The page's time is a few seconds old, so a press that has just been closed needs some slack. If
// it's any further behind a closing, `InStep` has asked the server before this is drawn.
view ClockBehindWarning(press: ShownPress) {
  if press.books.first()?.stopwatch.running_since is some(start)
      and start > clock.now + clock.slack {
    <p class="alert warning">
      <Icon name={icons.triangle_alert}/>
      "Nothing in {isolated(press.details.name)} gains time until {locale.date_time(start)}, since the server's clock has gone back. If it's right now, take the books out and put them in again."
    </p>
  }
}

view RetiredPresses(presses: List<ShownPress>) {
  if not presses.is_empty() {
    <p class="row muted">
      "Retired:"
      for press in presses {
        <a class="press-link" href="/presses/{press.id}">{isolated(press.details.name)}</a>
      }
    </p>
  }
}

view NoPresses(is_head: Bool) {
  fn load_sample() {
    detail = "It adds four presses, with made-up people and books. Nothing in the history can be erased, so leave it out of a real workshop's register."
    if await dialog.confirm("Load the sample?", detail: detail, accept: "Load it") {
      await Server.sample.load()
    }
  }

  <div class="empty">
    <Icon name={icons.layers}/>
    if is_head {
      <p>"There are no presses yet. Add your first, or look around with a sample bindery."</p>
      <button class="primary" on.click={await load_sample()}>"Load the sample"</button>
    } else {
      <p>"There are no presses yet. The workshop head adds them."</p>
    }
  </div>
}
