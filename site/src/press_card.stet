// One press, with its state and what can be done at it.
import ../../share/direction { isolated }
import ../../src/presses { ShownPress }
import ./clock
import ./press_controls { PressControls }
import ./press_drawing { PressDrawing }
import ./progress

pub view PressCard(press: ShownPress) {
  <article class="card press-card" class.loose={is_loose(press)} aria-label={press.details.name}>
    <header>
      <h2><a class="press-link" href="/presses/{press.id}">{isolated(press.details.name)}</a></h2>
      <PressState press={press}/>
    </header>
    <PressDrawing press={press}/>
    if not press.is_retired { <PressControls press={press}/> }
  </article>
}

// An open press is a worry only while there are books in it.
fn is_loose(press: ShownPress) -> Bool {
  not press.contents.is_closed and not press.books.is_empty()
}

view PressState(press: ShownPress) {
  live elapsed = progress.length(max(clock.now - press.contents.since, 1s))

  <p class="press-state">
    if press.is_retired {
      <span class="status">"Retired"</span>
    } else if not press.contents.is_closed and press.books.is_empty() {
      <span class="status">"Open and empty"</span>
    } else if press.turned_by is some(name) {
      if press.contents.is_closed {
        <span class="status success">"Closed"</span>
      } else {
        <span class="status warning">"Open"</span>
      }
      " for {@elapsed}, by {name}"
    } else {
      <span class="status warning">"Not yet closed"</span>
    }
  </p>
}
