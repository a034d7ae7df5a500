// The buttons under a press. Which ones it has depends on whether it's closed.
import icons { Icon }
import ../../src/presses { ShownPress }
import ./press_dialogs { Chore, ChoreDialog, OpeningDialog }
import ./put_in_dialog { PutInDialog }
import ./take_out_dialog { TakeOutDialog }

type Job = open | swap | chore(Chore) | put_in | take_out

pub view PressControls(press: ShownPress) {
  var job: Job? = none

  <div class="press-controls">
    if press.contents.is_closed {
      <ClosedButtons press={press} on.choose={@job = value}/>
    } else {
      <OpenButtons press={press} on.choose={@job = value}/>
    }
  </div>
  match @job {
    some(:open) => <OpeningDialog press={press} is_swap={false} on.close={@job = none}/>
    some(:swap) => <OpeningDialog press={press} is_swap={true} on.close={@job = none}/>
    some(:chore(chore)) => <ChoreDialog press={press} chore={chore} on.close={@job = none}/>
    some(:put_in) => <PutInDialog press={press} on.close={@job = none}/>
    some(:take_out) => <TakeOutDialog press={press} on.close={@job = none}/>
    none => {}
  }
}

// Someone who may not open the press can still press Open or Swap, to find out why.
view ClosedButtons(press: ShownPress, on.choose: Job) {
  live name = press.details.name

  <button class="main" aria-label="Open {@name}" on.click={on.choose(:open)}>
    <Icon name={if press.wet_refusal is none { icons.rotate_ccw } else { icons.lock }}/>"Open…"
  </button>
  <button class="ghost small" aria-label="Swap blotters in {@name}" on.click={on.choose(:swap)}>
    "Swap blotters"
  </button>
  <button class="ghost small" aria-label="Tighten {@name}" on.click={on.choose(:chore(:tighten))}>
    "Tighten further"
  </button>
}

view OpenButtons(press: ShownPress, on.choose: Job) {
  live name = press.details.name

  if press.books.is_empty() {
    <button class="main" aria-label="Put a book in {@name}" on.click={on.choose(:put_in)}>
      <Icon name={icons.plus}/>"Put a book in…"
    </button>
    <button class="ghost small" aria-label="Close {@name}" on.click={on.choose(:chore(:close))}>
      "Close"
    </button>
  } else {
    <button class="main primary" aria-label="Close {@name}" on.click={on.choose(:chore(:close))}>
      <Icon name={icons.rotate_cw}/>"Close and tighten…"
    </button>
    if press.books.size < press.details.capacity {
      <button class="ghost small" aria-label="Put a book in {@name}" on.click={on.choose(:put_in)}>
        "Put in"
      </button>
    }
  }
  if press.books.any(book => book.may_change) {
    <button
      class="ghost small"
      aria-label="Take a book out of {@name}"
      on.click={on.choose(:take_out)}
    >
      "Take out"
    </button>
  }
  <button
    class="ghost small"
    aria-label="Change blotters in {@name}"
    on.click={on.choose(:chore(:blotters))}
  >
    "Blotters"
  </button>
}
