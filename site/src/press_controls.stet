// The buttons under a press. Which ones it has depends on whether it's closed.
import icons { Icon }
import ../../src/presses { ShownPress }
import ./press_dialogs { Chore, ChoreDialog, OpeningDialog }

type Job = open | chore(Chore)

pub view PressControls(press: ShownPress) {
  var job: Job? = none
  live name = press.details.name

  <div class="press-controls">
    if press.contents.is_closed {
      <button class="main" aria-label="Open {@name}" on.click={@job = :open}>
        <Icon name={if press.wet_refusal is none { icons.rotate_ccw } else { icons.lock }}/>"Open…"
      </button>
      <button class="ghost small" aria-label="Tighten {@name}" on.click={@job = :chore(:tighten)}>
        "Tighten further"
      </button>
    } else if not press.books.is_empty() {
      <button class="main primary" aria-label="Close {@name}" on.click={@job = :chore(:close)}>
        <Icon name={icons.rotate_cw}/>"Close and tighten…"
      </button>
      <button
        class="ghost small"
        aria-label="Change blotters in {@name}"
        on.click={@job = :chore(:blotters)}
      >
        "Blotters"
      </button>
    }
  </div>
  match @job {
    some(:open) => <OpeningDialog press={press} on.close={@job = none}/>
    some(:chore(chore)) => <ChoreDialog press={press} chore={chore} on.close={@job = none}/>
    none => {}
  }
}
