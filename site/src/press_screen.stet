// One press, with its history.
import ../../share/direction { isolated }
import ../../src/account
import ../../src/history
import ../../src/notes
import ../../src/press_setup
import ../../src/presses { ShownPress }
import ./clock
import ./layout { Shell }
import ./note_dialog { NoteDialog }
import ./press_card { PressCard }
import ./press_forms { EditPressDialog }
import ./timeline { PagedTimeline }

view PressScreen(id: Text, before: Text? = none) at "/presses/{id}" in Shell {
  live me = await Server.account.me()
  live press = await Server.presses.one(id)
  live page = await Server.history.of_press(id, before)
  var is_noting = false

  <title>{@press.details.name}</title>
  <main class="flow">
    <header>
      <h1>{isolated(@press.details.name)}</h1>
      <div class="row">
        if @me.is_head { <SetupButtons press={@press}/> }
        <button on.click={@is_noting = true}>"Add a note"</button>
      </div>
    </header>
    <clock.InStep results={(@press, @page)} dates={[@press.contents.since]}>
      view screen(shown) {
        <div class="press-page">
          <div class="presses"><PressCard key={id} press={shown.0}/></div>
          <div>
            <PagedTimeline page={shown.1} before={before} address_of={it => press_address(id, it)}/>
          </div>
        </div>
      }
    </clock.InStep>
    if @is_noting {
      <NoteDialog
        heading="Add a note on {isolated(@press.details.name)}"
        detail="It goes in the history of the press, and of every book that's in it."
        on.add={await Server.notes.add_to_press(id, value)}
        on.close={@is_noting = false}
      />
    }
  </main>
}

fn press_address(id: Str, before: Text?) -> Href {
  if before is some(end) { "/presses/{id}?before={end}" } else { "/presses/{id}" }
}

view SetupButtons(press: ShownPress) {
  var is_editing = false

  <button class="ghost" on.click={@is_editing = true}>"Edit"</button>
  if press.is_retired {
    <button class="ghost" on.click={await Server.press_setup.set_retired(press.id, false)}>
      "Bring back into use"
    </button>
  } else if press.books.is_empty() {
    <button class="ghost" on.click={await Server.press_setup.set_retired(press.id, true)}>
      "Retire"
    </button>
  }
  if @is_editing {
    <EditPressDialog press={press} on.close={@is_editing = false}/>
  }
}
