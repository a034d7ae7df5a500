// The first screen, which shows every press.
import ../../src/presses
import ./layout { Layout }

view PanelScreen() at "/" in Layout {
  live all_presses = await Server.presses.list()

  <header>
    <h1>"Presses"</h1>
    <button on.click={Server.sign_out("/")}>"Sign out"</button>
  </header>
  if @all_presses.is_empty() { <p class="empty">"There are no presses yet."</p> }
  for press in @all_presses { <h2>{press.details.name}</h2> }
}
