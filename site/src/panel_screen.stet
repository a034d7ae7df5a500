// The first screen, which shows every press.
import ../../src/presses
import ./layout { Shell }

view PanelScreen() at "/" in Shell {
  live all_presses = await Server.presses.list()

  <main class="flow">
    <header><h1>"Presses"</h1></header>
    if @all_presses.is_empty() { <p class="empty">"There are no presses yet."</p> }
    for press in @all_presses { <h2>{press.details.name}</h2> }
  </main>
}
