// Everything that has been recorded in the workshop.
import ../../src/history
import ./layout { Shell }
import ./timeline { PagedTimeline }

view HistoryScreen(before: Text? = none) at "/history" in Shell {
  live page = await Server.history.of_workshop(before)

  <title>"History"</title>
  <main class="flow">
    <header>
      <hgroup>
        <h1>"History"</h1>
        <p>"Anyone can correct an entry by adding a note. Nobody can erase one."</p>
      </hgroup>
    </header>
    <PagedTimeline page={@page} before={before} address_of={history_address}/>
  </main>
}

fn history_address(before: Text?) -> Href {
  if before is some(end) { "/history?before={end}" } else { "/history" }
}
