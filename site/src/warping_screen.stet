// Whether a press or a long opening is to blame for the boards that have warped.
import fields
import extra/data_table
import ../../share/direction { isolated }
import ../../src/warping { PressTally, WarpedPressing }
import ./book_parts { Swatch }
import ./layout { Shell }
import ./progress

view WarpingScreen() at "/warping" in Shell {
  live summary = await Server.warping.summary()

  <title>"Warping"</title>
  <main class="flow">
    <header>
      <hgroup>
        <h1>"Warping"</h1>
        <p>"A pressing counts once for each press that was closed on it."</p>
      </hgroup>
    </header>
    <section class="tallies">
      <h2>"By press"</h2>
      <TallyTable tallies={@summary.presses}/>
    </section>
    <section class="warped">
      <h2>"Warped pressings"</h2>
      <WarpedTable pressings={@summary.pressings}/>
    </section>
  </main>
}

view TallyTable(tallies: List<PressTally>) {
  live columns = [
    data_table.column("name", "Press", cell_class: "wrap"),
    data_table.column("warped", "Warped of reported", numeric: true),
  ]
  live table = data_table.table(tallies, tally => tally.id, @columns, is_paged: false)

  <data_table.Table table={@table} label="Presses" empty="There are no presses yet." cards={false}>
    view cell(tally, field) {
      match field {
        "name" => <span class="row">
          <a class="row-link press-link" href="/presses/{tally.id}">{isolated(tally.name)}</a>
          if tally.is_retired { <span class="badge">"Retired"</span> }
        </span>
        else => <span class.danger={tally.warped > 0}>"{tally.warped} of {tally.reported}"</span>
      }
    }
  </data_table.Table>
}

data WarpedRow {
  report_number: Int,
  title: Text,
  number: Int,
  stage: Text,
  presses: Text,
  pressed: Duration,
  longest: Duration,
}

WarpedRow is fields.Fields

fn row_of(warped: WarpedPressing) -> WarpedRow {
  names = warped.presses.map(press => isolated(press.name))
  WarpedRow {
    report_number: warped.report_number,
    title: warped.book.name,
    number: warped.pressing.number,
    stage: warped.pressing.plan.stage.label,
    presses: if names.is_empty() { "None" } else { names.join(" · ") },
    pressed: warped.pressing.stopwatch.banked,
    longest: warped.longest_opening?.length else 0s,
  }
}

view WarpedTable(pressings: List<WarpedPressing>) {
  live by_report = Map.of(pressings, warped => (warped.report_number, warped))
  live columns = [
    data_table.column("title", "Book", cell_class: "wrap"),
    data_table.column("number", "Pressing"),
    data_table.column("stage", "Stage"),
    data_table.column("presses", "Presses", cell_class: "wrap"),
    data_table.column("pressed", "Pressed", numeric: true),
    data_table.column("longest", "Longest opening", numeric: true, cell_class: "wrap"),
  ]
  live table = data_table.table(pressings.map(row_of), row => "{row.report_number}", @columns)

  <data_table.Table
    table={@table}
    label="Warped pressings"
    empty="No pressing stands reported as warped."
  >
    view cell(row, field) {
      warped = @by_report.get(row.report_number) else return
      match field {
        "title" => <a
          class="row-link book-link"
          href="/books/{warped.book.id}?pressing={row.number}"
        >
          <Swatch cloth={warped.cloth}/>
          <span class="book-title">{isolated(row.title)}</span>
        </a>
        "pressed" => "{progress.length(row.pressed)} of {progress.time_asked(warped.pressing.plan)}"
        "longest" => if warped.longest_opening is some(longest) {
          <span class.warning={longest.length >= progress.long_opening}>
            "{progress.length(longest.length)} by {longest.author}"
          </span>
        } else {
          "None"
        }
        else => "{@table.cell_text(row, field)}"
      }
    }
  </data_table.Table>
  <data_table.Footer table={@table}/>
}
