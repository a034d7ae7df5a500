// A book's pressings, of which one is chosen.
import fields
import extra/data_table
import ../../src/books { ShownPressing }
import ./book_parts { FindingBadge }
import ./clock
import ./progress

data PressingRow { number: Int, name: Text, stage: Text, had: Duration, report: Text }

PressingRow is fields.Fields

fn row_of(pressing: ShownPressing, now: Moment) -> PressingRow {
  PressingRow {
    number: pressing.number,
    name: "Pressing {pressing.number}",
    stage: pressing.plan.stage.label,
    had: pressing.stopwatch.reading(now),
    report: pressing.finding?.label else "No report",
  }
}

pub view PressingsTable(pressings: List<ShownPressing>, chosen: Int, on.choose: Int) {
  live columns = [
    data_table.column("name", "Pressing", sortable: false),
    data_table.column("stage", "Stage", sortable: false),
    data_table.column("had", "Pressed", sortable: false, numeric: true),
    data_table.column("report", "Report", sortable: false),
  ]
  live rows = pressings.map(pressing => row_of(pressing, clock.now))
  live table = data_table.table(@rows, row => "{row.number}", @columns, is_paged: false)

  <data_table.Table table={@table} label="Pressings">
    view cell(row, field) {
      pressing = pressings.get(row.number - 1) else return
      match field {
        "name" => <button
          class="link row-link"
          aria-current={if row.number == chosen { "true" }}
          on.click={on.choose(row.number)}
        >
          {row.name}
        </button>
        "had" => "{progress.length(row.had)} of {progress.time_asked(pressing.plan)}"
        "report" => if pressing.finding is some(finding) {
          <FindingBadge finding={finding}/>
        } else {
          <span class="muted">{row.report}</span>
        }
        else => "{@table.cell_text(row, field)}"
      }
    }
  </data_table.Table>
}
