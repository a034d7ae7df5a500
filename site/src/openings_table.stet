// Each time that a press was opened on a book, and how far along the book was.
import fields
import locale
import extra/data_table
import ../../src/story { Story }
import ./book_parts { WetBadge }
import ./clock
import ./progress

data OpeningRow {
  number: Int,
  at: Moment,
  author: Text,
  reason: Text,
  was_wet: Bool,
  pressed: Duration,
  loose: Duration,
  is_ongoing: Bool,
}

OpeningRow is fields.Fields

fn rows_of(story: Story, now: Moment) -> List<OpeningRow> {
  story.openings.map(opening => {
    span = opening.own_span(story.spans)
    OpeningRow {
      number: opening.number,
      at: opening.at,
      author: opening.author,
      reason: opening.reason.label,
      was_wet: opening.was_wet,
      pressed: opening.pressed_before,
      loose: span.length(now),
      is_ongoing: span.to is none,
    }
  })
}

pub view OpeningsTable(story: Story) {
  live columns = [
    data_table.column("at", "Opened"),
    data_table.column("author", "By"),
    data_table.column("reason", "Why"),
    data_table.column("pressed", "Pressed until then", numeric: true),
    data_table.column("loose", "Loose for", numeric: true),
  ]
  live table =
    data_table.table(rows_of(story, clock.now), row => "{row.number}", @columns, is_paged: false)

  <data_table.Table table={@table} label="Openings">
    view cell(row, field) {
      match field {
        "at" => <span class="row">
          {locale.date_time(row.at)} if row.was_wet { <WetBadge/> }
        </span>
        "pressed" => "{progress.length(row.pressed)}"
        "loose" => <span class.warning={row.loose >= progress.long_opening}>
          {progress.length(row.loose)}
          if row.is_ongoing { " so far" }
        </span>
        else => "{@table.cell_text(row, field)}"
      }
    }
  </data_table.Table>
}
