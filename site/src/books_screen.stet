// Every book that has been pressed, to search and to filter.
import fields
import extra/data_table { DataTable, Query }
import ../../share/direction { isolated }
import ../../src/books { ShownBook }
import ./book_parts { FindingBadge, Swatch, WetBadge }
import ./clock
import ./layout { Shell }
import ./progress

data BookRow {
  id: Text,
  title: Text,
  owner: Text,
  place: Text,
  stage: Text,
  state: Text,
  pressed: Duration,
  needed: Duration,
}

BookRow is fields.Fields

fn row_of(book: ShownBook, now: Moment) -> BookRow {
  so_far = progress.of(book, now)
  BookRow {
    id: book.id,
    title: book.details.title,
    owner: book.owner,
    place: book.press?.name else "Out of the press",
    stage: book.details.stage.label,
    state: state_of(book, so_far.is_ready()),
    pressed: so_far.pressed,
    needed: so_far.needed,
  }
}

fn state_of(book: ShownBook, is_ready: Bool) -> Str {
  if book.finding is some(finding) { return finding.label }
  if book.placement.is_wet { return "Too wet" }
  if is_ready { return "Ready" }
  if book.stopwatch.is_running() { "Pressing" } else { "Loose" }
}

view BooksScreen(
  edit search: Text = "",
  edit filter: Text = "",
  edit sort: Text = "",
  edit page: Int = 1,
  edit page_size: Int = 25,
) at "/books" in Shell {
  live all_books = await Server.books.list()
  live dates = @all_books.filter_map(book => book.stopwatch.running_since)
  live query = Query {
    search: @search,
    filter: @filter,
    sort: @sort,
    page: @page,
    page_size: @page_size,
  }

  <title>"Books"</title>
  <clock.InStep results={@all_books} dates={@dates}>
    view screen(shown) {
      <BookList
        all_books={shown}
        query={@query}
        on.query={(@search, @filter, @sort, @page, @page_size) = value.parts()}
      />
    }
  </clock.InStep>
}

view BookList(all_books: List<ShownBook>, query: Query, on.query: Query) {
  live by_id = Map.of(all_books, book => (book.id, book))
  live columns = [
    data_table.column("title", "Book", cell_class: "wrap"),
    data_table.column("owner", "Owner", filter: true, cell_class: "wrap"),
    data_table.column("place", "Where", filter: true, cell_class: "wrap"),
    data_table.column("stage", "Stage", filter: true),
    data_table.column("state", "State", filter: true),
    data_table.column("pressed", "Pressed", numeric: true),
    data_table.column("needed", "Needs", numeric: true),
  ]

  live table = data_table.table(
    all_books.map(book => row_of(book, clock.now)),
    row => row.id,
    @columns,
    query,
    on.query: on.query(value),
  )

  <main class="flow">
    <header>
      <hgroup>
        <h1>"Books"</h1><p>"Choose one to see everything that has happened to it."</p>
      </hgroup>
    </header>
    <DataTable
      table={@table}
      label="Books"
      empty="A book is listed here once it has been put in a press."
    >
      view cell(row, field) {
        book = @by_id.get(row.id) else return
        match field {
          "title" => <a class="row-link book-link" href="/books/{row.id}">
            <Swatch cloth={book.details.cloth}/>
            <span class="book-title">{isolated(row.title)}</span>
          </a>
          "state" => <StateBadge book={book} state={row.state}/>
          "pressed" => "{progress.length(row.pressed)}"
          "needed" => "{progress.time_asked(book.details.plan())}"
          else => "{isolated(@table.cell_text(row, field))}"
        }
      }
    </DataTable>
  </main>
}

view StateBadge(book: ShownBook, state: Str) {
  if book.finding is some(finding) {
    <FindingBadge finding={finding}/>
  } else if book.placement.is_wet {
    <WetBadge/>
  } else {
    <span class="badge" class.success={progress.of(book, clock.now).is_ready()}>{state}</span>
  }
}
