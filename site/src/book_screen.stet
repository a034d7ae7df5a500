// One book: how far along it is, what has disturbed it, and its history.
import ../../share/spans
import ../../src/books { ShownBook }
import ../../src/history { HistoryPage }
import ../../src/story { Story }
import ./book_actions { BookActions }
import ./book_parts { FindingBadge, Swatch, WetBadge }
import ./clock
import ./layout { Shell }
import ./openings_table { OpeningsTable }
import ./progress
import ./time_strip { TimeStrip }
import ./timeline { PagedTimeline }

view BookScreen(id: Text, before: Int? = none) at "/books/{id}" in Shell {
  live book = await Server.books.one(id)
  live told = await Server.story.of_book(id)
  live page = await Server.history.of_book(id, before)

  <title>{@book.details.title}</title>
  <main class="flow">
    <header>
      <hgroup>
        <h1 class="book-heading"><Swatch cloth={@book.details.cloth}/>{@book.details.title}</h1>
        <Whereabouts book={@book}/>
      </hgroup>
      <BookActions key={id} book={@book}/>
    </header>
    <Figures book={@book} told={@told}/>
    <section>
      <h2>"Under pressure"</h2>
      <TimeStrip told={@told} cloth={@book.details.cloth}/>
      if not @told.openings.is_empty() { <OpeningsTable told={@told}/> }
    </section>
    <section>
      <h2>"History"</h2>
      <PagedTimeline
        page={HistoryPage { entries: @page.entries, older: @page.older.map(number => "{number}") }}
        address="/books/{id}"
        is_first_page={before is none}
        book_id={id}
      />
    </section>
  </main>
}

view Whereabouts(book: ShownBook) {
  <p class="row whereabouts">
    <span>
      "{book.owner}'s book, "
      if book.press is some(press) {
        "in "
        <a href="/presses/{press.id}">{press.name}</a>
        if not book.stopwatch.is_running() { ", which is open" }
      } else {
        "out of the press"
      }
    </span>
    if book.placement.is_wet { <WetBadge/> }
    if book.finding is some(finding) { <FindingBadge finding={finding}/> }
  </p>
}

view Figures(book: ShownBook, told: Story) {
  live so_far = progress.of(book, clock.now)
  live by_others = told.openings.count(opening => not opening.is_by_owner)
  live longest = told.spans
      .filter(span => span.condition is :loose)
      .map(span => span.length(clock.now))
      .max()
    else 0s

  <dl class="stats">
    <div>
      <dt>"Pressed"</dt>
      <dd>{progress.length(@so_far.pressed)}</dd>
      <dd>"of {progress.time_asked(book.details.plan())} · {@so_far.time_left()}"</dd>
    </div>
    <div>
      <dt>"Openings"</dt>
      <dd>"{told.openings.size}"</dd>
      <dd>"{@by_others} by someone else"</dd>
    </div>
    <div>
      <dt>"Loose in an open press"</dt>
      <dd>{progress.length(spans.total(told.spans, :loose, clock.now))}</dd>
      <dd>"{progress.length(@longest)} at the longest"</dd>
    </div>
    <div>
      <dt>"Blotter changes"</dt>
      <dd>"{told.blotter_changes}"</dd>
    </div>
  </dl>
}
