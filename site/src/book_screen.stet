// One book: its pressings, what disturbed the one that's chosen, and its history.
import ../../share/book_details { Cloth }
import ../../share/direction { isolated }
import ../../share/spans
import ../../src/books { ShownBook, ShownPressing }
import ../../src/history
import ../../src/story { Story }
import ./book_actions { BookActions }
import ./book_parts { FindingBadge, Swatch, WetBadge }
import ./clock
import ./layout { Shell }
import ./openings_table { OpeningsTable }
import ./pressings_table { PressingsTable }
import ./progress
import ./time_strip { TimeStrip }
import ./timeline { PagedTimeline }

view BookScreen(
  id: Text,
  edit pressing: Int? = none,
  before: Int? = none,
) at "/books/{id}" in Shell {
  live book = await Server.books.one(id)
  live pressings = await Server.books.pressings(id)
  live story = await Server.story.of_book(id, @pressing)
  live page = await Server.history.of_book(id, before)
  live dates = @pressings.filter_map(it => it.stopwatch.running_since)

  <title>{@book.details.title}</title>
  <main class="flow">
    <header>
      <hgroup>
        <h1 class="book-heading">
          <Swatch cloth={@book.details.cloth}/>{isolated(@book.details.title)}
        </h1>
        <Whereabouts book={@book}/>
      </hgroup>
      <BookActions key={id} book={@book}/>
    </header>
    <clock.InStep results={(@pressings, @story, @page)} dates={@dates}>
      view screen(shown) {
        (listed, chosen, part) = shown
        <Pressings
          pressings={listed}
          story={chosen}
          cloth={@book.details.cloth}
          on.choose={@pressing = value}
        />
        <section>
          <h2>"History"</h2>
          <PagedTimeline
            page={part}
            before={before}
            address_of={it => book_address(id, @pressing, it)}
            book_id={id}
          />
        </section>
      }
    </clock.InStep>
  </main>
}

// The chosen pressing stays chosen through the pages of the history.
fn book_address(id: Str, pressing: Int?, before: Int?) -> Href {
  match (pressing, before) {
    (none, none) => "/books/{id}"
    (none, some(end)) => "/books/{id}?before={end}"
    (some(number), none) => "/books/{id}?pressing={number}"
    (some(number), some(end)) => "/books/{id}?pressing={number}&before={end}"
  }
}

view Pressings(pressings: List<ShownPressing>, story: Story, cloth: Cloth, on.choose: Int) {
  live total = Duration.from_ms(pressings.sum(it => it.stopwatch.reading(clock.now).ms()))

  <section class="pressings">
    <header>
      <hgroup>
        <h2>"Pressings"</h2>
        if pressings.size > 1 { <p>"Choose one to see how it went."</p> }
      </hgroup>
      <strong>"Total: {progress.length(@total)}"</strong>
    </header>
    <PressingsTable
      pressings={pressings}
      chosen={story.pressing.number}
      on.choose={on.choose(value)}
    />
  </section>
  <section class="chosen">
    <h2>"Pressing {story.pressing.number}: {story.pressing.plan.stage.label}"</h2>
    <Figures story={story}/>
    <TimeStrip story={story} cloth={cloth}/>
    if not story.openings.is_empty() { <OpeningsTable story={story}/> }
  </section>
}

view Whereabouts(book: ShownBook) {
  <p class="row whereabouts">
    <span>
      "{isolated(book.owner)}'s book, "
      if book.press is some(press) {
        "in "
        <a href="/presses/{press.id}">{isolated(press.name)}</a>
        if not book.stopwatch.is_running() { ", which is open" }
      } else {
        "out of the press"
      }
    </span>
    if book.placement.is_wet { <WetBadge/> }
    if book.finding is some(finding) { <FindingBadge finding={finding}/> }
  </p>
}

view Figures(story: Story) {
  live so_far = progress.Progress {
    pressed: story.pressing.stopwatch.reading(clock.now),
    needed: story.pressing.plan.time_needed(),
  }

  live by_others = story.openings.count(opening => not opening.is_by_owner)
  live longest = story.spans
      .filter(span => span.condition is :loose)
      .map(span => span.length(clock.now))
      .max()
    else 0s

  <dl class="stats">
    <div>
      <dt>"Pressed"</dt>
      <dd>{progress.length(@so_far.pressed)}</dd>
      <dd>
        "of {progress.time_asked(story.pressing.plan)}"

        // A book is never called ready on an earlier pressing's time.
        if story.pressing.is_latest { " · {@so_far.time_left()}" }
      </dd>
    </div>
    <div>
      <dt>"Openings"</dt>
      <dd>"{story.openings.size}"</dd>
      <dd>"{@by_others} by someone else"</dd>
    </div>
    <div>
      <dt>"Loose in an open press"</dt>
      <dd>{progress.length(spans.total(story.spans, :loose, clock.now))}</dd>
      <dd>"{progress.length(@longest)} at the longest"</dd>
    </div>
    <div>
      <dt>"Blotter changes"</dt>
      <dd>"{story.blotter_changes}"</dd>
    </div>
  </dl>
}
