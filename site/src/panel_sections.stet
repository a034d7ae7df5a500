// What the panel shows under the presses.
import ../../share/direction { isolated }
import ../../src/books { ShownBook }
import ../../src/history { ShownEntry }
import ./book_actions { WetButton }
import ./book_parts { Swatch, TimeLeft }
import ./clock
import ./progress
import ./timeline { Timeline }

// The member's own books that are in a press, with the soonest to be ready first.
pub view YourBooks(inside: List<ShownBook>) {
  live mine =
    inside.filter(book => book.is_mine).sorted_by(book => progress.of(book, clock.now).remaining())

  <section class="your-books">
    <h2>"Your books"</h2>
    if @mine.is_empty() { <p class="muted">"You have nothing in a press."</p> }
    <ul class="list">
      for book in @mine {
        <li>
          <Swatch cloth={book.details.cloth}/>
          <div>
            <a class="book-title" href="/books/{book.id}">{isolated(book.details.title)}</a>
            <small>"{isolated(book.press?.name else "")} · "<TimeLeft book={book}/></small>
          </div>
          <WetButton book={book} class="small"/>
        </li>
      }
    </ul>
  </section>
}

pub view Latest(entries: List<ShownEntry>) {
  <section class="wide">
    <header><h2>"Latest"</h2><a href="/history">"All history"</a></header>
    <Timeline entries={entries}/>
  </section>
}
