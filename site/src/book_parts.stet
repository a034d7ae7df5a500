// Small pieces that show a book, wherever it's listed.
import icons { Icon }
import ../../share/book_details { Cloth, Finding }
import ../../share/direction { isolated }
import ../../src/books { ShownBook }
import ./clock
import ./progress

pub view Swatch(cloth: Cloth) { <span class="swatch cloth-{cloth.name}"></span> }

pub view WetBadge() {
  <span class="badge wet"><Icon name={icons.droplet}/>"Too wet"</span>
}

pub view FindingBadge(finding: Finding) {
  <span
    class="badge"
    class.success={finding is :flat}
    class.warning={finding is :damp}
    class.danger={finding is :warped}
  >
    {finding.label}
  </span>
}

// What goes in a row of a list.
pub view BookLine(book: ShownBook) {
  <Swatch cloth={book.details.cloth}/>
  <div>
    <span class="book-title">{isolated(book.details.title)}</span>
    <small>
      if book.is_mine { "Yours" } else { {isolated(book.owner)} }
      " · {book.details.stage.label}"
    </small>
  </div>
  if book.placement.is_wet { <WetBadge/> }
  <TimeLeft book={book}/>
}

pub view TimeLeft(book: ShownBook) {
  live so_far = progress.of(book, clock.now)

  <span class="time-left" class.success={@so_far.is_ready()}>{@so_far.time_left()}</span>
}
