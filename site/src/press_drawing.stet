// A press, drawn with its stack of books. They glow while it's closed, and each is lit along as
// much of its length as it has had of its time.
import icons { Icon }
import ../../share/direction { isolated }
import ../../src/books { ShownBook }
import ../../src/presses { ShownPress }
import ./clock
import ./progress

pub view PressDrawing(press: ShownPress) {
  <div
    class="press"
    class.closed={press.contents.is_closed}
    class.single={press.details.capacity == 1}
  >
    <div class="handle"></div>
    <div class="frame">
      <div class="screw"></div>
      <div class="platen"></div>
      <div class="daylight"></div>
      <ol aria-label="Books in {press.details.name}">
        for book in press.books { <li><Spine book={book}/></li> }
      </ol>
    </div>
    <div class="bed">"{press.books.size} of {press.details.capacity}"</div>
  </div>
}

view Spine(book: ShownBook) {
  live so_far = progress.of(book, clock.now)

  <a
    class="spine cloth-{book.details.cloth.name}"
    class.ready={@so_far.is_ready()}
    href="/books/{book.id}"
    title={book.details.title}
  >
    <span class="lit" style.width="{@so_far.percent()}%"></span>
    <span class="title" dir="auto">{isolated(book.details.title)}</span>
    if book.placement.is_wet {
      <span class="wet"><Icon name={icons.droplet}/>"Too wet"</span>
    }
    <span class="owner" dir="auto">
      if book.is_mine { "You" } else { {isolated(book.owner)} }
    </span>
    <span class="time-left">
      if @so_far.is_ready() { <Icon name={icons.check}/> }
      {@so_far.time_left()}
    </span>
  </a>
}
