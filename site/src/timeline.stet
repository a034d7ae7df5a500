// A list of entries from the history, newest first, under a heading for each day.
import icons { Icon }
import locale
import ../../share/direction { isolated }
import ../../share/events { Event, Start }
import ../../src/history { Correction, HistoryPage, Mention, ShownEntry }
import ../../src/notes
import ./note_dialog { NoteDialog }
import ./wording

// `book_id` is the book whose history this is, if any, so that it isn't listed as its own neighbor.
pub view Timeline(entries: List<ShownEntry>, book_id: Str = "") {
  live rows = entries.filter(entry => not is_shown_with_original(entry, entries))

  // The dialog has its own copy, since newer entries may push the row off the screen meanwhile.
  var correcting: ShownEntry? = none

  if @rows.is_empty() { <p class="empty">"Nothing has been recorded yet."</p> }
  <ol class="timeline">
    for i, entry in @rows {
      day = locale.moment_date(entry.at, :full)
      <li>
        if i == 0 or day != locale.moment_date(@rows[i - 1].at, :full) { <h3>{day}</h3> }
        <EntryRow entry={entry} book_id={book_id} on.correct={@correcting = entry}/>
      </li>
    }
  </ol>
  if @correcting is some(entry) {
    // The copy wouldn't follow a renaming, so the author is named only while the row is there.
    author = entries.first_where(it => it.number == entry.number)?.author else "…"
    <NoteDialog
      heading="Correct entry {entry.number}"
      detail="“{author} {wording.deed(entry)}” stays as it is, and so do the clocks. Your note is shown under it."
      on.add={await Server.notes.correct(entry.number, value)}
      on.close={@correcting = none}
    />
  }
}

// A correction needs a row of its own only if it isn't listed under an entry on this page.
fn is_shown_with_original(entry: ShownEntry, entries: [ShownEntry]) -> Bool {
  entry.event is :corrected(_)
    and entries.any(other => other.corrections.any(it => it.number == entry.number))
}

// The page of a long history that `before` asked for. `address_of` gives the address that asks for
// another, or for the first if it's passed none.
pub view PagedTimeline<Cursor: Copy + Equal + Owned>(
  page: HistoryPage<Cursor>,
  before: Cursor?,
  address_of: fn(Cursor?) -> Href,
  book_id: Str = "",
) {
  <Timeline entries={page.entries} book_id={book_id}/>
  <nav class="row" aria-label="Pages of the history">
    if before is not none { <a href={address_of(none)}>"Newest entries"</a> }
    if page.older is not none {
      <a class="end" href={address_of(page.older)}>"Older entries"</a>
    }
  </nav>
}

view EntryRow(entry: ShownEntry, book_id: Str, on.correct) {
  live listed = entry.books.filter(book => book.id != book_id)

  <div class="entry">
    <Marker event={entry.event}/>
    <div class="body">
      <p class="deed"><strong>{entry.author}</strong>" {wording.deed(entry)}"</p>
      if not entry.note.is_blank() { <p class="note">{isolated(entry.note)}</p> }
      if not @listed.is_empty() {
        <p class="reach">
          if book_id.is_empty() { "In the history of " } else { "Also in the history of " }
          <BookLinks books={@listed}/>
        </p>
      }
      if entry.corrections_from is some(first) {
        <p class="reach">
          "Its corrections before No. {first} are listed as entries of their own."
        </p>
      }
      for correction in entry.corrections { <CorrectionNote correction={correction}/> }
    </div>
    <div class="margin">
      <time datetime="{entry.at}">{locale.moment_time(entry.at)}</time>
      <span>"No. {entry.number}"</span>
      if entry.event is not :corrected(_) {
        <button class="link" aria-label="Correct entry {entry.number}" on.click={on.correct()}>
          "Correct…"
        </button>
      }
    </div>
  </div>
}

const books_named = 3

// The button stays once it's been pressed, so that the focus isn't lost.
view BookLinks(books: List<Mention>) {
  var is_open = false

  for i, book in books if i < books_named or @is_open {
    if i > 0 { " · " }
    <a href="/books/{book.id}">{isolated(book.name)}</a>
  }
  if books.size > books_named {
    " "
    <button class="link" aria-expanded={@is_open} on.click={@is_open = not @is_open}>
      if @is_open { "Show fewer" } else { "and {books.size - books_named} more" }
    </button>
  }
}

view CorrectionNote(correction: Correction) {
  <p class="correction">
    <small>
      "Correction by {correction.author}, {locale.date_time(correction.at)} · No. {correction.number}"
    </small>
    <span>{isolated(correction.note)}</span>
  </p>
}

view Marker(event: Event) {
  match event {
    :opened(_) => <span class="marker opening"><Icon name={icons.rotate_ccw}/></span>
    :closed | :tightened => <span class="marker closing"><Icon name={icons.rotate_cw}/></span>
    :blotters_changed | :blotters_swapped => <span class="marker">
      <Icon name={icons.layers_2}/>
    </span>
    :taken_out(:warped) | :inspected(:warped) => <span class="marker harm">
      <Icon name={icons.triangle_alert}/>
    </span>
    :put_in(true)
      | :started(Start { is_wet: true, .. })
      | :marked_wet => <span class="marker water"><Icon name={icons.droplet}/></span>
    :mark_lifted => <span class="marker water"><Icon name={icons.droplet_off}/></span>
    :put_in(_) | :started(_) => <span class="marker"><Icon name={icons.book_down}/></span>
    :taken_out(_) => <span class="marker"><Icon name={icons.book_up}/></span>
    :inspected(_) => <span class="marker"><Icon name={icons.eye}/></span>
    :noted | :corrected(_) | :book_changed(_) => <span class="marker">
      <Icon name={icons.pen_line}/>
    </span>
    :press_added | :press_changed(_) | :retired | :restored => <span class="marker">
      <Icon name={icons.wrench}/>
    </span>
  }
}
