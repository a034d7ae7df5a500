// Plays two presses alike while the server's clock is moved about, except that only Oak is worked
// on while it's closed. Both have to agree with a plain account of the rules in NOTES.md.
import calls { Edit }
import random
import server/scenarios { TestClient, move_clock, wait }
import ../share/book_details { BookDetails }
import ./account { joined }
import ./book_work { fetch, in_minutes, mark, minutes_pressed, put_in }
import ./books
import ./main { play }
import ./notes
import ./press_setup { add_press }
import ./press_work { close_press, open_press, swap_blotters_in, tighten_press }
import ./story
import ./warping

// The first two need a closed press.
type Chore = swap | tighten | note_press | note_book | correct | mark | edit_book

fn do_chore(chore: Chore, member: TestClient, press_id: Str, book_id: Str) {
  book = member.send(Server.books.one(book_id))
  match chore {
    :swap => swap_blotters_in(member, press_id)
    :tighten => tighten_press(member, press_id)
    :note_press => member.send(Server.notes.add_to_press(press_id, "Hm."))
    :note_book => member.send(Server.notes.add_to_book(book_id, "Hm."))
    :correct => {
      going_in = book.placement.entry_number else panic("it's in the press")
      member.send(Server.notes.correct(going_in, "Hm."))
    }
    :mark => mark(member, book_id, not book.placement.is_wet)
    :edit_book => {
      longer = BookDetails { ..book.details, amount: book.details.amount + 1 }
      _ = member.send(Server.book_work.revise(book_id, 1, Edit.of(book.details, longer)))
    }
  }
}

// All in minutes, by the server's clock. `held_until` is the latest date that holds back a closing.
data PlainPress {
  clock: Int = 0,
  held_until: Int = 0,
  counts_from: Int? = none,
  banked: Int = 0,
  opened_at: Int = 0,
  opening_lengths: List<Int> = [],
}

fn PlainPress.time_had(self) -> Int { @banked + max(@clock - (@counts_from else @clock), 0) }

fn PlainPress.write(edit self) { @held_until = max(@held_until, @clock) }

fn PlainPress.end_opening(edit self) { @opening_lengths.push(max(@clock - @opened_at, 0)) }

fn PlainPress.turn(edit self) {
  @write()
  if @counts_from is none {
    @end_opening()
    @counts_from = @held_until
  } else {
    @banked = @time_had()
    @counts_from = none
    @opened_at = @clock
  }
}

test "work at a closed press costs no time, and an opening lasts from its entry to the next"
    with scenarios {
  set_time_limit(3m)
  seed = each(0..8)
  play(() => {
    (ann, oak, elm) = (joined("Ann"), add_press("Oak"), add_press("Elm"))
    (atlas, birds) = (put_in(ann, oak, "Atlas"), put_in(ann, oak, "Birds"))
    diary = put_in(ann, elm, "Diary")
    for id in [oak, elm] { close_press(ann, id) }
    var rng = random.new(seed), plain = PlainPress { counts_from: 0 }
    for count in 0..=80 {
      is_closed = plain.counts_from is not none
      error = if rng.below(3) == 0 { rng.below(1_201) - 600 } else { 0 }
      move_clock(1m * error)
      plain.clock += error
      if count == 80 or rng.below(3) == 0 {
        if count == 80 and not is_closed { break }
        for id in [oak, elm] {
          if is_closed { open_press(ann, id) } else { close_press(ann, id) }
        }

        plain.turn()
      } else if is_closed {
        do_chore(Chore.all[rng.below(7)], ann, oak, atlas)
      } else {
        chore = Chore.all[2 + rng.below(5)]
        for (press, book) in [(oak, atlas), (elm, diary)] { do_chore(chore, ann, press, book) }
        plain.write()
      }

      // The clock is usually put right.
      (correction, minutes) = (if rng.below(8) == 0 { 0 } else { -error }, rng.below(240))
      move_clock(1m * correction)
      wait(1m * minutes)
      plain.clock += correction + minutes
      expect minutes_pressed(ann, diary) == plain.time_had()
      expect [atlas, birds].all(id => minutes_pressed(ann, id) == minutes_pressed(ann, diary))
    }

    fetch(ann, birds, :warped)
    plain.end_opening()
    told = ann.send(Server.story.of_book(birds, none))
    spans = told.openings.filter(it => not it.is_swap).map(it => told.spans[it.span_index])
    expect spans.map(span => in_minutes(span.length(span.from))) == plain.opening_lengths
    longest = ann.send(Server.warping.summary()).pressings[0].longest_opening
    expect longest.map(it => in_minutes(it.length)) == plain.opening_lengths.max()
  })
}
