// What a wrong clock does, whether it's the server's or a device's.
import calls { Edit }
import random
import test_tabs { css }
import server/scenarios { TestClient, kill, move_clock, start, wait }
import ../share/book_details { BookDetails }
import ../share/spans
import ./account { joined }
import ./book_work { carry_on, fetch, in_minutes, mark, minutes_pressed, put_in }
import ./books
import ./main { play }
import ./notes
import ./press_setup { add_press }
import ./press_work { close_press, open_press, swap_blotters_in, tighten_press }
import ./presses
import ./screens/helpers { warping_for }
import ./story
import ./warping

with scenarios

// The first two need a closed press.
type Chore = swap | tighten | note_press | note_book | correct | mark | edit_book

fn do_chore(chore: Chore, member: TestClient, press_id: Str, book_id: Str) {
  book = member.send(Server.books.one(book_id))
  match chore {
    :swap => swap_blotters_in(member, press_id)
    :tighten => tighten_press(member, press_id)
    :note_press => member.send(Server.notes.add_to_press(press_id, "Hm."))
    :note_book => member.send(Server.notes.add_to_book(book_id, "Hm."))
    :correct => {
      going_in = book.placement.entry_number else panic("it's in the press")
      member.send(Server.notes.correct(going_in, "Hm."))
    }
    :mark => mark(member, book_id, not book.placement.is_wet)
    :edit_book => {
      longer = BookDetails { ..book.details, amount: book.details.amount + 1 }
      _ = member.send(Server.book_work.revise(book_id, 1, Edit.of(book.details, longer)))
    }
  }
}

// ## A server's clock that's moved

test "setting the server's clock back doesn't take away time that a book has banked" {
  play(() => {
    (ann, oak) = (joined("ann"), add_press("Oak"))
    atlas = put_in(ann, oak, "Atlas")
    close_press(ann, oak)
    wait(30m)
    open_press(ann, oak)
    close_press(ann, oak)
    move_clock(-3h)
    open_press(ann, oak)
    expect minutes_pressed(ann, atlas) == 30
  })
}

// Ann's atlas has had 30 minutes in the oak press, which has just been opened.
fn half_hour_in_oak(ann: TestClient) -> (Text, Text) {
  oak = add_press("Oak")
  atlas = put_in(ann, oak, "Atlas")
  close_press(ann, oak)
  wait(30m)
  open_press(ann, oak)
  (oak, atlas)
}

// What the book's screen says that it had by its latest opening.
fn minutes_in_story(member: TestClient, id: Str) -> Int {
  openings = member.send(Server.story.of_book(id, none)).openings
  in_minutes(openings[openings.size - 1].pressed_before)
}

test "a closing on a clock that's behind gives a book no extra time when the clock is put right" {
  play(() => {
    ann = joined("ann")
    (oak, atlas) = half_hour_in_oak(ann)
    move_clock(-3h)
    close_press(ann, oak)
    for _ in 0..each(0, 2) {
      open_press(ann, oak)
      close_press(ann, oak)
    }

    move_clock(3h)
    expect minutes_pressed(ann, atlas) == 30
    wait(10m)
    open_press(ann, oak)
    expect minutes_pressed(ann, atlas) == 40
    expect minutes_in_story(ann, atlas) == 40
  })
}

test "a swap on a wrong clock leaves a book's time as it was, once the clock is put right" {
  error = each(-3h, -10m, 3h)
  play(() => {
    ann = joined("ann")
    (oak, atlas) = half_hour_in_oak(ann)
    close_press(ann, oak)
    wait(20m)
    move_clock(error)
    swap_blotters_in(ann, oak)
    move_clock(-error)
    expect minutes_pressed(ann, atlas) == 50
    (story, now) =
      (ann.send(Server.story.of_book(atlas, none)), ann.send(Server.presses.server_time()))
    expect spans.total(story.spans, :pressed, now) / 1m == 50
    wait(10m)
    open_press(ann, oak)
    expect (minutes_pressed(ann, atlas), minutes_in_story(ann, atlas)) == (60, 60)
  })
}

test "a book's figures agree with its clock when a neighbor's entry has held back the closing" {
  play(() => {
    (ann, oak) = (joined("ann"), add_press("Oak"))
    (atlas, diary) = (put_in(ann, oak, "Atlas"), put_in(ann, oak, "Diary"))
    wait(2h)
    mark(ann, diary, true)
    move_clock(-2h)
    close_press(ann, oak)
    wait(3h)
    open_press(ann, oak)
    expect (minutes_pressed(ann, atlas), minutes_in_story(ann, atlas)) == (60, 60)
  })
}

test "while the clock stays behind, the panel says so, and putting a book in afresh restarts it"
    with test_tabs {
  play(() => {
    ann = joined("ann")
    (oak, atlas) = half_hour_in_oak(ann)
    move_clock(-3h)
    close_press(ann, oak)
    wait(10m)
    tab = ann.open_tab("/")
    expect minutes_pressed(ann, atlas) == 30
    expect tab.has_text(css(".alert"), "Nothing in Oak gains time until Mar 1, 2027, 9:30 AM")

    open_press(ann, oak)
    fetch(ann, atlas)
    carry_on(ann, oak, atlas)
    close_press(ann, oak)
    wait(10m)
    expect minutes_pressed(ann, atlas) == 40 and tab.count(css(".alert")) == 0
    open_press(ann, oak)
    expect minutes_in_story(ann, atlas) == 40
  })
}

// README.md gives this as a limit.
test "a clock that's set back can take away what a book has gained since the closing, swap or no swap" {
  play(() => {
    ann = joined("ann")
    (oak, atlas) = half_hour_in_oak(ann)
    close_press(ann, oak)
    wait(3h)
    swap_blotters_in(ann, oak)
    move_clock(-2h)
    expect minutes_pressed(ann, atlas) == 90
    move_clock(-2h)
    expect minutes_pressed(ann, atlas) == 30
  })
}

// README.md gives this as a limit.
test "a clock that jumps forward can't be told from time passing in a closed press" {
  play(() => {
    ann = joined("ann")
    (oak, atlas) = half_hour_in_oak(ann)
    move_clock(2h)
    close_press(ann, oak)
    expect minutes_pressed(ann, atlas) == 30
    move_clock(3h)
    expect minutes_pressed(ann, atlas) == 210
  })
}

// ## An entry that's made on a fast clock

test "a swap, a note or a tightening on a fast clock costs no book its time, and blames nobody"
    with test_tabs {
  set_time_limit(2m)
  (chore, is_restarted) = (each(Chore.swap, Chore.note_book, Chore.tighten), each(false, true))
  play(() => {
    (ann, bo, oak) = (joined("Ann"), joined("Bo"), add_press("Oak", 12))
    (atlas, birds) = (put_in(ann, oak, "Atlas"), put_in(bo, oak, "Birds"))
    close_press(ann, oak)
    wait(1h)
    move_clock(10h)
    do_chore(chore, ann, oak, atlas)
    move_clock(-10h)
    if is_restarted {
      kill()
      start([])
    }

    wait(1h)
    open_press(bo, oak)
    wait(5m)
    close_press(bo, oak)
    panel = ann.open_tab("/")
    expect panel.texts(css(".spine .time-left")) == ["22h left", "22h left"]
    expect panel.texts(css(".alert")) == []
    panel.close()

    wait(4h)
    open_press(ann, oak)
    fetch(ann, atlas, :warped)
    expect (minutes_pressed(ann, atlas), minutes_pressed(ann, birds)) == (360, 360)
    cells = ann.open_tab("/books/{atlas}").texts(css(".chosen tbody td"))
    expect cells.chunks(5).filter(row => row[1] == "Bo").map(row => copy row[4]) == ["5m"]
    expect warping_for(ann).1 == ["Atlas | 1 | Other | Oak | 6h of 24 hours | 5m by Bo"]
  })
}

test "a note at an open press holds back its closing, and the wait isn't part of the opening"
    with test_tabs {
  set_time_limit(2m)
  play(() => {
    (ann, bo, oak) = (joined("Ann"), joined("Bo"), add_press("Oak", 12))
    atlas = put_in(ann, oak, "Atlas")
    close_press(ann, oak)
    wait(2h)
    open_press(bo, oak)
    move_clock(10h)
    ann.send(Server.notes.add_to_book(atlas, "It looks well."))
    move_clock(-10h)
    wait(5m)
    close_press(bo, oak)
    tab = ann.open_tab("/")
    expect tab.has_text(css(".alert"), "Nothing in Oak gains time until Mar 1, 2027, 9:00 PM")
    tab.close()

    wait(11h + 55m)
    book = ann.open_tab("/books/{atlas}")
    expect book.texts(css(".stats dd"))[..6]
      == ["4h", "of 24 hours · 20h left", "1", "1 by someone else", "5m", "5m at the longest"]
    expect book.texts(css(".chosen tbody td"))[1..] == ["Bo", "Check on the work", "2h", "5m"]
    open_press(ann, oak)
    fetch(ann, atlas, :warped)
    expect warping_for(ann).1 == ["Atlas | 1 | Other | Oak | 4h of 24 hours | 5m by Bo"]
  })
}

// ## A page that's open meanwhile

test "a panel that's open carries on when the clocks are put right" with test_tabs {
  play(() => {
    (ann, oak) = (joined("ann"), add_press("Oak"))
    tab = ann.open_tab("/")
    move_clock(each(-5h, 5h))
    _ = put_in(ann, oak, "Atlas", 2)
    close_press(ann, oak)
    wait(30m + 20s)
    expect tab.texts(css(".spine .time-left")) == ["1h 30m left"]
  })
}

// In a scene the two clocks move together, so the page is kept from hearing about the server's.
test "setting a device's clock forward doesn't make a book ready" with test_tabs {
  play(() => {
    (ann, oak) = (joined("ann"), add_press("Oak"))
    _ = put_in(ann, oak, "Atlas", 2)
    close_press(ann, oak)
    tab = ann.open_tab("/")
    wait(10s)
    tab.set_network(:offline)
    move_clock(5h)
    wait(20s)
    expect tab.texts(css(".spine .time-left")) == ["2h left"]
  })
}

// ## Against a plain model
// This plays two presses alike while the server's clock is moved about, except that only Oak is
// worked on while it's closed. Both have to agree with a plain account of the rules in NOTES.md.

// All in minutes, by the server's clock. `held_until` is the latest date that holds back a closing.
data PlainPress {
  clock: Int = 0,
  held_until: Int = 0,
  counts_from: Int? = none,
  banked: Int = 0,
  opened_at: Int = 0,
  opening_lengths: List<Int> = [],
}

fn PlainPress.time_had(self) -> Int { @banked + max(@clock - (@counts_from else @clock), 0) }

fn PlainPress.write(edit self) { @held_until = max(@held_until, @clock) }

fn PlainPress.end_opening(edit self) { @opening_lengths.push(max(@clock - @opened_at, 0)) }

fn PlainPress.turn(edit self) {
  @write()
  if @counts_from is none {
    @end_opening()
    @counts_from = @held_until
  } else {
    @banked = @time_had()
    @counts_from = none
    @opened_at = @clock
  }
}

test "work at a closed press costs no time, and an opening lasts from its entry to the next" {
  set_time_limit(3m)
  seed = each(0..8)
  play(() => {
    (ann, oak, elm) = (joined("Ann"), add_press("Oak"), add_press("Elm"))
    (atlas, birds) = (put_in(ann, oak, "Atlas"), put_in(ann, oak, "Birds"))
    diary = put_in(ann, elm, "Diary")
    for id in [oak, elm] { close_press(ann, id) }
    var rng = random.new(seed), plain = PlainPress { counts_from: 0 }
    for count in 0..=80 {
      is_closed = plain.counts_from is not none
      error = if rng.below(3) == 0 { rng.below(1_201) - 600 } else { 0 }
      move_clock(1m * error)
      plain.clock += error
      if count == 80 or rng.below(3) == 0 {
        if count == 80 and not is_closed { break }
        for id in [oak, elm] {
          if is_closed { open_press(ann, id) } else { close_press(ann, id) }
        }

        plain.turn()
      } else if is_closed {
        do_chore(Chore.all[rng.below(7)], ann, oak, atlas)
      } else {
        chore = Chore.all[2 + rng.below(5)]
        for (press, book) in [(oak, atlas), (elm, diary)] { do_chore(chore, ann, press, book) }
        plain.write()
      }

      // The clock is usually put right.
      (correction, minutes) = (if rng.below(8) == 0 { 0 } else { -error }, rng.below(240))
      move_clock(1m * correction)
      wait(1m * minutes)
      plain.clock += correction + minutes
      expect minutes_pressed(ann, diary) == plain.time_had()
      expect [atlas, birds].all(id => minutes_pressed(ann, id) == minutes_pressed(ann, diary))
    }

    fetch(ann, birds, :warped)
    plain.end_opening()
    story = ann.send(Server.story.of_book(birds, none))
    spans = story.openings.filter(it => not it.is_swap).map(it => story.spans[it.span_index])
    expect spans.map(span => in_minutes(span.length(span.from))) == plain.opening_lengths
    longest = ann.send(Server.warping.summary()).pressings[0].longest_opening
    expect longest.map(it => in_minutes(it.length)) == plain.opening_lengths.max()
  })
}
