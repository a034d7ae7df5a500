// What an entry that's made on a fast clock does to the books, and to whoever opens the press next.
import test_tabs { css }
import server/scenarios { kill, move_clock, start, wait }
import ../account { joined }
import ../book_work { fetch, minutes_pressed, put_in }
import ../main { play }
import ../notes
import ../press_setup { add_press }
import ../press_work { close_press, open_press, swap_blotters_in, tighten_press }
import ./helpers { warping_for }

with scenarios, test_tabs

type Chore = swap | note | tightening

test "a swap, a note or a tightening on a fast clock costs no book its time, and blames nobody" {
  set_time_limit(2m)
  (chore, is_restarted) = (each(Chore.all), each(false, true))
  play(() => {
    (ann, bo, oak) = (joined("Ann"), joined("Bo"), add_press("Oak", 12))
    (atlas, birds) = (put_in(ann, oak, "Atlas"), put_in(bo, oak, "Birds"))
    close_press(ann, oak)
    wait(1h)
    move_clock(10h)
    match chore {
      :swap => swap_blotters_in(ann, oak)
      :note => ann.send(Server.notes.add_to_book(atlas, "It looks well."))
      :tightening => tighten_press(ann, oak)
    }

    move_clock(-10h)
    if is_restarted {
      kill()
      start([])
    }

    wait(1h)
    open_press(bo, oak)
    wait(5m)
    close_press(bo, oak)
    panel = ann.open_tab("/")
    expect panel.texts(css(".spine .time-left")) == ["22h left", "22h left"]
    expect panel.texts(css(".alert")) == []
    panel.close()

    wait(4h)
    open_press(ann, oak)
    fetch(ann, atlas, :warped)
    expect (minutes_pressed(ann, atlas), minutes_pressed(ann, birds)) == (360, 360)
    cells = ann.open_tab("/books/{atlas}").texts(css(".chosen tbody td"))
    expect cells.chunks(5).filter(row => row[1] == "Bo").map(row => copy row[4]) == ["5m"]
    expect warping_for(ann).1 == ["Atlas | 1 | Other | Oak | 6h of 24 hours | 5m by Bo"]
  })
}

test "a note at an open press holds back its closing, and the wait isn't part of the opening" {
  set_time_limit(2m)
  play(() => {
    (ann, bo, oak) = (joined("Ann"), joined("Bo"), add_press("Oak", 12))
    atlas = put_in(ann, oak, "Atlas")
    close_press(ann, oak)
    wait(2h)
    open_press(bo, oak)
    move_clock(10h)
    ann.send(Server.notes.add_to_book(atlas, "It looks well."))
    move_clock(-10h)
    wait(5m)
    close_press(bo, oak)
    tab = ann.open_tab("/")
    expect tab.has_text(css(".alert"), "Nothing in Oak gains time until Mar 1, 2027, 9:00 PM")
    tab.close()

    wait(11h + 55m)
    book = ann.open_tab("/books/{atlas}")
    expect book.texts(css(".stats dd"))[..6]
      == ["4h", "of 24 hours · 20h left", "1", "1 by someone else", "5m", "5m at the longest"]
    expect book.texts(css(".chosen tbody td"))[1..] == ["Bo", "Check on the work", "2h", "5m"]
    open_press(ann, oak)
    fetch(ann, atlas, :warped)
    expect warping_for(ann).1 == ["Atlas | 1 | Other | Oak | 4h of 24 hours | 5m by Bo"]
  })
}
