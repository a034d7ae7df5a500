// Who may open a press that holds a book that's too wet to disturb.
import calls { Seen }
import tasks
import server/scenarios { stored_rows, wait }
import ./account { joined, signed_in }
import ./book_work { fetch, minutes_pressed, placed, put_in, mark }
import ./main { play }
import ./press_setup { add_press }
import ./press_work { close_press, look, open_press, swap_blotters_in }
import ./history

fn saved_register() -> List<Text> {
  ["presses", "books", "entries"].flat_map(table => stored_rows(table).map(row => row.value))
}

test "a refused opening says who may, saves nothing, and leaves every clock running"
    with scenarios {
  play(() => {
    (ann, bo, oak) = (joined("ann"), joined("bo"), add_press("Oak"))
    (atlas, diary) = (put_in(ann, oak, "Atlas", is_wet: true), put_in(bo, oak, "Diary"))
    close_press(bo, oak)
    wait(30m)

    saved = saved_register()
    expect open_press(bo, oak) fails e
      and e.message
        == "ann's “Atlas” is too wet to disturb. Only ann or the workshop head may open this press."
    expect saved.size == 7 and saved_register() == saved
    wait(15m)
    expect (minutes_pressed(bo, atlas), minutes_pressed(bo, diary)) == (45, 45)
  })
}

test "the owner and the head may open it, and so may anyone once the mark is lifted"
    with scenarios {
  play(() => {
    (ann, bo, oak, iron) = (joined("ann"), joined("bo"), add_press("Oak"), add_press("Iron"))
    atlas = put_in(ann, oak, "Atlas", is_wet: true)
    close_press(bo, iron)
    open_press(bo, iron)
    for opener in [copy ann, signed_in("admin")] {
      close_press(bo, oak)
      open_press(opener, oak)
    }

    close_press(bo, oak)
    expect mark(bo, atlas, false) fails e and e.kind is :forbidden
    mark(ann, atlas, false)
    open_press(bo, oak)
  })
}

test "with two owners' wet books inside, only the head may open it" with scenarios {
  play(() => {
    (ann, bo, head, oak) = (joined("ann"), joined("bo"), signed_in("admin"), add_press("Oak"))
    (atlas, _) = (put_in(ann, oak, "Atlas", is_wet: true), put_in(bo, oak, "Diary", is_wet: true))
    close_press(bo, oak)
    for owner in [copy ann, copy bo] {
      expect open_press(owner, oak) fails e
        and e.message.ends_with("so only the workshop head may open this press.")
    }

    open_press(head, oak)
    close_press(head, oak)
    mark(head, atlas, false)
    open_press(bo, oak)
  })
}

test "a swap is an opening, so a mark keeps out all but the owner and the head" with scenarios {
  play(() => {
    (ann, bo, head, oak) = (joined("ann"), joined("bo"), signed_in("admin"), add_press("Oak"))
    (atlas, diary) = (put_in(ann, oak, "Atlas"), put_in(bo, oak, "Diary"))
    close_press(bo, oak)
    before_mark = look(head, oak)
    mark(ann, atlas, true)

    saved = saved_register()
    expect swap_blotters_in(bo, oak) fails e
      and e.message
        == "ann's “Atlas” is too wet to disturb. Only ann or the workshop head may open this press."
    expect head.send(Server.press_work.swap_blotters(before_mark, "")) fails e
      and e.code == "changed_elsewhere"
    expect saved_register() == saved
    swap_blotters_in(ann, oak)

    mark(bo, diary, true)
    expect swap_blotters_in(ann, oak) fails e and e.kind is :forbidden
    swap_blotters_in(head, oak)
    expect look(bo, oak).value.books.all(book => book.is_wet)
  })
}

test "taking a book out lifts its mark, but not from a screen that didn't show the mark"
    with scenarios {
  play(() => {
    (ann, head, oak) = (joined("ann"), signed_in("admin"), add_press("Oak"))
    atlas = put_in(ann, oak, "Atlas")
    before_mark = placed(head, atlas)
    mark(ann, atlas, true)
    expect head.send(Server.book_work.take_out(before_mark, :flat, "")) fails e
      and e.code == "changed_elsewhere"

    fetch(ann, atlas)
    expect not placed(ann, atlas).value.is_wet
    expect mark(ann, atlas, true) fails e and e.message == "“Atlas” isn't in a press."
  })
}

test "if a mark and an opening race, the opening never comes after the mark" with scenarios {
  play(() => {
    (ann, bo, oak) = (joined("ann"), joined("bo"), add_press("Oak"))
    atlas = put_in(ann, oak, "Atlas")
    close_press(ann, oak)
    racers = [
      bo.new_call(Server.press_work.open(look(bo, oak), :fetch, "")),
      ann.new_call(Server.book_work.set_wet(placed(ann, atlas), true)),
    ]

    simulate(only: [], () => {
      statuses = tasks.map_index(2, i => racers[i].send().status())
      events = ann.send(Server.history.of_book(atlas, none)).entries.map(entry => entry.event)
      expect events[0] is :marked_wet
      expect events[1] == if statuses[0] == 403 { :closed } else { :opened(:fetch) }
    })
  })
}
