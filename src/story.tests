import server/scenarios { wait }
import ./account { joined, signed_in }
import ./book_work { fetch, mark, put_in }
import ./main { play }
import ./press_setup { add_press }
import ./press_work { close_press, open_press }

test "a story has each opening, and isn't confused by a neighbor's moves or marks" with scenarios {
  play(() => {
    (ann, bo, oak) = (joined("ann"), joined("bo"), add_press("Oak"))
    atlas = put_in(ann, oak, "Atlas", is_wet: true)
    close_press(ann, oak)
    wait(20m)
    open_press(signed_in("admin"), oak, :load)
    diary = put_in(bo, oak, "Diary")
    mark(ann, atlas, false)
    mark(bo, diary, true)
    fetch(bo, diary)
    close_press(ann, oak)
    wait(15m)
    open_press(ann, oak, :fetch)
    fetch(ann, atlas)

    story = bo.send(Server.story.of_book(atlas, none))
    expect story.spans.map(span => span.condition)
      == [:loose, :pressed, :loose, :pressed, :loose, :out]
    expect story.openings.map(
      it => (it.is_by_owner, it.was_wet, it.pressed_before / 1m, it.span_index)
    ) == [(false, true, 20, 2), (true, false, 35, 4)]
  })
}
