import server/scenarios { wait }
import ../share/press_details { PressDetails }
import ./account { joined, signed_in }
import ./book_work { details_of, fetch, mark, put_in }
import ./changes
import ./main { play }
import ./press_setup { add_press }
import ./press_work { close_press, open_press }
import ./records { Signature }

test "a story has each opening, and isn't confused by a neighbor's moves or marks" with scenarios {
  play(() => {
    (ann, bo, oak) = (joined("ann"), joined("bo"), add_press("Oak"))
    atlas = put_in(ann, oak, "Atlas", is_wet: true)
    close_press(ann, oak)
    wait(20m)
    open_press(signed_in("admin"), oak, :load)
    diary = put_in(bo, oak, "Diary")
    mark(ann, atlas, false)
    mark(bo, diary, true)
    fetch(bo, diary)
    close_press(ann, oak)
    wait(15m)
    open_press(ann, oak, :fetch)
    fetch(ann, atlas)

    story = bo.send(Server.story.of_book(atlas, none))
    expect story.spans.map(span => span.condition)
      == [:loose, :pressed, :loose, :pressed, :loose, :out]
    expect story.openings.map(
      it => (it.is_by_owner, it.was_wet, it.pressed_before / 1m, it.span_index)
    ) == [(false, true, 20, 2), (true, false, 35, 4)]
  })
}

fn signed(minutes: Int) -> Signature {
  Signature { member_id: "ann", name: "Ann", at: Moment.epoch() + 1m * minutes }
}

// No scene can save such a closing, so this writes a register of its own.
test "a closing that an earlier release saved counts from the latest date in the book's stay" {
  var db = State {}
  changes.add_press(edit db, signed(0), "oak", PressDetails { name: "Oak", capacity: 2 })
  changes.put_in_new(edit db, signed(10), "atlas", details_of("Atlas"), "oak", false)
  changes.take_out(edit db, signed(900), "atlas", :damp, "")
  changes.carry_on(edit db, signed(20), "atlas", "oak", false)
  changes.put_in_new(edit db, signed(60), "diary", details_of("Diary"), "oak", false)
  changes.close(edit db, signed(30), "oak", "")
  db.entries.put(6, Entry { ..db.entry(6), counts_from: none })
  changes.open(edit db, signed(100), "oak", :fetch, "")

  story = copy of_each_pressing(db, backend.fake_user("ann"), "atlas")[0]
  expect story.spans.filter(span => span.condition is :pressed)
    == [Span { condition: :pressed, from: signed(60).at, to: signed(100).at }]
  expect story.openings.map(opening => opening.pressed_before) == [40m]
}
