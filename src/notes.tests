import calls { Edit }
import server/scenarios { wait }
import ./account { joined, signed_in }
import ./book_work { fetch, minutes_pressed, put_in }
import ./history
import ./main { play }
import ./people { invited }
import ./press_setup { add_press }
import ./press_work { close_press, open_press }

test "a correction follows its entry into each history, and changes neither it nor a clock"
    with scenarios {
  play(() => {
    (ann, bo, oak) = (joined("ann"), joined("bo"), add_press("Oak"))
    atlas = put_in(ann, oak, "Atlas")
    close_press(ann, oak)
    wait(20m)
    open_press(bo, oak)
    opening = copy ann.send(Server.history.of_book(atlas, none)).entries[0]
    fetch(ann, atlas)
    diary = put_in(bo, oak, "Diary")
    ann.send(Server.notes.correct(opening.number, "It was Cy who opened it."))

    for entries in [
      bo.send(Server.history.of_book(atlas, none)).entries,
      bo.send(Server.history.of_press(oak, none)).entries,
    ] {
      corrected = entries.first_where(it => it.number == opening.number) else panic("it's gone")
      expect history.ShownEntry { ..corrected, corrections: [] } == opening
      expect corrected.corrections.map(it => "{it.author}: {it.note}")
        == ["ann: It was Cy who opened it."]
    }

    expect bo.send(Server.history.of_book(diary, none)).entries.size == 1
    expect minutes_pressed(bo, atlas) == 20
  })
}

test "a correction needs words, and an entry that isn't itself a correction" with scenarios {
  play(() => {
    (ann, _) = (joined("ann"), add_press("Oak"))
    expect ann.post("/_calls/notes/correct", `{"number": 1, "note": " "}`).contains("Write a note")
    expect ann.send(Server.notes.correct(2, "No.")) fails e and e.kind is :not_found
    ann.send(Server.notes.correct(1, "It's beech."))
    expect ann.send(Server.notes.correct(2, "No.")) fails e
      and e.message == "That's a correction. Add another to entry 1 instead."
  })
}

test "a note on a press reaches every book inside, and a note on a book only that one"
    with scenarios {
  play(() => {
    (ann, bo, oak) = (joined("ann"), joined("bo"), add_press("Oak"))
    (atlas, diary) = (put_in(ann, oak, "Atlas"), put_in(bo, oak, "Diary"))
    bo.send(Server.notes.add_to_press(oak, "The platen isn't level."))
    bo.send(Server.notes.add_to_book(atlas, "Its spine sticks out."))
    expect bo.send(Server.history.of_book(atlas, none)).entries[..2].map(it => it.note)
      == ["Its spine sticks out.", "The platen isn't level."]
    expect bo.send(Server.history.of_book(diary, none)).entries[0].note == "The platen isn't level."
    expect bo.send(Server.notes.add_to_press("none", "Hello.")) fails e and e.kind is :not_found
    expect bo.send(Server.notes.add_to_book("none", "Hello.")) fails e and e.kind is :not_found
  })
}

test "an entry keeps its author's name after they're renamed and have left" with scenarios {
  play(() => {
    ((ann, ann_id), head, oak) = (invited("ann"), signed_in("admin"), add_press("Oak"))
    close_press(ann, oak)
    _ = head.send(Server.people.rename(ann_id, Edit.of("ann", "Nobody")))
    head.send(Server.people.set_disabled(ann_id, true))
    expect head.send(Server.history.of_workshop(none)).entries[0].author == "ann (now Nobody)"
  })
}
