import server/scenarios
import ./account { joined, signed_in }
import ./main { play }
import ./history

pub fn add_press(name: Str, capacity: Int = 4) -> Text {
  signed_in("admin").send(Server.press_setup.add(PressDetails { name, capacity }))
}

test "the head adds, changes and retires a press, and each is recorded once" with scenarios {
  play(() => {
    (head, oak, _) = (signed_in("admin"), add_press("Oak"), add_press("Iron"))
    (was, now) =
      (PressDetails { name: "Oak", capacity: 4 }, PressDetails { name: "Elm", capacity: 2 })
    _ = head.send(Server.press_setup.revise(oak, Edit.of(was, now)))
    _ = head.send(Server.press_setup.revise(oak, Edit.of(now, now)))
    for _ in 0..2 { head.send(Server.press_setup.set_retired(oak, true)) }

    entries = joined("ann").send(Server.history.of_press(oak, none)).entries
    expect entries.map(entry => entry.number) == [4, 3, 1]
    expect entries[0].event is :retired and entries[0].author == "Workshop head"
    expect entries[1].event is :press_changed(revision)
      and revision.was == was
      and revision.now == now
  })
}

test "two presses can't have the same name" with scenarios {
  play(() => {
    _ = add_press("Oak")
    expect add_press("OAK") fails e and e.message == "Another press already has that name."
  })
}

test "a doubled space doesn't make a name a different one" with scenarios {
  play(() => {
    _ = add_press("Big Oak")
    expect add_press("Big  Oak") fails e and e.message == "Another press already has that name."
  })
}

test "a name is taken whatever spaces or unseen marks it has, and free if it reads differently"
    with scenarios {
  play(() => {
    (head, _, iron) = (signed_in("admin"), add_press("Big Oak"), add_press("Iron"))
    was = PressDetails { name: "Iron", capacity: 4 }
    for space in [" ", "  ", "\t", "\n", "\u{a0}", " \u{2009}"] {
      for mark in ["", "\u{200b}", "\u{ad}", "\u{200e}", "\u{fe0f}"] {
        for name in ["Big{space}O{mark}ak", "{mark}{space}big {mark} oak{space}{mark}"] {
          expect add_press(name) fails e and e.message == "Another press already has that name."
          renaming = Server.press_setup.revise(iron, Edit.of(was, PressDetails { ..was, name }))
          expect head.send(renaming) fails e and e.message == "Another press already has that name."
        }
      }
    }

    for name in ["BigOak", "Big Oak 2", "Bíg Oak", "Big-Oak"] { _ = add_press(name) }
  })
}

test "a member can't set up presses" with scenarios {
  play(() => {
    (ann, oak, details) =
      (joined("ann"), add_press("Oak"), PressDetails { name: "Oak", capacity: 4 })
    expect ann.send(Server.press_setup.add(details)) fails e and e.kind is :forbidden
    expect ann.send(Server.press_setup.revise(oak, Edit.of(details, details))) fails e
      and e.kind is :forbidden
    expect ann.send(Server.press_setup.set_retired(oak, true)) fails e and e.kind is :forbidden
  })
}
