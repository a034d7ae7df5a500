import tasks
import server/scenarios { TestClient, anonymous, wait }
import ../share/events { Event }
import ./account { joined, signed_in }
import ./book_work { put_in }
import ./history
import ./main { play }
import ./press_setup { add_press }

// The press as this member would see it now.
pub fn look(member: TestClient, press_id: Str) -> Seen<Contents> {
  Seen.of(member.send(Server.presses.one(press_id)).contents)
}

pub fn open_press(member: TestClient, id: Str, reason: Reason = :inspect) {
  member.send(Server.press_work.open(look(member, id), reason, ""))
}

pub fn close_press(member: TestClient, id: Str) {
  member.send(Server.press_work.close(look(member, id), ""))
}

pub fn tighten_press(member: TestClient, id: Str, note: Note = "") {
  member.send(Server.press_work.tighten(look(member, id), note))
}

pub fn swap_blotters_in(member: TestClient, id: Str, note: Note = "") {
  member.send(Server.press_work.swap_blotters(look(member, id), note))
}

test "a press is closed, tightened, opened and given blotters, each with a name and a time"
    with scenarios {
  play(() => {
    (ann, bo, oak) = (joined("ann"), joined("bo"), add_press("Oak"))
    close_press(ann, oak)
    wait(1h)
    tighten_press(bo, oak, "Half a turn.")
    open_press(bo, oak, :blotters)
    ann.send(Server.press_work.change_blotters(look(ann, oak), ""))

    entries = ann.send(Server.history.of_press(oak, none)).entries
    expect entries.map(entry => entry.event)
      == [:blotters_changed, :opened(:blotters), :tightened, :closed, :press_added]
    expect entries.map(entry => entry.author) == ["ann", "bo", "bo", "ann", "Workshop head"]
    expect entries[2].note == "Half a turn." and (entries[2].at - entries[3].at) / 1m == 60
  })
}

test "what doesn't fit the press's state is refused, with the reason" with scenarios {
  play(() => {
    (ann, bo, oak) = (joined("ann"), joined("bo"), add_press("Oak"))
    close_press(ann, oak)
    expect close_press(bo, oak) fails e and e.message == "ann has already closed Oak."
    expect bo.send(Server.press_work.change_blotters(look(bo, oak), "")) fails e
      and e.message == "ann has closed Oak. Record an opening first."

    open_press(ann, oak)
    expect open_press(bo, oak) fails e and e.message == "ann has already opened Oak."
    expect tighten_press(bo, oak) fails e
      and e.message == "ann has opened Oak, so it needs closing."
    expect anonymous().send(Server.press_work.close(look(bo, oak), "")) fails e
      and e.kind is :signed_out

    signed_in("admin").send(Server.press_setup.set_retired(oak, true))
    expect close_press(bo, oak) fails e and e.message == "Oak has been retired."
  })
}

test "a refusal at a press that has never been closed blames nobody" with scenarios {
  play(() => {
    (ann, oak) = (joined("ann"), add_press("Oak"))
    expect open_press(ann, oak) fails e and e.message == "Oak hasn't been closed yet."
    expect tighten_press(ann, oak) fails e and e.message == "Oak hasn't been closed yet."
  })
}

test "a closing that arrives late doesn't close someone else's opening" with scenarios {
  play(() => {
    (ann, bo, oak) = (joined("ann"), joined("bo"), add_press("Oak"))
    late = Server.press_work.close(look(ann, oak), "")
    close_press(bo, oak)
    wait(1m)
    open_press(bo, oak)
    expect ann.send(late) fails e and e.code == "changed_elsewhere"
  })
}

test "of four people who open a press at once, one is recorded" with scenarios {
  play(() => {
    (members, oak) = (["ann", "bo", "cy", "di"].map(name => joined(name)), add_press("Oak"))
    close_press(members[0], oak)
    opening = Server.press_work.open(look(members[0], oak), :fetch, "")
    simulate(only: [], () => {
      replies = tasks.map_index(members.size, i => members[i].post_call(opening))
      expect replies.count(reply => reply.status() == 403) == 3
      entries = members[0].send(Server.history.of_press(oak, none)).entries
      expect entries.count(entry => entry.event is :opened(_)) == 1
    })
  })
}

test "an empty press's blotters may be swapped, but not by a visitor, or once it's retired"
    with scenarios {
  play(() => {
    (ann, oak, elm) = (joined("Ann"), add_press("Oak"), add_press("Elm"))
    atlas = put_in(ann, oak, "Atlas")
    expect swap_blotters_in(ann, elm) fails e and e.message == "Elm hasn't been closed yet."
    close_press(ann, elm)
    swap_blotters_in(ann, elm, "x".repeat(500))

    since = look(ann, elm).value.since
    seen = `{"press_id": "ID", "is_closed": true, "since": "SINCE", "books": []}`
      .replace("SINCE", "{since}")
      .replace("ID", elm)
    too_long = `{"seen": ` + seen + `, "note": "` + "x".repeat(501) + `"}`
    expect ann.post("/_calls/press_work/swap_blotters", too_long)
      .contains("Keep the note to 500 characters.")
    expect anonymous().send(Server.press_work.swap_blotters(look(ann, elm), "")) fails e
      and e.kind is :signed_out
    signed_in("admin").send(Server.press_setup.set_retired(elm, true))
    expect swap_blotters_in(ann, elm) fails e and e.message == "Elm has been retired."

    entries = ann.send(Server.history.of_press(elm, none)).entries
    expect entries.map(entry => entry.event) == [:retired, :blotters_swapped, :closed, :press_added]
    expect entries[1].books == []
    expect ann.send(Server.history.of_workshop(none)).entries[1] == entries[1]
    expect ann.send(Server.history.of_book(atlas, none)).entries.size == 1
  })
}

test "of four people who send the same swap at once, one is recorded" with scenarios {
  play(() => {
    (members, oak) = (["ann", "bo", "cy", "di"].map(name => joined(name)), add_press("Oak"))
    close_press(members[0], oak)
    wait(1h)
    swap = Server.press_work.swap_blotters(look(members[0], oak), "")
    simulate(only: [], () => {
      replies = tasks.map_index(members.size, i => members[i].post_call(swap))
      expect replies.count(reply => reply.contains("changed_elsewhere")) == 3
      entries = members[0].send(Server.history.of_press(oak, none)).entries
      expect entries.map(entry => entry.event) == [:blotters_swapped, :closed, :press_added]
      expect look(members[0], oak).value.is_closed
    })
  })
}

test "if a swap and an opening race, one is recorded, and the press is as that left it"
    with scenarios {
  play(() => {
    (ann, bo, oak) = (joined("ann"), joined("bo"), add_press("Oak"))
    close_press(ann, oak)
    wait(1h)
    racers = [
      bo.new_call(Server.press_work.swap_blotters(look(bo, oak), "")),
      ann.new_call(Server.press_work.open(look(ann, oak), :fetch, "")),
    ]

    simulate(only: [], () => {
      statuses = tasks.map_index(2, i => racers[i].send().status())
      is_swapped = statuses[0] != 403
      winner: Event = if is_swapped { :blotters_swapped } else { :opened(:fetch) }
      expect ann.send(Server.history.of_press(oak, none)).entries.map(entry => entry.event)
        == [winner, :closed, :press_added]
      expect look(ann, oak).value.is_closed == is_swapped
    })
  })
}
