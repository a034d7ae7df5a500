import tasks
import server/scenarios { TestClient, anonymous, wait }
import ./account { joined, signed_in }
import ./history
import ./main { play }
import ./press_setup { add_press }

// The press as this member would see it now.
pub fn look(member: TestClient, press_id: Str) -> Seen<Contents> {
  Seen.of(member.send(Server.presses.one(press_id)).contents)
}

pub fn open_press(member: TestClient, id: Str, reason: Reason = :inspect) {
  member.send(Server.press_work.open(look(member, id), reason, ""))
}

pub fn close_press(member: TestClient, id: Str) {
  member.send(Server.press_work.close(look(member, id), ""))
}

test "a press is closed, tightened, opened and given blotters, each with a name and a time"
    with scenarios {
  play(() => {
    (ann, bo, oak) = (joined("ann"), joined("bo"), add_press("Oak"))
    close_press(ann, oak)
    wait(1h)
    bo.send(Server.press_work.tighten(look(bo, oak), "Half a turn."))
    open_press(bo, oak, :blotters)
    ann.send(Server.press_work.change_blotters(look(ann, oak), ""))

    entries = ann.send(Server.history.of_press(oak, none)).entries
    expect entries.map(entry => entry.event)
      == [:blotters_changed, :opened(:blotters), :tightened, :closed, :press_added]
    expect entries.map(entry => entry.author) == ["ann", "bo", "bo", "ann", "Workshop head"]
    expect entries[2].note == "Half a turn." and (entries[2].at - entries[3].at) / 1m == 60
  })
}

test "what doesn't fit the press's state is refused, with the reason" with scenarios {
  play(() => {
    (ann, bo, oak) = (joined("ann"), joined("bo"), add_press("Oak"))
    close_press(ann, oak)
    expect close_press(bo, oak) fails e and e.message == "ann has already closed Oak."
    expect bo.send(Server.press_work.change_blotters(look(bo, oak), "")) fails e
      and e.message == "ann has closed Oak. Record an opening first."

    open_press(ann, oak)
    expect open_press(bo, oak) fails e and e.message == "ann has already opened Oak."
    expect bo.send(Server.press_work.tighten(look(bo, oak), "")) fails e
      and e.message == "ann has opened Oak, so it needs closing."
    expect anonymous().send(Server.press_work.close(look(bo, oak), "")) fails e
      and e.kind is :signed_out

    signed_in("admin").send(Server.press_setup.set_retired(oak, true))
    expect close_press(bo, oak) fails e and e.message == "Oak has been retired."
  })
}

test "a refusal at a press that has never been closed blames nobody" with scenarios {
  play(() => {
    (ann, oak) = (joined("ann"), add_press("Oak"))
    expect open_press(ann, oak) fails e and e.message == "Oak hasn't been closed yet."
    expect ann.send(Server.press_work.tighten(look(ann, oak), "")) fails e
      and e.message == "Oak hasn't been closed yet."
  })
}

test "a closing that arrives late doesn't close someone else's opening" with scenarios {
  play(() => {
    (ann, bo, oak) = (joined("ann"), joined("bo"), add_press("Oak"))
    late = Server.press_work.close(look(ann, oak), "")
    close_press(bo, oak)
    wait(1m)
    open_press(bo, oak)
    expect ann.send(late) fails e and e.code == "changed_elsewhere"
  })
}

test "of four people who open a press at once, one is recorded" with scenarios {
  play(() => {
    (members, oak) = (["ann", "bo", "cy", "di"].map(name => joined(name)), add_press("Oak"))
    close_press(members[0], oak)
    opening = Server.press_work.open(look(members[0], oak), :fetch, "")
    simulate(only: [], () => {
      replies = tasks.map_index(members.size, i => members[i].post_call(opening))
      expect replies.count(reply => reply.status() == 403) == 3
      entries = members[0].send(Server.history.of_press(oak, none)).entries
      expect entries.count(entry => entry.event is :opened(_)) == 1
    })
  })
}
