import tasks
import server/scenarios { TestClient, wait }
import ../share/book_details { Stage }
import ../share/events { Event }
import ../share/press_details { PressDetails }
import ./account { joined, signed_in }
import ./history
import ./main { play }
import ./press_setup { add_press }
import ./press_work { close_press, look, open_press, tighten_press }
import ./presses

pub fn details_of(title: Str, hours: Int = 24, stage: Stage = :other) -> BookDetails {
  BookDetails { title, cloth: :moss, amount: hours, unit: :hours, stage }
}

pub fn put_in(
  owner: TestClient,
  press_id: Str,
  title: Str,
  hours: Int = 24,
  is_wet: Bool = false,
  stage: Stage = :other,
) -> Text {
  owner.send(Server.book_work.put_in_new(press_id, details_of(title, hours, stage: stage), is_wet))
}

pub fn carry_on(owner: TestClient, press_id: Str, id: Str, is_wet: Bool = false) {
  owner.send(Server.book_work.put_back(press_id, id, is_wet))
}

pub fn press_again(
  owner: TestClient,
  press_id: Str,
  id: Str,
  stage: Stage = :other,
  hours: Int = 24,
) {
  plan = Plan { stage, amount: hours, unit: :hours }
  owner.send(Server.book_work.start_pressing(press_id, id, plan, false))
}

pub fn placed(member: TestClient, id: Str) -> Seen<Placement> {
  Seen.of(member.send(Server.books.one(id)).placement)
}

pub fn fetch(member: TestClient, id: Str, finding: Finding = :flat) {
  member.send(Server.book_work.take_out(placed(member, id), finding, ""))
}

pub fn report(member: TestClient, id: Str, finding: Finding) {
  pressing = member.send(Server.books.one(id)).pressing
  member.send(Server.book_work.inspect(id, pressing, finding, ""))
}

pub fn mark(member: TestClient, id: Str, is_wet: Bool) {
  member.send(Server.book_work.set_wet(placed(member, id), is_wet))
}

// Calls take a few milliseconds, which this rounds away.
pub fn in_minutes(time: Duration) -> Int { (time + 30s) / 1m }

pub fn minutes_pressed(member: TestClient, id: Str) -> Int {
  watch = member.send(Server.books.one(id)).stopwatch
  in_minutes(watch.reading(member.send(Server.presses.server_time())))
}

test "a book gains time only while it's in a closed press, and keeps it when it moves"
    with scenarios {
  play(() => {
    (ann, bo, oak, iron) = (joined("ann"), joined("bo"), add_press("Oak"), add_press("Iron"))
    atlas = put_in(ann, oak, "Atlas")
    wait(7m)
    close_press(ann, oak)
    wait(60m)
    open_press(bo, oak)
    diary = put_in(bo, oak, "Diary")
    wait(11m)
    expect (minutes_pressed(bo, atlas), minutes_pressed(bo, diary)) == (60, 0)

    close_press(bo, oak)
    wait(20m)
    tighten_press(bo, oak)
    wait(10m)
    expect (minutes_pressed(bo, atlas), minutes_pressed(bo, diary)) == (90, 30)

    open_press(ann, oak)
    fetch(ann, atlas, :damp)
    close_press(ann, oak)
    wait(13m)
    carry_on(ann, iron, atlas)
    close_press(ann, iron)
    wait(5m)
    expect (minutes_pressed(bo, atlas), minutes_pressed(bo, diary)) == (95, 48)
  })
}

test "a book's history has what happened while it was inside, and nothing else" with scenarios {
  play(() => {
    (ann, bo, oak, iron) = (joined("ann"), joined("bo"), add_press("Oak"), add_press("Iron"))
    atlas = put_in(ann, oak, "Atlas")
    close_press(ann, oak)
    close_press(ann, iron)
    open_press(bo, oak, :load)
    diary = put_in(bo, oak, "Diary")
    bo.send(Server.press_work.change_blotters(look(bo, oak), ""))
    fetch(ann, atlas)
    close_press(ann, oak)

    went_in = Event.started(Start { number: 1, plan: details_of("Atlas").plan(), is_wet: false })
    expect bo.send(Server.history.of_book(atlas, none)).entries.map(entry => entry.event)
      == [:taken_out(:flat), :blotters_changed, went_in, :opened(:load), :closed, went_in]
    expect bo.send(Server.history.of_book(diary, none)).entries.map(entry => entry.event)
      == [:closed, :taken_out(:flat), :blotters_changed, went_in]
  })
}

test "an opening is refused if a book has gone in since its caller looked" with scenarios {
  play(() => {
    (ann, bo, oak) = (joined("ann"), joined("bo"), add_press("Oak"))
    close_press(ann, oak)
    seen = look(bo, oak)
    open_press(ann, oak)
    _ = put_in(ann, oak, "Atlas")
    close_press(ann, oak)
    expect bo.send(Server.press_work.open(seen, :fetch, "")) fails e
      and e.code == "changed_elsewhere"

    unseen = Seen.of(presses.Contents { ..look(bo, oak).value, books: [] })
    expect bo.send(Server.press_work.open(unseen, :fetch, "")) fails e
      and e.code == "changed_elsewhere"
  })
}

test "a book is moved only by its owner or the head, and only while the press is open"
    with scenarios {
  play(() => {
    (ann, bo, oak, iron) = (joined("ann"), joined("bo"), add_press("Oak"), add_press("Iron"))
    (atlas, not_yours) =
      (put_in(ann, oak, "Atlas"), "Only a book's owner or the workshop head can do that.")
    expect fetch(bo, atlas) fails e and e.message == not_yours
    expect carry_on(ann, iron, atlas) fails e and e.message == "“Atlas” is already in Oak."

    close_press(bo, oak)
    expect fetch(ann, atlas) fails e and e.message == "bo has closed Oak. Record an opening first."
    expect put_in(ann, oak, "Diary") fails e
      and e.message == "bo has closed Oak. Record an opening first."

    open_press(bo, oak)
    fetch(signed_in("admin"), atlas)
    expect fetch(ann, atlas) fails e and e.message == "“Atlas” has already been taken out."
    expect carry_on(bo, iron, atlas) fails e and e.message == not_yours
  })
}

test "three people race for two places, and the press then can't shrink or retire" with scenarios {
  play(() => {
    (members, oak) = (["ann", "bo", "cy"].map(name => joined(name)), add_press("Oak", 2))
    putting = Server.book_work.put_in_new(oak, details_of("Atlas"), false)
    simulate(only: [], () => {
      replies = tasks.map_index(members.size, i => members[i].post_call(putting))
      expect replies.count(reply => reply.contains("Oak is full.")) == 1

      (head, was) = (signed_in("admin"), PressDetails { name: "Oak", capacity: 2 })
      expect head.send(Server.presses.one(oak)).books.size == 2
      expect head.send(Server.press_setup.revise(oak, Edit.of(was, PressDetails {
        ..was,
        capacity: 1,
      }))) fails e and e.message == "It has 2 books in it now."

      expect head.send(Server.press_setup.set_retired(oak, true)) fails e
        and e.message == "Take the books out of this press first."
    })
  })
}

test "changing a book's details is recorded, and leaves its clock alone" with scenarios {
  play(() => {
    (ann, bo, oak) = (joined("ann"), joined("bo"), add_press("Oak"))
    (atlas, was, now) =
      (put_in(ann, oak, "Atlas"), details_of("Atlas"), details_of("Sea atlas", 48))
    close_press(ann, oak)
    wait(10m)
    revising = Server.book_work.revise(atlas, 1, Edit.of(was, now))
    expect bo.send(revising) fails e and e.kind is :forbidden
    _ = ann.send(revising)
    expect signed_in("admin").send(revising) fails e and e.code == "changed_elsewhere"
    expect bo.send(Server.history.of_book(atlas, none)).entries[0].event is :book_changed(it)
      and it.was == was
      and it.now == now
    expect minutes_pressed(bo, atlas) == 10
  })
}

test "an owner reports a board that warps after the book has come out" with scenarios {
  play(() => {
    (ann, bo, oak) = (joined("ann"), joined("bo"), add_press("Oak"))
    atlas = put_in(ann, oak, "Atlas")
    reporting = Server.book_work.inspect(atlas, 1, :warped, "")
    expect ann.send(reporting) fails e and e.message == "“Atlas” is in a press."
    fetch(ann, atlas, :flat)
    expect bo.send(reporting) fails e and e.kind is :forbidden
    ann.send(reporting)
    expect bo.send(Server.books.one(atlas)).finding is some(:warped)
    expect carry_on(ann, oak, atlas) fails e
      and e.message == "It came out warped, so start a new pressing."
    ann.send(Server.book_work.inspect(atlas, 1, :damp, ""))
    carry_on(ann, oak, atlas)
    expect bo.send(Server.books.one(atlas)).finding is none
  })
}

// Ann's atlas is out and flat after pressing 1, and the head has then had it in Oak for pressing 2.
fn pressed_twice(ann: TestClient, oak: Str) -> Text {
  (atlas, head) = (put_in(ann, oak, "Atlas"), signed_in("admin"))
  fetch(ann, atlas, :flat)
  press_again(head, oak, atlas)
  fetch(head, atlas, :damp)
  atlas
}

test "a late edit, a late report and a refused pressing all change nothing" with scenarios {
  play(() => {
    (ann, bo, oak, elm) = (joined("ann"), joined("bo"), add_press("Oak"), add_press("Elm", 1))
    (atlas, _) = (pressed_twice(ann, oak), put_in(bo, elm, "Diary"))
    (pressings, latest) = (Server.books.pressings(atlas), Server.history.latest())
    expect press_again(bo, oak, atlas) fails e and e.kind is :forbidden
    close_press(bo, oak)
    (pressings_before, entries_before) = (ann.send(pressings), ann.send(latest))

    // The two pressings have the same details, so only the number tells them apart.
    longer = Edit.of(details_of("Atlas"), details_of("Atlas", 48))
    expect ann.send(Server.book_work.revise(atlas, 1, longer)) fails e and e.message == overtaken
    expect ann.send(Server.book_work.inspect(atlas, 1, :warped, "")) fails e
      and e.message == overtaken
    expect press_again(ann, oak, atlas) fails e
      and e.message == "bo has closed Oak. Record an opening first."
    expect press_again(ann, elm, atlas) fails e and e.message == "Elm is full."

    expect ann.send(pressings) == pressings_before and ann.send(latest) == entries_before
    expect pressings_before.map(it => it.finding) == [:flat, :damp]
  })
}

test "of two people who start a book's next pressing at once, one succeeds" with scenarios {
  play(() => {
    (people, places) = ([joined("ann"), signed_in("admin")], [add_press("Oak"), add_press("Elm")])
    (atlas, plan) = (pressed_twice(people[0], places[0]), details_of("Atlas").plan())
    simulate(only: [], () => {
      replies = tasks.map_index(2, i => {
        people[i].post_call(Server.book_work.start_pressing(places[i], atlas, plan, false))
      })

      expect replies.count(reply => reply.status() == 200) == 1
      expect people[0].send(Server.books.pressings(atlas)).map(it => it.finding)
        == [:flat, :damp, none]
    })
  })
}
