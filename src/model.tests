// Plays random days in a bindery against the real server, beside the model in plain_bindery.tests.
// They have to agree on every refusal, clock, stack and history.
import calls { Edit }
import random
import server/scenarios { TestClient, kill, move_clock, start, wait }
import ../share/book_details { BookDetails, Finding, Stage }
import ../share/events { Reason }
import ../share/press_details { PressDetails }
import ../share/spans
import ./account { joined, signed_in }
import ./alterations { Alterations }
import ./book_work { details_of, in_minutes, mark, minutes_pressed, placed }
import ./history { HistoryPage, ShownEntry, whole_history }
import ./main { play }
import ./notes
import ./people
import ./plain_bindery { Deed, Model, ModelBook, ModelPress, Step, head, one_wait }
import ./press_setup
import ./press_work { look }
import ./presses
import ./story
import ./books
import ./warping

const press_names: List<Text> = ["Oak", "Iron", "Ash", "OAK"]
const person_names: List<Text> = ["ann", "ANN", "bo", "Cy", "Di", "Ed", "Flo", "Workshop head"]
const step_count = 800

// Books have to come out often, or few would be pressed twice.
const moves: List<Deed> = [:open, :take_out, :take_out, :carry_on, :start_pressing, :close, :wait]

fn draw(edit rng: random.Rng, model: Model, count: Int) -> Step {
  deeds: [Deed] = if rng.below(3) == 0 { moves } else { Deed.all }
  Step {
    deed: deeds[rng.below(deeds.size)],
    person: rng.below(3),
    renamed: rng.below(3),
    name: person_names[rng.below(person_names.size)],
    press: rng.below(max(model.presses.size, 1)),
    book: rng.below(max(model.books.size, 1)),
    line: rng.below(max(model.lines.size, 1)),
    is_wet: rng.below(2) == 0,
    is_stale: rng.below(4) == 0,
    reason: Reason.all[rng.below(Reason.all.size)],
    finding: Finding.all[rng.below(Finding.all.size)],
    words: "Words {count}",
    book_details: details_of("Book", 1 + rng.below(3), stage: Stage.all[rng.below(Stage.all.size)]),
    press_details: PressDetails { name: press_names[rng.below(4)], capacity: 1 + rng.below(4) },
  }
}

// Most steps that are drawn blindly are refused, so half the time this looks for a way to succeed.
fn next_step(edit rng: random.Rng, model: Model, count: Int) -> Step {
  first = draw(edit rng, model, count)
  if rng.below(2) == 0 { return first }
  for _ in 0..30 {
    step = Step { ..draw(edit rng, model, count), deed: first.deed }
    if model.allows(step) { return step }
  }

  first
}

// Does the step on the server, and returns the id of any new book or press.
fn perform(step: Step, member: TestClient, model: Model, ids: [Text]) -> Text {
  (press, book, words) = (model.presses[step.press], model.books[step.book], step.words)
  begun_on = book.pressings.size - if step.is_stale { 1 } else { 0 }
  match step.deed {
    :wait => wait(one_wait)
    :open => member.send(Server.press_work.open(look(member, press.id), step.reason, words))
    :close => member.send(Server.press_work.close(look(member, press.id), words))
    :blotters => member.send(Server.press_work.change_blotters(look(member, press.id), words))
    :swap => member.send(Server.press_work.swap_blotters(look(member, press.id), words))
    :tighten => member.send(Server.press_work.tighten(look(member, press.id), words))
    :put_in =>
      return member.send(Server.book_work.put_in_new(press.id, step.book_details, step.is_wet))
    :carry_on => member.send(Server.book_work.put_back(press.id, book.id, step.is_wet))
    :start_pressing => {
      plan = step.book_details.plan()
      member.send(Server.book_work.start_pressing(press.id, book.id, plan, step.is_wet))
    }
    :take_out =>
      member.send(Server.book_work.take_out(placed(member, book.id), step.finding, words))
    :toggle_wet => mark(member, book.id, not book.is_wet)
    :revise_book => _ = member.send(
      Server.book_work.revise(book.id, begun_on, Edit.of(book.details, step.book_details))
    )
    :report => member.send(Server.book_work.inspect(book.id, begun_on, step.finding, words))
    :note_book => member.send(Server.notes.add_to_book(book.id, words))
    :note_press => member.send(Server.notes.add_to_press(press.id, words))
    :correct => member.send(Server.notes.correct(step.line + 1, words))
    :add_press => return member.send(Server.press_setup.add(step.press_details))
    :revise_press => _ =
      member.send(Server.press_setup.revise(press.id, Edit.of(press.details, step.press_details)))
    :toggle_retired => member.send(Server.press_setup.set_retired(press.id, not press.is_retired))
    :rename_person => {
      (id, was) = (ids[step.renamed], model.names[step.renamed])
      _ = member.send(Server.people.rename(id, Edit.of(was, step.name)))
    }
  }

  ""
}

// Starts the server and the model off with two presses, and a book of Ann's in the first.
fn set_up(people: [TestClient], edit rng: random.Rng) -> Model {
  var model = Model {}
  any_step = draw(edit rng, model, 0)
  for name in press_names[..2] {
    press_details = PressDetails { name, capacity: 3 }
    id = people[head].send(Server.press_setup.add(press_details))
    model.apply(Step { ..any_step, deed: :add_press, person: head, press_details }, id)
  }

  first = Server.book_work.put_in_new(model.presses[0].id, any_step.book_details, any_step.is_wet)
  model.apply(Step { ..any_step, deed: :put_in, person: 0 }, people[0].send(first))
  model
}

fn all_pages(fetch_page: fn(Text?) -> HistoryPage<Text> fails calls.CallError) -> List<ShownEntry> {
  var entries = List<ShownEntry>(), before: Text? = none
  loop {
    page = fetch_page(before)
    entries.extend(page.entries)
    before = page.older
    if before is none { return entries }
  }
}

// The history has just the entries on the slip, and each reads as the model wrote it.
fn check_history(model: Model, newest_first: [ShownEntry], slip: [Int], began: Moment) {
  expect newest_first.reversed().map(entry => entry.number) == slip
  for entry in newest_first {
    (number, line) = (entry.number, model.lines[entry.number - 1])
    expect (entry.author, entry.event, entry.note) == (model.credit(line), line.event, line.note)
    expect (entry.at - began) / one_wait == line.waits
    expect entry.subject?.id == line.subject.map(book => model.books[book].id)
    expect entry.press?.id == model.presses.first_where(press => press.slip.has(number))?.id
    expect entry.books.map(book => book.id).sorted()
      == model.books.filter(book => book.slip.has(number)).map(book => book.id).sorted()
    expect entry.corrections.map(it => (it.author, it.note))
      == model.lines
        .filter(it => it.event == :corrected(number))
        .map(it => (model.credit(it), it.note))
  }
}

fn check_book(member: TestClient, model: Model, book: ModelBook, began: Moment) {
  shown = member.send(Server.books.one(book.id))
  expect (shown.details, shown.owner) == (book.details, model.names[book.owner])
  expect (shown.placement.is_wet, shown.finding) == (book.is_wet, book.latest().finding)
  expect shown.pressing == book.pressings.size
  expect shown.press?.id == book.press.map(press => model.presses[press].id)
  expect minutes_pressed(member, book.id) == book.latest().minutes
  check_history(model, whole_history(member, book.id), book.slip, began)

  // The story is worked out from the history alone, so this shows that the two agree.
  now = member.send(Server.presses.server_time())
  listed = member.send(Server.books.pressings(book.id))
  expect listed.map(it => (it.plan, it.finding, in_minutes(it.stopwatch.reading(now))))
    == book.pressings.map(it => (it.plan, it.finding, it.minutes))
  expect listed.sum(it => in_minutes(it.stopwatch.reading(now))) == book.minutes
  for i, pressing in book.pressings {
    story = member.send(Server.story.of_book(book.id, i + 1))
    expect story.pressing == listed[i]
    expect in_minutes(spans.total(story.spans, :pressed, now)) == pressing.minutes
    expect in_minutes(spans.total(story.spans, :loose, now)) == pressing.loose_minutes
    expect story.openings.map(opening => opening.number) == pressing.openings
    expect story.openings.all(it => it.author == model.credit(model.lines[it.number - 1]))
    expect story.blotter_changes == pressing.blotter_changes
  }
}

fn check_press(member: TestClient, model: Model, press: ModelPress, began: Moment) {
  listed = member.send(Server.presses.list())
  shown = listed.first_where(it => it.id == press.id) else panic("it isn't on the panel")
  expect listed.size == model.presses.size and shown.details == press.details
  expect (shown.contents.is_closed, shown.is_retired) == (press.is_closed, press.is_retired)
  expect shown.books.reversed().map(book => book.id) == press.stack.map(i => model.books[i].id)
  entries = all_pages(before => member.send(Server.history.of_press(press.id, before)))
  check_history(model, entries, press.slip, began)
}

// Returns how many warped pressings had an opening, since a run with none would say little.
fn check_warping(member: TestClient, model: Model) -> Int {
  shown = member.send(Server.warping.summary())
  pressings = model.books.flat_map(book => book.pressings)
  expect shown.presses.size == model.presses.size
  for i, press in model.presses {
    reports = pressings.filter(it => it.presses.has(i)).filter_map(it => it.finding)
    tally = shown.presses.first_where(it => it.id == press.id) else panic("it isn't listed")
    expect (tally.name, tally.is_retired) == (press.details.name, press.is_retired)
    expect (tally.warped, tally.reported) == (reports.count(it => it is :warped), reports.size)
  }

  warped = pressings.filter(it => it.finding == :warped).sorted_by(it => -it.reported_at)
  expect shown.pressings.size == warped.size
  for i, row in shown.pressings {
    book = model.books.first_where(it => it.id == row.book.id) else panic("there's no such book")
    pressing = book.pressings[row.pressing.number - 1]
    expect pressing == warped[i] and row.pressing.plan == pressing.plan
    expect in_minutes(row.pressing.stopwatch.banked) == pressing.minutes
    expect row.presses.map(it => it.id)
      == Set.of(pressing.presses.map(press => model.presses[press].id)).into_list()
    expect row.longest_opening.map(it => in_minutes(it.length)) == pressing.opening_minutes.max()

    // The model can't break a tie, since calls take a few milliseconds.
    if row.longest_opening is some(longest) {
      expect any n in 0..pressing.openings.size {
        pressing.opening_minutes[n] == in_minutes(longest.length)
          and model.credit(model.lines[pressing.openings[n] - 1]) == longest.author
      }
    }
  }

  shown.pressings.count(row => row.longest_opening is not none)
}

test "the server agrees with a plain model, through a restart" with scenarios {
  set_time_limit(5m)
  seed = each(0..4)
  play(() => {
    people = [joined("ann"), joined("bo"), signed_in("admin")]
    ids = people.map(person => person.send(Server.account.me()).id)
    began = people[0].send(Server.presses.server_time())
    var rng = random.new(seed), accepted = Set<Deed>()
    var model = set_up(people, edit rng), warped_after_opening = 0
    for count in 0..step_count {
      step = next_step(edit rng, model, count)
      done: Text? = perform(step, people[step.person], model, ids) catch refusal {
        expect refusal.kind is :forbidden | :invalid
        none
      }

      expect (done is not none) == model.allows(step)
      if done is some(new_id) {
        model.apply(step, new_id)
        _ = accepted.add(step.deed)
      }

      press = model.presses[step.press]
      expect people[1].send(Server.presses.one(press.id)).turned_by == model.turned_by(press)

      if count % 20 == 19 { warped_after_opening += check_warping(people[1], model) }
      if count == step_count / 2 {
        kill()
        start([])
      }
    }

    // A run that never managed a deed would say nothing about it.
    expect Deed.all.filter(deed => not accepted.has(deed)) == [] and warped_after_opening > 0

    for book in model.books { check_book(people[1], model, book, began) }
    for press in model.presses { check_press(people[1], model, press, began) }
    everything = all_pages(before => people[1].send(Server.history.of_workshop(before)))
    check_history(model, everything, List.filled_by(model.lines.size, i => i + 1), began)
  })
}

test "each pressing's strip adds up to its clock, however the server's clock is moved"
    with scenarios {
  set_time_limit(5m)
  seed = each(0..4)
  play(() => {
    people = [joined("ann"), joined("bo"), signed_in("admin")]
    ids = people.map(person => person.send(Server.account.me()).id)
    var rng = random.new(seed)
    var model = set_up(people, edit rng)
    for count in 0..step_count {
      if rng.below(10) == 0 { move_clock(1m * (rng.below(241) - 120)) }
      step = next_step(edit rng, model, count)
      if model.allows(step) {
        model.apply(step, perform(step, people[step.person], model, ids))
      }
    }

    now = people[0].send(Server.presses.server_time())
    for book in people[0].send(Server.books.list()) {
      story = people[0].send(Server.story.of_book(book.id, none))
      expect spans.total(story.spans, :pressed, now) == book.stopwatch.reading(now)
      for pressing in people[0].send(Server.books.pressings(book.id)) {
        its_spans = people[0].send(Server.story.of_book(book.id, pressing.number)).spans
        expect spans.total(its_spans, :pressed, now) == pressing.stopwatch.reading(now)
      }
    }
  })
}

test "a page is told of each change to a press's contents or a book's placement, and whose it was"
    with scenarios {
  set_time_limit(5m)
  play(() => {
    people = [joined("ann"), joined("bo"), signed_in("admin")]
    ids = people.map(person => person.send(Server.account.me()).id)
    var rng = random.new(0), accepted = Set<Deed>()
    var model = set_up(people, edit rng)
    for count in 0..step_count / 2 {
      step = next_step(edit rng, model, count)
      if not model.allows(step) { continue }
      old_presses = people[0].send(Server.presses.list())
      old_books = people[0].send(Server.books.list())
      model.apply(step, perform(step, people[step.person], model, ids))
      _ = accepted.add(step.deed)
      for press in people[0].send(Server.presses.list()) {
        was = old_presses.first_where(it => it.id == press.id) else continue
        expect press.alterations == after(was.alterations, step, press.contents != was.contents)
      }

      for book in people[0].send(Server.books.list()) {
        was = old_books.first_where(it => it.id == book.id) else continue
        expect book.alterations == after(was.alterations, step, book.placement != was.placement)
      }
    }

    expect Deed.all.filter(deed => not accepted.has(deed)) == []
  })
}

// As Ann is sent them.
fn after(before: Alterations, step: Step, has_changed: Bool) -> Alterations {
  if not has_changed { return before }
  if step.person == 0 { return Alterations { ..before, by_me: before.by_me + 1 } }
  Alterations { ..before, by_others: before.by_others + 1 }
}
