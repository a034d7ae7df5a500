// These tests break each rule in `State.rules` on purpose. The mutations never do, so nothing else
// would notice if a rule were weakened or removed.
import ../share/book_details { BookDetails, Plan }
import ../share/events { Event, Revision, Start }
import ../share/press_details { PressDetails }
import ./changes

const morning = Moment.from_seconds(1_800_000_000)
const noon = morning + 3h
const oak = PressDetails { name: "Oak", capacity: 3 }
const atlas = BookDetails { title: "Atlas", cloth: :moss, amount: 1, unit: :days }
const hilde = signed("hilde")

fn signed(name: Str, at: Moment = noon) -> Signature { Signature { member_id: name, name, at } }

fn put_in_new(edit db: State, signature: Signature, id: Str, press_id: Str) {
  changes.put_in_new(edit db, signature, id, atlas, press_id, true)
}

// Hilde is the head. Since this morning, Ann's atlas has been in the oak press, which is closed,
// and Bo's diary has filled the ash press, which is open. Both are marked as too wet.
fn workshop() -> State {
  var db = State {}
  for name in ["hilde", "ann", "bo"] { db.names.put(name, name) }
  changes.add_press(edit db, signed("hilde", morning), "oak", oak)
  changes.add_press(edit db, signed("hilde", morning), "ash", PressDetails {
    name: "Ash",
    capacity: 1,
  })

  put_in_new(edit db, signed("ann", morning), "atlas", "oak")
  put_in_new(edit db, signed("bo", morning), "diary", "ash")
  changes.close(edit db, signed("ann", morning), "oak", "")
  db
}

// Returns the first rule that this edit breaks if that person makes it at noon, or else "".
fn broken_by(name: Str, make_edit: fn(edit State) fails calls.CallError) -> Text {
  broken_from(workshop(), name, db => make_edit(edit db))
}

fn broken_from(before: State, name: Str, make_edit: fn(edit State) fails calls.CallError) -> Text {
  role: Role = if name == "hilde" { :head } else { :member }
  var after = copy before, tx = saved_state.fake_tx(name, noon, role.rank())
  make_edit(edit after)
  saved_state.run_rules(before, after, edit tx)
  tx.broken_rule.map(error => "{error.text()}") else ""
}

test "only the head names people" {
  expect broken_by("hilde", db => db.names.put("ann", "Ann")) == ""
  expect broken_by("ann", db => db.names.put("ann", "bo")) == "only the head names people"
}

test "nobody comes by a name that belongs to someone else" {
  rule = "nobody comes by a name that belongs to someone else"
  var before = workshop()
  before.names.put("ann", "Ann Holm")
  for id in ["hilde", "bo", "cy"] {
    for name in ["Ann Holm", "ann", " ANN\u{200b}"] {
      expect broken_from(before, "hilde", db => db.names.put(id, name)) == rule
      expect broken_from(before, "hilde", db => db.names.put("ann", name)) == ""
    }
  }

  given_twice = broken_by("hilde", db => {
    for id in ["ann", "bo"] { db.names.put(id, "Di") }
  })

  expect given_twice == rule
}

test "a new name or title shows as something" {
  (rule, name) = ("a new name or title shows as something", "\u{3164}")
  (press, book) = (PressDetails { ..oak, name }, BookDetails { ..atlas, title: name })
  expect broken_by("hilde", db => db.names.put(each("ann", "cy"), name)) == rule
  expect broken_by("hilde", db => changes.add_press(edit db, hilde, "elm", press)) == rule
  expect broken_by("hilde", db => changes.revise_press(edit db, hilde, "oak", press)) == rule
  expect broken_by("hilde", db => changes.revise_book(edit db, hilde, "atlas", book)) == rule
}

test "not even the head changes or erases an entry" {
  rule = "nobody changes or erases an entry"
  expect broken_by("hilde", db => db.entries.remove(1)) == rule
  expect broken_by("hilde", db => {
    _ = db.entries.update(1, it => { it.note = "No." })
  }) == rule
}

test "not even the head deletes a press or a book" {
  expect broken_by("hilde", db => db.presses.remove("oak")) == "nobody deletes a press or a book"
  expect broken_by("hilde", db => db.books.remove("atlas")) == "nobody deletes a press or a book"
}

test "only the head sets up presses" {
  rule = "only the head sets up presses"
  expect broken_by("hilde", db => changes.add_press(edit db, signed("hilde"), "elm", oak)) == ""
  expect broken_by("ann", db => changes.add_press(edit db, signed("ann"), "elm", oak)) == rule
  expect broken_by("ann", db => changes.set_retired(edit db, signed("ann"), "oak", true)) == rule
}

test "an entry has its author's name and the server's time" {
  forged = each(
    signed("ann"),
    signed("hilde", morning),
    Signature { ..hilde, name: "ann" },
    Signature { ..hilde, name: "" },
    Signature { ..hilde, member_id: "ann" },
  )
  expect broken_by("hilde", db => changes.add_press(edit db, forged, "elm", oak))
    == "an entry has its author's name and the server's time"
}

test "someone with no name can't sign, with a blank or with a name that they make up" {
  expect workshop().signature(saved_state.fake_tx("cy", noon, 0)) fails e and e.kind is :forbidden
  nameless = Signature { ..signed("cy"), name: each("", "cy") }
  expect broken_by("cy", db => changes.tighten(edit db, nameless, "oak", ""))
    == "an entry has its author's name and the server's time"
}

test "every change is recorded" {
  expect broken_by("hilde", db => {
    _ = db.presses.update("oak", it => { it.is_retired = true })
  }) == "every change is recorded"

  expect broken_by("ann", db => {
    _ = db.books.update("atlas", it => { it.finding = :flat })
  }) == "every change is recorded"
}

test "an entry says what was done to the press" {
  (rule, ann) = ("an entry says what was done to the press", signed("ann"))
  expect broken_by("ann", db => changes.open(edit db, ann, "oak", :fetch, "")) == ""
  expect broken_by("ann", db => changes.open(edit db, ann, "ash", :fetch, "")) == rule
  expect broken_by("ann", db => changes.change_blotters(edit db, ann, "oak", "")) == rule
  expect broken_by("ann", db => changes.close(edit db, ann, "oak", "")) == rule
  expect broken_by("ann", db => changes.tighten(edit db, ann, "ash", "")) == rule
  expect broken_by("hilde", db => changes.swap_blotters(edit db, hilde, "ash", "")) == rule

  opened_quietly = broken_by("ann", db => {
    changes.open(edit db, ann, "oak", :fetch, "")
    _ = db.entries.update(db.entries.size(), it => { it.event = :press_added })
  })

  expect opened_quietly == rule
}

test "a press's clock doesn't jump" {
  jumped = broken_by("ann", db => {
    changes.open(edit db, signed("ann"), "oak", :fetch, "")
    _ = db.presses.update("oak", it => { it.stopwatch.banked += each(1m, -1m) })
  })

  expect jumped == "no clock jumps"
}

test "a press doesn't count from before the latest thing that happened to a book inside" {
  var before = workshop()
  changes.change_blotters(edit before, signed("bo", noon + 1h), "ash", "")
  for (start, broken) in [
    (noon, "no clock jumps"),
    (noon + 1h, ""),
    (noon + 2h, "no clock jumps"),
  ] {
    expect broken_from(before, "bo", db => {
      changes.close(edit db, signed("bo"), "ash", "")
      _ = db.presses.update("ash", it => { it.stopwatch.running_since = start })
    }) == broken
  }
}

test "a book's clock doesn't jump" {
  jumped = broken_by("bo", db => {
    changes.take_out(edit db, signed("bo"), "diary", :flat, "")
    _ = db.books.update("diary", it => { it.banked += each(1m, -1m) })
  })

  expect jumped == "no clock jumps"
}

test "only its owner or the head changes a book" {
  rule = "only its owner or the head changes a book"
  for name in ["bo", "hilde", "ann"] {
    taken = broken_by(name, db => changes.take_out(edit db, signed(name), "diary", :flat, ""))
    expect taken == if name == "ann" { rule } else { "" }
    expect broken_by(name, db => {
      _ = db.books.update("diary", it => { it.owner_id = "ann" })
    }) == rule
  }
}

test "work on a press is in the history of just the books inside" {
  wrong: List<Text> = each([], ["diary"], ["atlas", "diary"])
  broken = broken_by("bo", db => {
    changes.tighten(edit db, signed("bo"), "oak", "")
    _ = db.entries.update(db.entries.size(), it => { it.book_ids = wrong })
  })

  expect broken == misfiled
}

test "books go in and out only while a press is open" {
  (rule, ann) = ("books go in and out only while a press is open", signed("ann"))
  expect broken_by("ann", db => changes.take_out(edit db, ann, "atlas", :flat, "")) == rule
  expect broken_by("ann", db => put_in_new(edit db, ann, "new", "oak")) == rule
}

test "a press has room for its books" {
  rule = "a press has room for its books"
  expect broken_by("hilde", db => put_in_new(edit db, hilde, "new", "ash")) == rule
  expect broken_by("hilde", db => changes.set_retired(edit db, hilde, "ash", true)) == rule
}

test "only its owner or the head opens a press on a book that's too wet" {
  rule = "only its owner or the head opens a press on a book that's too wet"
  name = each("ann", "hilde", "bo")
  opened = broken_by(name, db => changes.open(edit db, signed(name), "oak", :fetch, ""))
  expect opened == if name == "bo" { rule } else { "" }
  expect broken_by(name, db => changes.swap_blotters(edit db, signed(name), "oak", "")) == opened
}

test "claiming to be the sample doesn't let the head rewrite a register that's in use" {
  erased = broken_by("hilde", db => {
    db.has_sample = true
    db.entries.remove(1)
  })

  expect erased == "nobody changes or erases an entry"
}

test "only the head loads the sample, into an empty register" {
  rule = "only the head loads the sample, into an empty register"
  expect broken_from(State {}, "hilde", db => { db.has_sample = true }) == ""
  expect broken_from(State {}, "ann", db => { db.has_sample = true }) == rule
  expect broken_by("hilde", db => { db.has_sample = true }) == rule
}

test "the sample's exception to the rules ends with the change that loads it" {
  backdated = broken_from(State { has_sample: true }, "hilde", db => {
    changes.add_press(edit db, signed("ingrid", morning), "oak", oak)
  })

  expect backdated == "an entry has its author's name and the server's time"
}

// Has the head make an edit that's fair, and then alter its entry before the rules see it.
fn broken_by_altering(
  make_edit: fn(edit State) fails calls.CallError,
  alter: fn(edit Entry),
) -> Text {
  expect broken_by("hilde", db => make_edit(edit db)) == ""
  broken_by("hilde", db => {
    make_edit(edit db)
    _ = db.entries.update(db.entries.size(), entry => alter(edit entry))
  })
}

fn broken_by_calling_it(event: Event, make_edit: fn(edit State) fails calls.CallError) -> Text {
  broken_by_altering(db => make_edit(edit db), entry => { entry.event = event })
}

const untrue = "an entry says just what changed"
const misfiled = "an entry is in just the histories that it belongs in"
const sea_atlas = BookDetails { ..atlas, title: "Sea atlas" }
const elm = PressDetails { ..oak, name: "Elm" }

test "a change to a book can't be filed as a note, or as another change" {
  lifted_as: Event = each(:noted, :marked_wet, :taken_out(:flat))
  expect broken_by_calling_it(lifted_as, db => changes.set_wet(edit db, hilde, "atlas", false))
    == untrue
}

test "a book's removal has to say so, and how it was found" {
  taken_as: Event = each(:noted, :mark_lifted, :inspected(:flat), :taken_out(:warped))
  expect broken_by_calling_it(taken_as, db => changes.take_out(edit db, hilde, "diary", :flat, ""))
    == untrue
}

test "a book's arrival has to say so, and whether it's too wet" {
  var before = workshop()
  changes.take_out(edit before, hilde, "diary", :flat, "")
  for (event, broken) in [
    (Event.put_in(true), ""),
    (Event.put_in(false), untrue),
    (Event.noted, untrue),
    (Event.started(Start { number: 1, plan: atlas.plan(), is_wet: true }), untrue),
    (Event.started(Start { number: 2, plan: atlas.plan(), is_wet: true }), untrue),
  ] {
    expect broken_from(before, "hilde", db => {
      changes.carry_on(edit db, hilde, "diary", "ash", true)
      _ = db.entries.update(db.entries.size(), it => { it.event = event })
    }) == broken
  }
}

test "a revision has what was there before, and what's there now" {
  (was, now) = each((sea_atlas, sea_atlas), (atlas, BookDetails { ..atlas, amount: 2 }))
  expect broken_by_calling_it(
    :book_changed(Revision { was, now }),
    db => changes.revise_book(edit db, hilde, "atlas", sea_atlas),
  ) == untrue
}

test "an entry can't say that something was done to a book when nothing was" {
  event: Event = each(
    :put_in(true),
    :taken_out(:flat),
    :marked_wet,
    :mark_lifted,
    :inspected(:warped),
    :book_changed(Revision { was: atlas, now: sea_atlas }),
    :book_changed(Revision { was: atlas, now: atlas }),
  )
  expect broken_by_calling_it(event, db => changes.note_book(edit db, hilde, "diary", "Hm."))
    == untrue
}

test "one entry can't hide a second change to its book or its press" {
  expect broken_by("hilde", db => {
    changes.revise_book(edit db, hilde, "atlas", sea_atlas)
    _ = db.books.update("atlas", it => {
      if edit it.stay is some(stay) { stay.is_wet = false }
    })
  }) == untrue

  expect broken_by("hilde", db => {
    changes.open(edit db, hilde, "oak", :fetch, "")
    _ = db.presses.update("oak", it => { it.last_turn = signed("ann") })
  }) == untrue
}

test "a change to a press can't be filed as a note, or as another change" {
  event: Event =
    each(:noted, :press_added, :retired, :restored, :press_changed(Revision { was: elm, now: elm }))
  expect broken_by_calling_it(event, db => changes.revise_press(edit db, hilde, "oak", elm))
    == untrue
}

test "a closing has the time that its press counts from" {
  wrong: Moment? = each(none, morning)
  expect broken_by_altering(
    db => changes.close(edit db, hilde, "ash", ""),
    entry => { entry.counts_from = wrong },
  ) == untrue
}

// Has the head swap the oak press's blotters, and then alter the press before the rules see it.
fn broken_by_swapping(alter: fn(edit Press)) -> Text {
  broken_by("hilde", db => {
    changes.swap_blotters(edit db, hilde, "oak", "")
    _ = db.presses.update("oak", press => alter(edit press))
  })
}

test "a swap leaves its press closed, with its clock as it was and its author's name on it" {
  expect broken_by_swapping(press => { press.stopwatch = press.stopwatch.stopped(noon) })
    == "an entry says what was done to the press"
  expect broken_by_swapping(press => { press.stopwatch.running_since = noon }) == "no clock jumps"
  expect broken_by_swapping(press => { press.last_turn = signed("ann", morning) }) == untrue
}

test "a swap is in the history of just the books inside" {
  wrong: List<Text> = each([], ["atlas", "diary"])
  expect broken_by_altering(
    db => changes.swap_blotters(edit db, hilde, "oak", ""),
    entry => { entry.book_ids = wrong },
  ) == misfiled
}

test "an entry can't say that a press was set up when it wasn't" {
  event: Event =
    each(:press_added, :retired, :restored, :press_changed(Revision { was: oak, now: elm }))
  expect broken_by_calling_it(event, db => changes.note_press(edit db, hilde, "oak", "Hm."))
    == untrue
}

// The oak press is open, and Ann's ledger has joined her atlas there.
fn shared_workshop() -> State {
  var db = workshop()
  changes.open(edit db, hilde, "oak", :load, "")
  put_in_new(edit db, signed("ann"), "ledger", "oak")
  db
}

type Deed = put_in | take_out | mark | revise | note_book | note_press | correct | set_up
type Slip = none_at_all | drops_a_book | adds_a_book | drops_the_press | names_another_press

fn perform(edit db: State, deed: Deed) {
  match deed {
    :put_in => put_in_new(edit db, hilde, "new", "oak")
    :take_out => changes.take_out(edit db, hilde, "ledger", :flat, "")
    :mark => changes.set_wet(edit db, hilde, "atlas", false)
    :revise => changes.revise_book(edit db, hilde, "atlas", sea_atlas)
    :note_book => changes.note_book(edit db, hilde, "atlas", "Hm.")
    :note_press => changes.note_press(edit db, hilde, "oak", "Hm.")
    :correct => changes.correct(edit db, hilde, db.entries.size(), "Hm.")
    :set_up => changes.revise_press(edit db, hilde, "oak", elm)
  }
}

test "each kind of entry is refused if it misses a history, or reaches one too many" {
  for deed in Deed.all {
    for slip in Slip.all {
      broken = broken_from(shared_workshop(), "hilde", db => {
        perform(edit db, deed)
        _ = db.entries.update(db.entries.size(), entry => match slip {
          :none_at_all => {}
          :drops_a_book => entry.book_ids.retain(id => id != "atlas")
          :adds_a_book => entry.book_ids.push("diary")
          :drops_the_press => entry.press_id = none
          :names_another_press => entry.press_id = "ash"
        })
      })

      expect broken == match (deed, slip) {
        (_, :none_at_all) | (:set_up, :drops_a_book) => ""
        (:mark | :revise, :drops_a_book) => "every change is recorded"
        (:set_up, :drops_the_press | :names_another_press) => "every change is recorded"
        else => misfiled
      }
    }
  }
}

test "a correction is of an entry that exists, and that isn't itself a correction" {
  var before = workshop()
  changes.correct(edit before, hilde, 1, "It's beech.")
  correction = before.entries.size()
  for (number, broken) in [(1, ""), (2, misfiled), (correction, misfiled), (99, misfiled)] {
    expect broken_from(before, "hilde", db => {
      changes.correct(edit db, hilde, 1, "It's elm.")
      _ = db.entries.update(db.entries.size(), it => { it.event = :corrected(number) })
    }) == broken
  }
}

test "an entry about a book has to name the book" {
  event: Event = each(:put_in(true), :taken_out(:flat), :marked_wet, :inspected(:flat))
  expect broken_by_calling_it(event, db => changes.note_press(edit db, hilde, "ash", "Hm."))
    == misfiled
}

const lining = Plan { stage: :lining, amount: 2, unit: :hours }

// Ann's atlas has come out damp, after three hours in the oak press.
fn atlas_is_out() -> State {
  var db = workshop()
  changes.open(edit db, hilde, "oak", :fetch, "")
  changes.take_out(edit db, hilde, "atlas", :damp, "")
  db
}

// Has the head start the atlas's next pressing, and then tamper before the rules see it.
fn broken_by_starting(tamper: fn(edit State)) -> Text {
  broken_from(atlas_is_out(), "hilde", db => {
    changes.start_pressing(edit db, hilde, "atlas", lining, "oak", false)
    tamper(edit db)
  })
}

test "not even the head changes or erases an earlier pressing" {
  rule = "nothing changes an earlier pressing"
  var before = atlas_is_out()
  changes.start_pressing(edit before, hilde, "atlas", lining, "oak", false)
  expect broken_from(before, "hilde", db => db.earlier_pressings.remove(("atlas", 1))) == rule
  expect broken_from(before, "hilde", db => {
    _ = db.earlier_pressings.update(("atlas", 1), it => { it.finding = :flat })
  }) == rule
}

test "a pressing ends only as the next starts, and is kept as it stood" {
  rule = "a pressing ends only as the next starts, and is kept as it stood"
  kept = EarlierPressing { plan: atlas.plan(), time_had: 3h, finding: :damp }
  expect broken_by_starting(db => db.earlier_pressings.put(("atlas", 1), kept)) == ""
  expect broken_by_starting(db => db.earlier_pressings.remove(("atlas", 1))) == rule
  expect broken_by_starting(db => db.earlier_pressings.put(("atlas", 2), kept)) == rule
  expect broken_by("hilde", db => db.earlier_pressings.put(("atlas", 1), kept)) == rule
  for altered in [
    EarlierPressing { ..kept, plan: lining },
    EarlierPressing { ..kept, time_had: 2h },
    EarlierPressing { ..kept, finding: :flat },
  ] {
    expect broken_by_starting(db => db.earlier_pressings.put(("atlas", 1), altered)) == rule
  }
}

test "a new pressing counts from zero" {
  expect broken_by_starting(db => {
    _ = db.books.update("atlas", it => { it.banked = 3h })
  }) == "no clock jumps"
}

test "a new pressing's entry has its number, its plan and its mark, and hides no other change" {
  start = Start { number: 2, plan: lining, is_wet: false }
  for (event, broken) in [
    (Event.started(start), ""),
    (Event.started(Start { ..start, number: 3 }), untrue),
    (Event.started(Start { ..start, plan: atlas.plan() }), untrue),
    (Event.started(Start { ..start, is_wet: true }), untrue),
    (Event.put_in(false), untrue),
  ] {
    expect broken_by_starting(db => {
      _ = db.entries.update(db.entries.size(), it => { it.event = event })
    }) == broken
  }

  expect broken_by_starting(db => {
    _ = db.books.update("atlas", it => { it.details.title = "Sea atlas" })
  }) == untrue
}

test "a book that came out warped doesn't carry on" {
  var before = atlas_is_out()
  changes.report(edit before, hilde, "atlas", :warped, "")
  expect broken_from(before, "hilde", db => changes.carry_on(edit db, hilde, "atlas", "oak", false))
    == "a book that came out warped doesn't carry on"
  expect broken_from(before, "hilde", db => {
    changes.start_pressing(edit db, hilde, "atlas", lining, "oak", false)
  }) == ""
}
