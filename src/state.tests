// These tests break each rule in `State.rules` on purpose. The mutations never do, so nothing else
// would notice if a rule were weakened or removed.
import ../share/book_details { BookDetails }
import ../share/press_details { PressDetails }
import ./changes

const morning = Moment.from_seconds(1_800_000_000)
const noon = morning + 3h
const oak = PressDetails { name: "Oak", capacity: 3 }
const atlas = BookDetails { title: "Atlas", cloth: :moss, amount: 1, unit: :days }

fn signed(name: Str, at: Moment = noon) -> Signature { Signature { member_id: name, name, at } }

fn put_in_new(edit db: State, signature: Signature, id: Str, press_id: Str) {
  changes.add_book(edit db, signature.member_id, id, atlas)
  changes.put_in(edit db, signature, id, press_id, true)
}

// Hilde is the head. Since this morning, Ann's atlas has been in the oak press, which is closed,
// and Bo's diary has filled the ash press, which is open. Both are marked as too wet.
fn workshop() -> State {
  var db = State {}
  for name in ["hilde", "ann", "bo"] { db.names.put(name, name) }
  changes.add_press(edit db, signed("hilde", morning), "oak", oak)
  changes.add_press(edit db, signed("hilde", morning), "ash", PressDetails {
    name: "Ash",
    capacity: 1,
  })

  put_in_new(edit db, signed("ann", morning), "atlas", "oak")
  put_in_new(edit db, signed("bo", morning), "diary", "ash")
  changes.close(edit db, signed("ann", morning), "oak", "")
  db
}

// Returns the first rule that this edit breaks if that person makes it at noon, or else "".
fn broken_by(name: Str, make_edit: fn(edit State) fails calls.CallError) -> Text {
  before = workshop()
  role: Role = if name == "hilde" { :head } else { :member }
  var after = copy before, tx = saved_state.fake_tx(name, noon, role.rank())
  make_edit(edit after)
  saved_state.run_rules(before, after, edit tx)
  tx.broken_rule.map(error => "{error.text()}") else ""
}

test "only the head names people" {
  expect broken_by("hilde", db => db.names.put("ann", "Ann")) == ""
  expect broken_by("ann", db => db.names.put("ann", "bo")) == "only the head names people"
}

test "not even the head changes or erases an entry" {
  rule = "nobody changes or erases an entry"
  expect broken_by("hilde", db => db.entries.remove(1)) == rule
  expect broken_by("hilde", db => {
    _ = db.entries.update(1, it => { it.note = "No." })
  }) == rule
}

test "not even the head deletes a press or a book" {
  expect broken_by("hilde", db => db.presses.remove("oak")) == "nobody deletes a press or a book"
  expect broken_by("hilde", db => db.books.remove("atlas")) == "nobody deletes a press or a book"
}

test "only the head sets up presses" {
  rule = "only the head sets up presses"
  expect broken_by("hilde", db => changes.add_press(edit db, signed("hilde"), "elm", oak)) == ""
  expect broken_by("ann", db => changes.add_press(edit db, signed("ann"), "elm", oak)) == rule
  expect broken_by("ann", db => changes.set_retired(edit db, signed("ann"), "oak", true)) == rule
}

test "an entry has its author's name and the server's time" {
  forged =
    each(signed("ann"), signed("hilde", morning), Signature { ..signed("hilde"), name: "ann" })
  expect broken_by("hilde", db => changes.add_press(edit db, forged, "elm", oak))
    == "an entry has its author's name and the server's time"
}

test "every change is recorded" {
  expect broken_by("hilde", db => {
    _ = db.presses.update("oak", it => { it.is_retired = true })
  }) == "every change is recorded"

  expect broken_by("ann", db => {
    _ = db.books.update("atlas", it => { it.finding = :flat })
  }) == "every change is recorded"
}

test "an entry says what was done to the press" {
  (rule, ann) = ("an entry says what was done to the press", signed("ann"))
  expect broken_by("ann", db => changes.open(edit db, ann, "oak", :fetch, "")) == ""
  expect broken_by("ann", db => changes.open(edit db, ann, "ash", :fetch, "")) == rule
  expect broken_by("ann", db => changes.change_blotters(edit db, ann, "oak", "")) == rule
  expect broken_by("ann", db => changes.close(edit db, ann, "oak", "")) == rule
  expect broken_by("ann", db => changes.tighten(edit db, ann, "ash", "")) == rule

  opened_quietly = broken_by("ann", db => {
    changes.open(edit db, ann, "oak", :fetch, "")
    _ = db.entries.update(db.entries.size(), it => { it.event = :press_added })
  })

  expect opened_quietly == rule
}

test "a press's clock doesn't jump" {
  jumped = broken_by("ann", db => {
    changes.open(edit db, signed("ann"), "oak", :fetch, "")
    _ = db.presses.update("oak", it => { it.stopwatch.banked += each(1m, -1m) })
  })

  expect jumped == "no clock jumps"
}

test "a book's clock doesn't jump" {
  jumped = broken_by("bo", db => {
    changes.take_out(edit db, signed("bo"), "diary", :flat, "")
    _ = db.books.update("diary", it => { it.banked += each(1m, -1m) })
  })

  expect jumped == "no clock jumps"
}

test "only its owner or the head changes a book" {
  rule = "only its owner or the head changes a book"
  for name in ["bo", "hilde", "ann"] {
    taken = broken_by(name, db => changes.take_out(edit db, signed(name), "diary", :flat, ""))
    expect taken == if name == "ann" { rule } else { "" }
    expect broken_by(name, db => {
      _ = db.books.update("diary", it => { it.owner_id = "ann" })
    }) == rule
  }
}

test "work on a press is in the history of just the books inside" {
  wrong: List<Text> = each([], ["diary"], ["atlas", "diary"])
  misfiled = broken_by("bo", db => {
    changes.tighten(edit db, signed("bo"), "oak", "")
    _ = db.entries.update(db.entries.size(), it => { it.book_ids = wrong })
  })

  expect misfiled == "work on a press is in the history of just the books inside"
}

test "books go in and out only while a press is open" {
  (rule, ann) = ("books go in and out only while a press is open", signed("ann"))
  expect broken_by("ann", db => changes.take_out(edit db, ann, "atlas", :flat, "")) == rule
  expect broken_by("ann", db => put_in_new(edit db, ann, "new", "oak")) == rule
}

test "a press has room for its books" {
  (rule, hilde) = ("a press has room for its books", signed("hilde"))
  expect broken_by("hilde", db => put_in_new(edit db, hilde, "new", "ash")) == rule
  expect broken_by("hilde", db => changes.set_retired(edit db, hilde, "ash", true)) == rule
}

test "only its owner or the head opens a press on a book that's too wet" {
  rule = "only its owner or the head opens a press on a book that's too wet"
  name = each("ann", "hilde", "bo")
  opened = broken_by(name, db => changes.open(edit db, signed(name), "oak", :fetch, ""))
  expect opened == if name == "bo" { rule } else { "" }
}

test "claiming to be the sample doesn't let the head rewrite a register that's in use" {
  erased = broken_by("hilde", db => {
    db.has_sample = true
    db.entries.remove(1)
  })

  expect erased == "nobody changes or erases an entry"
}
