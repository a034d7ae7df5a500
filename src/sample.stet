// Five made-up days in a bindery, for the head to load into an empty register. They include a
// warped board to look into, a book that's too wet, and a press that has been left open.
import calls
import server/backend { Staff, Tx }
import ../share/book_details { BookDetails, Cloth, Finding, Stage, TimeUnit }
import ../share/events { Reason }
import ../share/press_details { PressDetails }
import ./changes
import ./records { Signature }
import ./state { State }

table Binder | full_name: Str {
  ingrid     | "Ingrid Holm"
  marta      | "Marta Okafor"
  tomas      | "Tomás Reyes"
  dev        | "Dev Patel"
}

table Press | title: Str           | capacity: Int {
  standing  | "Big Standing Press" | 6
  nipper    | "Iron Nipper"        | 3
  oak       | "Little Oak"         | 4
  window    | "Window Press"       | 3
}

table Book | title: Str                   | cloth: Cloth | amount: Int | unit: TimeUnit | stage: Stage {
  flora    | "Flora of the Fens"          | :moss        | 3           | :days          | :casing_in
  ledger   | "Harbor Ledger, 1911"        | :oxblood     | 4           | :days          | :flattening
  album    | "Wedding Album"              | :plum        | 6           | :days          | :covering
  sonnets  | "Sonnets in Quarter Leather" | :indigo      | 2           | :days          | :covering
  recipes  | "Nan's Recipes"              | :ochre       | 36          | :hours         | :lining
  atlas    | "Atlas of Tides"             | :teal        | 24          | :hours         | :casing_in
  sketches | "Coptic Sketchbook"          | :rust        | 8           | :hours         | :nipping
  thesis   | "Thesis on Lichens"          | :slate       | 2           | :days          | :casing_in
  psalter  | "Pocket Psalter"             | :oxblood     | 12          | :hours         | :lining
}

type Deed =
  | put_in(Book)
  | put_in_wet(Book)
  | take_out(Book, Finding)
  | lift_mark(Book)
  | open(Reason)
  | change_blotters
  | close
  | tighten
  | correct_opening  // It corrects the latest opening.

data Step { ago: Duration, binder: Binder, press: Press, deed: Deed, note: Text }

fn step(ago: Duration, binder: Binder, press: Press, deed: Deed, note: Str = "") -> Step {
  Step { ago, binder, press, deed, note }
}

const steps: List<Step> = [
  step(104h + 9m, :tomas, :standing, :put_in(:ledger)),
  step(104h + 4m, :marta, :standing, :put_in_wet(:flora)),
  step(104h, :marta, :standing, :close),
  step(102h + 20m, :marta, :standing, :lift_mark(:flora)),
  step(101h + 45m, :dev, :standing, :open(:load), "Only for a minute."),
  step(101h + 41m, :dev, :standing, :put_in(:album)),
  step(97h + 5m, :tomas, :standing, :close, "Found it standing open."),
  step(96h + 30m, :dev, :standing, :correct_opening, "I was called away and forgot it. Sorry."),
  step(79h + 12m, :marta, :standing, :open(:blotters)),
  step(79h + 6m, :marta, :standing, :change_blotters, "The ones by the Flora were soaked."),
  step(79h, :marta, :standing, :close),
  step(55h, :ingrid, :standing, :tighten, "A quarter turn."),
  step(50h + 3m, :ingrid, :oak, :put_in(:psalter)),
  step(50h, :ingrid, :oak, :close),
  step(30h + 10m, :ingrid, :oak, :open(:fetch)),
  step(30h + 8m, :ingrid, :oak, :take_out(:psalter, :flat)),
  step(30h + 4m, :dev, :oak, :put_in(:thesis)),
  step(30h, :dev, :oak, :close),
  step(22h + 18m, :marta, :standing, :open(:fetch)),
  step(22h + 15m, :marta, :standing, :take_out(:flora, :warped), "The front board cups by 3 mm."),
  step(22h + 8m, :marta, :standing, :put_in(:sonnets)),
  step(22h + 3m, :ingrid, :standing, :put_in(:recipes)),
  step(22h, :ingrid, :standing, :close),
  step(3h + 6m, :tomas, :nipper, :put_in(:sketches)),
  step(3h + 3m, :marta, :nipper, :put_in_wet(:atlas)),
  step(3h, :marta, :nipper, :close),
  step(26m, :dev, :oak, :open(:blotters)),
  step(21m, :dev, :oak, :change_blotters),
]

export mutation load(_: Staff, edit db: State, edit tx: Tx) {
  if db.has_sample or not db.is_empty() {
    fail calls.invalid("The sample can be loaded only into an empty register.")
  }

  for binder in Binder.all { db.names.put(id_of(binder.name), binder.full_name) }
  for press in Press.all {
    details = PressDetails { name: press.title, capacity: press.capacity }
    changes.add_press(edit db, signature(:ingrid, tx.now - 120h), id_of(press.name), details)
  }

  for next in steps {
    replay(edit db, next, signature(next.binder, tx.now - next.ago))
  }

  db.has_sample = true
}

fn id_of(name: Str) -> Text { "sample-{name}" }

fn signature(binder: Binder, at: Moment) -> Signature {
  Signature { member_id: id_of(binder.name), name: binder.full_name, at }
}

fn replay(edit db: State, next: Step, signed: Signature) {
  (press_id, note) = (id_of(next.press.name), next.note)
  match next.deed {
    :put_in(book) | :put_in_wet(book) => {
      details = BookDetails {
        title: book.title,
        cloth: book.cloth,
        amount: book.amount,
        unit: book.unit,
        stage: book.stage,
      }

      is_wet = next.deed is :put_in_wet(_)
      changes.put_in_new(edit db, signed, id_of(book.name), details, press_id, is_wet)
    }
    :take_out(book, finding) => changes.take_out(edit db, signed, id_of(book.name), finding, note)
    :lift_mark(book) => changes.set_wet(edit db, signed, id_of(book.name), false)
    :open(reason) => changes.open(edit db, signed, press_id, reason, note)
    :change_blotters => changes.change_blotters(edit db, signed, press_id, note)
    :close => changes.close(edit db, signed, press_id, note)
    :tighten => changes.tighten(edit db, signed, press_id, note)
    :correct_opening => changes.correct(edit db, signed, latest_opening(db), note)
  }
}

fn latest_opening(db: State) -> Int {
  for row in db.entries.all().reversed() {
    if row.value().event is :opened(_) { return row.key() }
  }

  panic("the sample corrects only an opening that it has made")
}
