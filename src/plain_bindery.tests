// A slow and obvious bindery, written from NOTES.md, for model.tests to compare the server with.
// Each book has its own clock, and each book and press has a paper slip with its entries' numbers.
import ../share/book_details { BookDetails, Finding, Plan }
import ../share/events { Event, Reason, Revision, Start }
import ../share/press_details { PressDetails }

pub const head = 2  // The people are 0, 1 and 2.
pub const one_wait = 7m

pub type Deed =
  | open
  | close
  | blotters
  | swap
  | tighten
  | put_in
  | carry_on
  | start_pressing
  | take_out
  | toggle_wet
  | wait
  | revise_book
  | report
  | note_book
  | note_press
  | correct
  | add_press
  | revise_press
  | toggle_retired
  | rename_person

// Each deed uses the fields that it needs. `renamed`, `press`, `book` and `line` are positions in
// the Model.
pub data Step {
  deed: Deed,
  person: Int,
  renamed: Int,
  name: Text,
  press: Int,
  book: Int,
  line: Int,
  is_wet: Bool,
  is_stale: Bool,  // It was begun before the book's latest pressing started.
  reason: Reason,
  finding: Finding,
  words: Text,
  book_details: BookDetails,
  press_details: PressDetails,
}

// `minutes` is the time that it has had, and `openings` are numbers of entries.
pub data ModelPressing {
  plan: Plan,
  finding: Finding? = none,
  minutes: Int = 0,
  loose_minutes: Int = 0,
  openings: List<Int> = [],
  blotter_changes: Int = 0,
  presses: List<Int> = [],          // one for each closing
  opening_minutes: List<Int> = [],  // how long each opening lasted
  is_opened: Bool = false,          // The last of its openings is still going on.
  reported_at: Int = 0,             // how many lines there were before its report
}

// `minutes` is its total, which is counted apart from its pressings' times.
pub data ModelBook {
  id: Text,
  owner: Int,
  details: BookDetails,
  press: Int? = none,
  is_wet: Bool = false,
  pressings: List<ModelPressing> = [],
  minutes: Int = 0,
  slip: List<Int> = [],
}

pub fn ModelBook.latest(self) -> edit ModelPressing { @pressings[@pressings.size - 1] }

fn plan_in(details: BookDetails) -> Plan {
  Plan { stage: details.stage, amount: details.amount, unit: details.unit }
}

pub data ModelPress {
  id: Text,
  details: PressDetails,
  is_closed: Bool = false,
  is_retired: Bool = false,
  stack: List<Int> = [],  // from the bottom up
  slip: List<Int> = [],
}

// `waits` is how many waits had passed when it was written.
pub data Line { person: Int, author: Text, waits: Int, event: Event, note: Text, subject: Int? }

pub data Model {
  names: List<Text> = ["ann", "bo", "Workshop head"],
  presses: List<ModelPress> = [],
  books: List<ModelBook> = [],
  lines: List<Line> = [],
  waits: Int = 0,
}

pub fn Model.allows(self, step: Step) -> Bool {
  (press, book, is_head) = (@presses[step.press], @books[step.book], step.person == head)
  is_open = not press.is_closed and not press.is_retired
  is_closed = press.is_closed and not press.is_retired
  has_room = is_open and press.stack.size < press.details.capacity
  may_handle = is_head or book.owner == step.person
  name = step.press_details.name.lower_ascii()
  namesake = @presses.find_where(it => it.details.name.lower_ascii() == name)
  match step.deed {
    :wait | :note_book | :note_press => true
    :open | :swap => is_closed
      and (is_head or press.stack.all(i => not @books[i].is_wet or @books[i].owner == step.person))
    :tighten => is_closed
    :close | :blotters => is_open
    :put_in => has_room
    :carry_on => may_handle and book.press is none and has_room and book.latest().finding != :warped
    :start_pressing => may_handle and book.press is none and has_room
    :take_out => may_handle and book.press is some(its) and not @presses[its].is_closed
    :toggle_wet => may_handle and book.press is not none
    :revise_book => may_handle and not step.is_stale
    :report => may_handle and not step.is_stale and book.press is none
    :correct => @lines[step.line].event is not :corrected(_)
    :add_press => is_head and namesake is none
    :revise_press => is_head
      and (namesake is none or namesake == step.press)
      and press.stack.size <= step.press_details.capacity
    :toggle_retired => is_head and press.stack.is_empty()
    :rename_person => is_head and @owners_of(step.name).all(owner => owner == step.renamed)
  }
}

// Everyone who has this name or has written under it.
fn Model.owners_of(self, name: Str) -> List<Int> {
  today = List.filled_by(@names.size, person => (person, copy @names[person]))
  earlier = @lines.map(line => (line.person, copy line.author))
  (today + earlier).filter(it => it.1.equals_no_case_ascii(name)).map(it => it.0)
}

// Who the register says wrote the line.
pub fn Model.credit(self, line: Line) -> Text {
  today = @names[line.person]
  if today == line.author { today } else { "{line.author} (now {today})" }
}

// Who last closed or opened the press, if anyone has.
pub fn Model.turned_by(self, press: ModelPress) -> Text? {
  number = try press.slip.last_where(number => {
    @lines[number - 1].event is :closed | :opened(_) | :blotters_swapped
  })

  @credit(@lines[number - 1])
}

// `new_id` is what the server called a new book or press.
pub fn Model.apply(edit self, step: Step, new_id: Str) {
  match step.deed {
    :wait => {
      @waits += 1
      for edit book in @books {
        press = book.press else continue
        if @presses[press].is_closed {
          book.minutes += one_wait / 1m
          book.latest().minutes += one_wait / 1m
        } else {
          edit pressing = book.latest()
          pressing.loose_minutes += one_wait / 1m
          if pressing.is_opened {
            pressing.opening_minutes[pressing.openings.size - 1] += one_wait / 1m
          }
        }
      }
    }
    :open => {
      @presses[step.press].is_closed = false
      @write_at_press(step, :opened(step.reason))
      number = @lines.size
      for book in @presses[step.press].stack {
        edit pressing = @books[book].latest()
        pressing.openings.push(number)
        pressing.opening_minutes.push(0)
        pressing.is_opened = true
      }
    }
    :close => {
      @presses[step.press].is_closed = true
      @write_at_press(step, :closed)
      for book in @presses[step.press].stack {
        @books[book].latest().presses.push(step.press)
        @books[book].latest().is_opened = false
      }
    }
    :blotters => {
      @write_at_press(step, :blotters_changed)
      for book in @presses[step.press].stack { @books[book].latest().blotter_changes += 1 }
    }
    :swap => {
      @write_at_press(step, :blotters_swapped)
      number = @lines.size
      for book in @presses[step.press].stack {
        edit pressing = @books[book].latest()
        pressing.blotter_changes += 1
        pressing.openings.push(number)
        pressing.opening_minutes.push(0)
      }
    }
    :tighten => @write_at_press(step, :tightened)
    :note_press => @write_at_press(step, :noted)
    :put_in => {
      @books.push(ModelBook { id: new_id, owner: step.person, details: step.book_details })
      @start_pressing(step, @books.size - 1)
    }
    :carry_on => @put_in(step, step.book, :put_in(step.is_wet))
    :start_pressing => @start_pressing(step, step.book)
    :take_out => @take_out(step)
    :toggle_wet => {
      is_wet = not @books[step.book].is_wet
      @books[step.book].is_wet = is_wet
      @write_for_book(step, if is_wet { :marked_wet } else { :mark_lifted }, "")
    }
    :revise_book => {
      (was, now) = (@books[step.book].details, step.book_details)
      if was != now {
        @write_for_book(step, :book_changed(Revision { was, now }), "")
      }

      @books[step.book].details = now
      @books[step.book].latest().plan = plan_in(now)
    }
    :report => {
      @report(step)
      @write_for_book(step, :inspected(step.finding), step.words)
    }
    :note_book => @write_for_book(step, :noted, step.words)
    :correct => @correct(step)
    :add_press => {
      number = @write(step, :press_added, "")
      @presses.push(ModelPress { id: new_id, details: step.press_details, slip: [number] })
    }
    :revise_press => {
      (was, now) = (@presses[step.press].details, step.press_details)
      if was != now { @write_set_up(step, :press_changed(Revision { was, now })) }
      @presses[step.press].details = now
    }
    :toggle_retired => {
      is_retired = not @presses[step.press].is_retired
      @presses[step.press].is_retired = is_retired
      @write_set_up(step, if is_retired { :retired } else { :restored })
    }
    :rename_person => @names[step.renamed] = step.name
  }
}

fn Model.start_pressing(edit self, step: Step, book: Int) {
  (title, cloth) = (copy @books[book].details.title, @books[book].details.cloth)
  @books[book].details = BookDetails { ..step.book_details, title, cloth }
  plan = plan_in(step.book_details)
  @books[book].pressings.push(ModelPressing { plan })
  start = Start { number: @books[book].pressings.size, plan, is_wet: step.is_wet }
  @put_in(step, book, :started(start))
}

fn Model.put_in(edit self, step: Step, book: Int, event: Event) {
  @books[book] = ModelBook { ..@books[book], press: step.press, is_wet: step.is_wet }
  @books[book].latest().finding = none
  @presses[step.press].stack.push(book)
  @file_in_press(step.press, @write(step, event, "", subject: book))
}

fn Model.take_out(edit self, step: Step) {
  book = copy @books[step.book]
  press = book.press else panic("it isn't in a press")
  @books[step.book] = ModelBook { ..book, press: none, is_wet: false }
  @books[step.book].latest().is_opened = false
  @report(step)
  @file_in_press(press, @write(step, :taken_out(step.finding), step.words, subject: step.book))
  @presses[press].stack.retain(other => other != step.book)
}

fn Model.report(edit self, step: Step) {
  @books[step.book].latest().finding = step.finding
  @books[step.book].latest().reported_at = @lines.size
}

fn Model.correct(edit self, step: Step) {
  original = step.line + 1
  number = @write(step, :corrected(original), step.words, subject: @lines[step.line].subject)
  for edit book in @books {
    if book.slip.has(original) { book.slip.push(number) }
  }

  for edit press in @presses {
    if press.slip.has(original) { press.slip.push(number) }
  }
}

// Returns the new entry's number.
fn Model.write(edit self, step: Step, event: Event, note: Str, subject: Int? = none) -> Int {
  person = step.person
  @lines.push(Line { person, author: @names[person], waits: @waits, event, note, subject })
  @lines.size
}

fn Model.write_at_press(edit self, step: Step, event: Event) {
  @file_in_press(step.press, @write(step, event, step.words))
}

fn Model.write_for_book(edit self, step: Step, event: Event, note: Str) {
  number = @write(step, event, note, subject: step.book)
  @books[step.book].slip.push(number)
  if @books[step.book].press is some(press) { @presses[press].slip.push(number) }
}

fn Model.write_set_up(edit self, step: Step, event: Event) {
  number = @write(step, event, "")
  @presses[step.press].slip.push(number)
}

fn Model.file_in_press(edit self, press: Int, number: Int) {
  @presses[press].slip.push(number)
  for book in @presses[press].stack { @books[book].slip.push(number) }
}
