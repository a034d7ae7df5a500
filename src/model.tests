// Plays random days in a bindery against the real server, beside a slow and obvious model that
// keeps a clock for each book. They have to agree on every refusal, clock and history.
import random
import server/scenarios { TestClient, kill, start, wait }
import ../share/spans
import ./account { joined, signed_in }
import ./book_work { fetch, mark, minutes_pressed, put_in }
import ./history
import ./main { play }
import ./press_setup { add_press }
import ./press_work { close_press, look, open_press }
import ./presses
import ./story

type Deed = open | close | blotters | tighten | put_in | put_back | take_out | toggle_wet | wait

const head = 2  // The people are 0, 1 and 2.
const capacity = 3

data ModelBook {
  id: Text,
  owner: Int,
  press: Int?,
  is_wet: Bool,
  minutes: Int = 0,
  felt: List<Deed> = [],
}

data Model { is_closed: List<Bool> = [false, false], books: List<ModelBook> = [] }
data Step { deed: Deed, person: Int, press: Int, book: Int, is_wet: Bool }

fn Model.allows(self, step: Step) -> Bool {
  inside = @books.filter(book => book.press == step.press)
  is_closed = @is_closed[step.press]
  has_room = not is_closed and inside.size < capacity
  match step.deed {
    :wait => true
    :open => is_closed
      and (step.person == head or inside.all(book => not book.is_wet or book.owner == step.person))
    :tighten => is_closed
    :close | :blotters => not is_closed
    :put_in => has_room
    :put_back => @may_handle(step) and @books[step.book].press is none and has_room
    :take_out =>
      @may_handle(step) and @books[step.book].press is some(press) and not @is_closed[press]
    :toggle_wet => @may_handle(step) and @books[step.book].press is not none
  }
}

fn Model.may_handle(self, step: Step) -> Bool {
  step.person == head or @books[step.book].owner == step.person
}

fn Model.apply(edit self, step: Step, new_id: Str) {
  match step.deed {
    :wait => {
      for edit book in @books {
        if book.press is some(press) and @is_closed[press] { book.minutes += 7 }
      }
    }
    :open | :close | :blotters | :tighten => {
      @is_closed[step.press] = step.deed is :close | :tighten
      for edit book in @books {
        if book.press == step.press { book.felt.push(step.deed) }
      }
    }
    :put_in => @books.push(ModelBook {
      id: new_id,
      owner: step.person,
      press: step.press,
      is_wet: step.is_wet,
    })
    :put_back => {
      @books[step.book].press = step.press
      @books[step.book].is_wet = step.is_wet
    }
    :take_out => @books[step.book].press = none
    :toggle_wet => @books[step.book].is_wet = not @books[step.book].is_wet
  }
}

// Does the step on the server, and returns the id of any new book.
fn perform(step: Step, member: TestClient, press_id: Str, book: ModelBook) -> Text {
  match step.deed {
    :wait => wait(7m)
    :open => open_press(member, press_id)
    :close => close_press(member, press_id)
    :blotters => member.send(Server.press_work.change_blotters(look(member, press_id), ""))
    :tighten => member.send(Server.press_work.tighten(look(member, press_id), ""))
    :put_in => return put_in(member, press_id, "Book", is_wet: step.is_wet)
    :put_back => member.send(Server.book_work.put_back(press_id, book.id, step.is_wet))
    :take_out => fetch(member, book.id)
    :toggle_wet => mark(member, book.id, not book.is_wet)
  }

  ""
}

fn check_book(member: TestClient, book: ModelBook) {
  expect minutes_pressed(member, book.id) == book.minutes

  oldest_first = member.send(Server.history.of_book(book.id)).reversed()
  felt = oldest_first.filter_map(entry => match entry.event {
    :opened(_) => some(Deed.open)
    :closed => some(Deed.close)
    :blotters_changed => some(Deed.blotters)
    :tightened => some(Deed.tighten)
    else => none
  })

  expect felt == book.felt

  // The story is worked out from the history alone, so this shows that the two agree.
  told = member.send(Server.story.of_book(book.id))
  now = member.send(Server.presses.server_time())
  expect (spans.total(told.spans, :pressed, now) + 30s) / 1m == book.minutes
  expect told.openings.size == book.felt.count(deed => deed is :open)
}

test "the server agrees with a plain model, through a restart" with scenarios {
  set_time_limit(3m)
  seed = each(0..4)
  play(() => {
    people = [joined("ann"), joined("bo"), signed_in("admin")]
    press_ids = [add_press("Oak", capacity), add_press("Iron", capacity)]
    var model = Model {}, rng = random.new(seed)
    model.books.push(ModelBook {
      id: put_in(people[0], press_ids[0], "Book"),
      owner: 0,
      press: 0,
      is_wet: false,
    })

    for count in 0..200 {
      step = Step {
        deed: Deed.all[rng.below(Deed.all.size)],
        person: rng.below(3),
        press: rng.below(2),
        book: rng.below(model.books.size),
        is_wet: rng.below(2) == 0,
      }

      done: Text? = perform(
        step,
        people[step.person],
        press_ids[step.press],
        model.books[step.book],
      ) catch refusal {
        expect refusal.kind is :forbidden | :invalid
        none
      }

      expect (done is not none) == model.allows(step)
      if done is some(new_id) { model.apply(step, new_id) }
      if count == 100 {
        kill()
        start([])
      }
    }

    for book in model.books { check_book(people[1], book) }
  })
}
