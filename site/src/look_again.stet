// Stops someone's next click if what they're about to act on has changed, so that they look again.
// `calls.deciding_on` can't do that here, since it misses a change that `clock.InStep` has held
// back, or that was undone during a sleep. This goes by the `Alterations` that are drawn.
//
// A click is stopped by sending something that the server is sure to refuse. So a change stops it
// in the same words whichever side notices, and Stet drops the rest of a double click.
import calls { CallError, Seen }
import ../../src/alterations { Alterations }
import ../../src/books { Placement, ShownBook }
import ../../src/presses { Contents, ShownPress }
import ./clock

pub helper deciding_on_book(book: ShownBook) {
  live watch = watching(book.alterations)

  pub fn send(save: fn(Seen<Placement>) fails CallError) {
    has_news = await @watch.has_news(() => (await Server.books.one(book.id)).alterations)
    seen = if has_news { nowhere(book.id) } else { book.placement }

    // allow(unchecked-edit): `has_news` is the check.
    await @watch.send(() => await save(Seen.of(seen)))
  }
}

pub helper deciding_on_press(press: ShownPress) {
  live watch = watching(press.alterations)

  pub fn send(save: fn(Seen<Contents>) fails CallError) {
    has_news = await @watch.has_news(() => (await Server.presses.one(press.id)).alterations)
    seen = if has_news {
      Contents { ..press.contents, books: [nowhere("")] }
    } else {
      press.contents
    }

    // allow(unchecked-edit): `has_news` is the check.
    await @watch.send(() => await save(Seen.of(seen)))
  }
}

// No book in a press ever matches this.
fn nowhere(book_id: Str) -> Placement { Placement { book_id, entry_number: none, is_wet: false } }

helper watching(drawn: Alterations) {
  var looked_at = drawn
  var refusals = 0

  // Any refusal has them look again. Unlike a handler, a task sees what came with it.
  task look_again {
    restart on @refusals

    @looked_at = drawn
  }

  // What they do on this page is no news to them, unlike what they do on another device.
  task pass_own_work {
    restart on drawn.by_me

    if @saves_under_way > 0 or expect_own_work.running { @looked_at.by_me = drawn.by_me }
  }

  // While the page is catching up, there may be more than it has drawn.
  pub fn has_news(ask_server: fn() -> Alterations fails CallError) -> Bool {
    drawn != @looked_at or (clock.is_catching_up and await ask_server() != drawn)
  }

  pub fn send(save: fn() fails CallError) {
    await as_own_work(save) catch error {
      if error.kind is :invalid | :forbidden { @refusals += 1 }
      fail error
    }
  }
}

var saves_under_way = 0

fn as_own_work(save: fn() fails CallError) {
  @saves_under_way += 1
  on_exit(() => @saves_under_way -= 1)
  await save()
  expect_own_work()
}

// Call this once some work has been saved. It runs until that has been drawn.
pub action expect_own_work() {
  restart if running

  // Each sleep lets the page draw. The reply itself may be what starts it catching up.
  await sleep(0s)
  await until not clock.is_catching_up
  await sleep(0s)
}
