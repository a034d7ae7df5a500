// The time that the page reads stopwatches by. It's the server's time, plus however long ago that
// was heard, so that a device whose own clock is wrong doesn't call a book ready too soon.
import ../../src/presses

const tick = 5s
const time_between_checks = 5m

// How far `now` may be behind the server's clock. An answer can be half of that old when it comes.
pub const slack = 1m

// `now` means nothing until `is_set`, so the layout draws no screen before then.
pub var now = Moment.epoch()
pub live is_set = @latest is not none

// How often `now` has come into doubt. Only the answer to a later question settles a doubt.
pub var doubts = 0
pub live is_catching_up = @latest is some(check) and check.doubts < @doubts

data Check { server_time: Moment, heard_at: MonotonicTime, doubts: Int }

var latest: Check? = none
var device_clocks = (Clock.now(), Clock.monotonic())  // as they stood at the last `advance`
var doubted_dates = Set<Moment>()

// This never returns.
pub fn keep_time() {
  loop {
    advance()
    await sleep(tick)
  }
}

// Nor does this. Start it again at each new doubt.
pub fn follow_server() {
  loop {
    // If the server can't be reached, the page says so by itself, and the last check will do.
    is_heard = await ask_server() catch _ { false }
    await sleep(if is_heard { time_between_checks } else { tick })
  }
}

fn ask_server() -> Bool {
  (asked_at, doubts_then) = (Clock.monotonic(), @doubts)
  server_time = await Server.presses.server_time()
  heard_at = Clock.monotonic()
  if heard_at - asked_at > slack / 2 { return false }
  @latest = Check { server_time, heard_at, doubts: doubts_then }
  advance()
  true
}

// The monotonic clock may stop while a device sleeps, which shows as a jump in its other clock.
fn advance() {
  (time_of_day, monotonic) = (Clock.now(), Clock.monotonic())
  jump = (time_of_day - @device_clocks.0) - (monotonic - @device_clocks.1)
  if jump.abs() > tick { @doubts += 1 }
  @device_clocks = (time_of_day, monotonic)
  if @latest is some(check) { @now = check.server_time + (monotonic - check.heard_at) }
}

// Draws a screen's results, but keeps to the last ones while `now` is in doubt, so that new work is
// never drawn at an old time. `dates` are the times in them that the screen counts from. If one is
// still to come, either `now` is behind or the server's clock has gone back, so the server is
// asked.
pub view InStep<T: Copy + Equal + Owned>(results: T, dates: List<Moment>, screen: view(T)) {
  var shown: T? = none

  task take_results {
    restart on results, @is_catching_up

    advance()
    if @is_catching_up { return }
    for date in dates {
      if date > @now + slack and @doubted_dates.add(date) { @doubts += 1 }
    }

    if not @is_catching_up { @shown = results }
  }

  if @shown is some(shown) { screen(shown) }
}
