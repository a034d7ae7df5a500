// The time that the page reads stopwatches by. It's the server's time, plus however long ago that
// was heard, so that a device whose own clock is wrong doesn't call a book ready too soon.
import ../../src/presses

const tick = 5s
const time_between_checks = 5m

// `now` means nothing until `is_set`, so the layout draws no screen before then.
pub var now = Moment.epoch()
pub var is_set = false

data Check { server_time: Moment, heard_at: MonotonicTime, device_time: Moment }

// This never returns.
pub fn follow_server() {
  var latest: Check? = none
  loop {
    if latest is not some(check) or is_stale(check) {
      // If the server can't be reached, the page says so by itself, and the last check will do.
      latest = await ask_server() catch _ { latest }
    }

    if latest is some(check) {
      @now = check.server_time + (Clock.monotonic() - check.heard_at)
      @is_set = true
    }

    await sleep(tick)
  }
}

fn ask_server() -> Check? {
  server_time = await Server.presses.server_time()
  Check { server_time, heard_at: Clock.monotonic(), device_time: Clock.now() }
}

// The monotonic clock may stop while a device sleeps, which shows as a jump in its other clock.
fn is_stale(check: Check) -> Bool {
  elapsed = Clock.monotonic() - check.heard_at
  elapsed >= time_between_checks or (Clock.now() - check.device_time - elapsed).abs() > tick
}
