// The time that the page reads stopwatches by. It follows the server's clock, so that a device
// whose own is wrong doesn't call a book ready too soon.
import ../../src/presses

const tick = 5s
const ticks_between_checks = 60

pub var now = Clock.now()

// This never returns.
pub fn follow_server() {
  var offset = 0s
  loop {
    // If the server can't be reached, the page says so by itself, and the last offset will do.
    server_time: Moment? = await Server.presses.server_time() catch _ { none }
    if server_time is some(time) { offset = time - Clock.now() }
    for _ in 0..ticks_between_checks {
      @now = Clock.now() + offset
      await sleep(tick)
    }
  }
}
