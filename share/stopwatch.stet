// Counts pressing time. Each press has a stopwatch that runs while it's closed, and a book's time
// is worked out from that. The page uses the same code to keep its figures moving.
import time

pub data Stopwatch { banked: time.Milliseconds = 0s, running_since: Moment? = none }

pub fn Stopwatch.is_running(self) -> Bool { @running_since is not none }

pub fn Stopwatch.reading(self, now: Moment) -> Duration {
  claim if @running_since is none { result == @banked }
  claim if @running_since is some(since) and since <= now { result == @banked + (now - since) }

  // Even if the server's clock is set back, no book loses time that it had banked.
  claim result >= @banked

  since = @running_since else return @banked
  @banked + max(now - since, 0s)
}

pub fn Stopwatch.started(self, now: Moment) -> Stopwatch {
  claim result.reading(now) == @reading(now) and result.running_since == now

  Stopwatch { banked: @reading(now), running_since: now }
}

pub fn Stopwatch.stopped(self, now: Moment) -> Stopwatch {
  claim every later: Moment { result.reading(later) == @reading(now) }

  Stopwatch { banked: @reading(now) }
}

test "it counts just the time for which it ran" {
  start = Moment.epoch()
  watch = Stopwatch {}.started(start + 1h).stopped(start + 3h).started(start + 10h)
  expect watch.reading(start + 10h + 30m) == 2h + 30m
  expect watch.reading(start) == 2h
}
