// How far along a book is, and how to say it.
import ../../share/book_details { Plan }
import ../../src/books { ShownBook }

// A press that has been open for this long has probably been forgotten.
pub const long_opening = 15m

pub data Progress { pressed: Duration, needed: Duration }

pub fn of(book: ShownBook, now: Moment) -> Progress {
  Progress { pressed: book.stopwatch.reading(now), needed: book.details.plan().time_needed() }
}

pub fn Progress.is_ready(self) -> Bool { @pressed >= @needed }

pub fn Progress.remaining(self) -> Duration { max(@needed - @pressed, 0s) }

pub fn Progress.percent(self) -> Int {
  if @is_ready() { 100 } else { @pressed * 100 / @needed }
}

// This rounds up, so a book that isn't ready never shows no time left.
pub fn Progress.time_left(self) -> Text {
  if @is_ready() { "Ready" } else { "{length(@remaining().round_up(1m))} left" }
}

// As in "2d 3h 20m". Seconds are dropped.
pub fn length(time: Duration) -> Text {
  minutes = time / 1m
  if minutes <= 0 {
    return if time == 0s { "0m" } else { "under 1m" }
  }

  parts = [(minutes / 1_440, "d"), (minutes / 60 % 24, "h"), (minutes % 60, "m")]
  parts.filter(part => part.0 > 0).map(part => "{part.0}{part.1}").join(" ")
}

// As its owner gave it, such as "36 hours".
pub fn time_asked(plan: Plan) -> Text { plan.amount.with_noun(plan.unit.singular, plan.unit.name) }

expect length(51h + 20m + 59s) == "2d 3h 20m" and length(24h + 5m) == "1d 5m"
expect length(0s) == "0m" and length(59s) == "under 1m"
expect Progress { pressed: 1h - 1ms, needed: 1h }.time_left() == "1m left"
expect Progress { pressed: 1h - 1ms, needed: 1h }.percent() == 99
expect Progress { pressed: 1h, needed: 1h }.time_left() == "Ready"
expect Progress { pressed: 9h, needed: 1h }.percent() == 100
