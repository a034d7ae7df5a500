// The stretches of time that a book's life in the bindery is made of.

// A book is loose while it's in a press that's open.
pub type Condition = pressed | loose | out

// `to` is none for the span that's still going on.
pub data Span { condition: Condition, from: Moment, to: Moment? = none }

pub fn Span.length(self, now: Moment) -> Duration { max((@to else now) - @from, 0s) }

pub fn total(spans: [Span], condition: Condition, now: Moment) -> Duration {
  var sum = 0s
  for span in spans {
    if span.condition == condition { sum += span.length(now) }
  }

  sum
}
