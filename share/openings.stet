// The times that a press was opened on a book.
import time
import ./events { Reason }
import ./spans { Span }

// `span_index` says where it goes on the strip, among its pressing's spans. For how long it lasted,
// ask `own_span`.
pub data Opening {
  key number: Int,
  at: Moment,
  is_swap: Bool,
  author: Text,
  is_by_owner: Bool,
  reason: Reason,
  was_wet: Bool,
  pressed_before: time.Milliseconds,
  span_index: Int,
}

// The time for which it left the book loose, which is until the press is closed or the book is out.
// A swap of blotters ends as it begins, so it isn't among the pressing's `spans`.
pub fn Opening.own_span(self, spans: [Span]) -> Span {
  if @is_swap { Span { condition: :loose, from: @at, to: @at } } else { spans[@span_index] }
}
