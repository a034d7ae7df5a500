import random
import ../../share/spans

test "nothing is lost or overlaps, the marks are few, and a long stretch is just where it was" (
  seed: u16,
  span_count: u8,
) {
  var rng = random.new(Int(seed)), now = Moment.epoch()
  var all_spans = List<Span>(), swaps = List<Opening>()
  for span_index in 0..Int(span_count) {
    condition = Condition.all[rng.below(3)]
    length = 1m * rng.below(if rng.below(40) == 0 { 2_000 } else { 20 })
    all_spans.push(Span { condition, from: now, to: now + length })
    if condition is :pressed and rng.below(2) == 0 {
      swaps.push(Opening {
        number: span_index,
        at: now + 1m * (rng.below(30) - 5),
        is_swap: true,
        author: "Bo",
        is_by_owner: false,
        reason: :blotters,
        was_wet: false,
        pressed_before: 0s,
        span_index,
      })
    }

    now += length
  }

  whole = now - Moment.epoch()
  laid = pieces(all_spans, swaps, whole, now)
  var end = 0s
  for piece in laid {
    expect piece.start == end and piece.swaps.all(it => 0s <= it.offset <= piece.length)
    if piece.length * 20 > whole { expect piece.start == piece.from - Moment.epoch() }
    end += piece.length
  }

  for condition in Condition.all {
    of_kind = laid.filter(piece => piece.condition == condition)
    expect of_kind.sum(piece => piece.length.ms()) == spans.total(all_spans, condition, now).ms()
    expect of_kind.sum(piece => piece.count) == all_spans.count(it => it.condition == condition)
    expect of_kind.count(piece => piece.is_mark) <= 25
  }

  marks = laid.flat_map(piece => piece.swaps)
  expect marks.sum(mark => mark.count) == swaps.size and marks.size <= 25
}
