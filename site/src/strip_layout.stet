// Where things go along a pressing's strip. Every piece is placed to scale, and one that's too
// short to see is drawn as a mark, over its neighbors. If there are many marks of one kind, those
// that are near each other become one, or they'd cover the strip.
import ../../share/openings { Opening }
import ../../share/spans { Condition, Span }

const most_marks = 24
const shortest_part = 200  // One part in this many is about 2 pixels on a phone.

// It stands for `count` spans, of which the first began at `from`, and is as long as all of them.
pub data Piece {
  condition: Condition,
  from: Moment,
  is_mark: Bool,
  start: Duration = 0s,  // how far along the strip it is
  length: Duration = 0s,
  count: Int = 0,
  swaps: List<SwapMark> = [],
}

// `offset` is how far along its piece it is.
pub data SwapMark { first: Opening, offset: Duration, count: Int = 1 }

// Says which of a row of marks share, given how far along the strip each is.
data Crowd { reach: Duration, latest: Duration? = none }

fn crowd_of(count: Int, whole: Duration) -> Crowd {
  Crowd { reach: if count > most_marks { whole / most_marks } else { 0s } }
}

// Returns false if this one needs a mark of its own, which then becomes the latest.
fn Crowd.joins_latest(edit self, place: Duration) -> Bool {
  if @latest is some(latest) and (place - latest).abs() < @reach { return true }
  @latest = place
  false
}

// Where a span begins.
data Place { piece: Int, in_piece: Duration, in_strip: Duration }

// `whole` is the length of all the spans.
pub fn pieces(spans: [Span], swaps: [Opening], whole: Duration, now: Moment) -> List<Piece> {
  short = spans.filter(span => is_short(span.length(now), whole))
  var crowds = Condition.all.map(kind => crowd_of(short.count(it => it.condition == kind), whole))
  var latest_marks = Condition.all.map(_ => 0)
  var all = List<Piece>(), places = List<Place>(), elapsed = 0s
  for span in spans {
    (length, kind) = (span.length(now), Int(span.condition))
    is_mark = is_short(length, whole)
    if not (is_mark and crowds[kind].joins_latest(elapsed)) {
      if is_mark { latest_marks[kind] = all.size }
      all.push(Piece { condition: span.condition, from: span.from, is_mark })
    }

    index = if is_mark { latest_marks[kind] } else { all.size - 1 }
    places.push(Place { piece: index, in_piece: all[index].length, in_strip: elapsed })
    all[index].length += length
    all[index].count += 1
    elapsed += length
  }

  var start = 0s
  for edit piece in all {
    piece.start = start
    start += piece.length
  }

  var crowd = crowd_of(swaps.size, whole), marked = 0
  for swap in swaps {
    (span, place) = (spans[swap.span_index], places[swap.span_index])

    // One that a wrong clock has dated outside its span is drawn at the nearer end.
    offset = min(max(swap.at - span.from, 0s), span.length(now))
    if crowd.joins_latest(place.in_strip + offset) {
      edit marks = all[marked].swaps
      marks[marks.size - 1].count += 1
    } else {
      marked = place.piece
      all[marked].swaps.push(SwapMark { first: swap, offset: place.in_piece + offset })
    }
  }

  all
}

fn is_short(length: Duration, whole: Duration) -> Bool { length * shortest_part < whole }
