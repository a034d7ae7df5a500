// One pressing of a book, from left to right, with a gap wherever the pressure was off.
import locale
import ../../share/book_details { Cloth }
import ../../share/spans { Condition }
import ../../src/story { Story }
import ./clock
import ./progress
import ./strip_layout { Piece, SwapMark }

table describe(condition: Condition) -> Str {
  :pressed => "Pressed"
  :loose   => "Loose"
  :out     => "Out of the press"
}

pub view TimeStrip(story: Story, cloth: Cloth) {
  // The strip ends when the book last came out, or its pressing would shrink as the months pass.
  live shown = story.spans.filter(span => span.condition is not :out or span.to is not none)
  live whole = Duration.from_ms(@shown.sum(span => span.length(clock.now).ms()))
  live swaps = story.openings.filter(opening => opening.is_swap)

  first = @shown.first() else return

  <figure class="cloth-{cloth.name}">
    <div class="strip">
      for i, piece in strip_layout.pieces(@shown, @swaps, @whole, clock.now) key i {
        summary = summary_of(piece)
        <span
          class="span-{piece.condition.name}"
          class.mark={piece.is_mark}
          style.left="min({percent(piece.start, @whole)}%, 100% - 2px)"
          style.width="{percent(piece.length, @whole)}%"
          role="img"
          aria-label={summary}
          data-tip={summary}
        >
          for mark in piece.swaps key mark.first.number {
            <span
              class="swap"
              style.left="{percent(mark.offset, piece.length)}%"
              data-tip={tip_for(mark)}
            ></span>
          }
        </span>
      }
    </div>
    <figcaption>
      <span>{locale.date_time(first.from)}</span>
      <span class="legend">
        for condition in Condition.all if @shown.any(span => span.condition == condition) {
          <span><i class="span-{condition.name}"></i>{describe(condition)}</span>
        }
        if not @swaps.is_empty() { <span><i class="swap"></i>"Blotters swapped"</span> }
      </span>
      <span>
        if @shown.last()?.to is some(end) { {locale.date_time(end)} } else { "Now" }
      </span>
    </figcaption>
  </figure>
}

fn percent(part: Duration, whole: Duration) -> F64 {
  (F64(part.ms()) * 100.0 / F64(max(whole.ms(), 1))).round_to(2)
}

fn summary_of(piece: Piece) -> Text {
  (condition, from) = (describe(piece.condition), locale.date_time(piece.from))
  length = progress.length(piece.length)
  if piece.count == 1 { return "{condition} for {length}, from {from}" }
  "{condition} {piece.count} times, for {length} in all, from {from}"
}

fn tip_for(mark: SwapMark) -> Text {
  times = if mark.count == 1 { "" } else { " {mark.count} times, first" }
  "Blotters swapped{times} by {mark.first.author}, {locale.date_time(mark.first.at)}"
}
