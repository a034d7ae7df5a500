// One pressing of a book, from left to right, with a gap wherever the pressure was off.
import locale
import ../../share/book_details { Cloth }
import ../../share/spans { Condition, Span }
import ../../src/story { Opening, Story }
import ./clock
import ./progress

table describe(condition: Condition) -> Str {
  :pressed => "Pressed"
  :loose   => "Loose"
  :out     => "Out of the press"
}

pub view TimeStrip(told: Story, cloth: Cloth) {
  // The strip ends when the book last came out, or its pressing would shrink as the months pass.
  live shown = told.spans.filter(span => span.condition is not :out or span.to is not none)
  live whole = max(@shown.sum(span => span.length(clock.now).ms()), 1)
  live swaps = told.openings.filter(opening => opening.is_swap)

  first = @shown.first() else return

  <figure class="cloth-{cloth.name}">
    <div class="strip">
      for i, span in @shown key i {
        share = F64(span.length(clock.now).ms()) * 100.0 / F64(@whole)
        summary = summary_of(span, clock.now)
        <span
          class="span-{span.condition.name}"
          style.width="{share.round_to(1)}%"
          role="img"
          aria-label={summary}
          data-tip={summary}
        >
          for swap in @swaps if swap.span_index == i { <SwapMark swap={swap} span={span}/> }
        </span>
      }
    </div>
    <figcaption>
      <span>{locale.date_time(first.from)}</span>
      <span class="legend">
        for condition in Condition.all if @shown.any(span => span.condition == condition) {
          <span><i class="span-{condition.name}"></i>{describe(condition)}</span>
        }
        if not @swaps.is_empty() { <span><i class="swap"></i>"Blotters swapped"</span> }
      </span>
      <span>
        if @shown.last()?.to is some(end) { {locale.date_time(end)} } else { "Now" }
      </span>
    </figcaption>
  </figure>
}

// A swap lasts no time, so it's a line across its span. One that a wrong clock has dated outside
// the span is drawn at the nearer end.
view SwapMark(swap: Opening, span: Span) {
  live length = max(span.length(clock.now), 1ms)
  live share = F64((swap.at - span.from).ms().clamp(0, @length.ms())) * 100.0 / F64(@length.ms())

  <span
    class="swap"
    style.left="{@share.round_to(1)}%"
    data-tip="Blotters swapped by {swap.author}, {locale.date_time(swap.at)}"
  ></span>
}

fn summary_of(span: Span, now: Moment) -> Text {
  "{describe(span.condition)} for {progress.length(span.length(now))}, from {locale.date_time(span.from)}"
}
