import ../share/book_details { Plan }
import ../share/openings { Opening }
import ../share/spans { Span }
import ../share/stopwatch { Stopwatch }

fn opened_by(author: Str, span_index: Int) -> Opening {
  Opening {
    number: span_index,
    at: Moment.epoch(),
    is_swap: false,
    author,
    is_by_owner: false,
    reason: :inspect,
    was_wet: false,
    pressed_before: 0s,
    span_index,
  }
}

// In a scene no two openings last exactly as long, so this writes a story of its own.
test "the earlier of two equal openings is the longest, and the wait for a closing isn't one" {
  (second_length, author) = each((20m - 1ms, "Bo"), (20m, "Bo"), (20m + 1ms, "Cy"))
  (start, plan) = (Moment.epoch(), Plan { stage: :lining, amount: 1, unit: :days })
  story = Story {
    pressing: ShownPressing {
      number: 1,
      plan,
      stopwatch: Stopwatch {},
      finding: :warped,
      is_latest: true,
    },
    spans: [
      Span { condition: :loose, from: start, to: start + 1h },
      Span { condition: :pressed, from: start + 1h, to: start + 2h },
      Span { condition: :loose, from: start + 2h, to: start + 2h + 20m },
      Span { condition: :pressed, from: start + 2h + 20m, to: start + 3h },
      Span { condition: :loose, from: start + 3h, to: start + 3h + second_length },
      Span { condition: :out, from: start + 3h + second_length },
    ],
    openings: [opened_by("Bo", 2), opened_by("Cy", 4)],
  }

  expect longest_opening(story) == LongestOpening { author, length: max(second_length, 20m) }
  expect longest_opening(Story { ..story, openings: [] }) is none

  // A swap is an opening too, but lasts no time, however long the pressed span that it's in.
  swap = Opening { ..opened_by("Di", 1), is_swap: true }
  expect longest_opening(Story { ..story, openings: [swap] })
    == LongestOpening { author: "Di", length: 0s }
  expect longest_opening(Story { ..story, openings: [swap, opened_by("Bo", 2)] })?.author == "Bo"
}
