// Where a pressing's strip is drawn, on a phone.
import calls
import random
import test_tabs { BrowserTab, css }
import server/scenarios { TestClient, wait }
import ../account { joined }
import ../book_work { put_in }
import ../main { play }
import ../press_setup { add_press }
import ../press_work { close_press, open_press, swap_blotters_in }

with scenarios, test_tabs

// Ann closes Atlas in Oak, Bo does the `work` there, and Ann looks at the book on her phone.
fn strip_after(work: fn(TestClient, Text) fails calls.CallError) -> BrowserTab {
  (ann, bo, oak) = (joined("Ann"), joined("Bo"), add_press("Oak", 12))
  atlas = put_in(ann, oak, "Atlas", 96)
  close_press(ann, oak)
  work(bo, oak)
  tab = ann.open_tab("/books/{atlas}")
  tab.resize(390, 664)
  expect not tab.overflows_horizontally(css("html"))
  for box in tab.bounding_boxes(css(".strip, .strip > span, figcaption > span")) {
    expect 0.0 <= box.x and box.x + box.width <= 390.0
  }

  tab
}

fn open_for(member: TestClient, press_id: Str, length: Duration) {
  open_press(member, press_id)
  wait(length)
  close_press(member, press_id)
}

// `start` and `width` are parts of the strip's whole width.
data Drawn { start: F64, width: F64, pixels: F64 }

// The widest comes first.
fn drawn(tab: BrowserTab, selector: Str) -> List<Drawn> {
  strip = tab.bounding_box(css(".strip"))
  tab.bounding_boxes(css(".strip {selector}"))
    .map(box => Drawn {
      start: (box.x - strip.x) / strip.width,
      width: box.width / strip.width,
      pixels: box.width,
    })
    .sorted_by(it => -(it.pixels * 100.0).to_int_clamped(0, 1_000_000))
}

test "a long opening stands out among many short ones, in a strip that fits a phone" {
  set_time_limit(2m)
  (count, start, width) = each((72, 0.116, 0.161), (60, 0.135, 0.187))
  play(() => {
    tab = strip_after((bo, oak) => {
      for n in 1..=count {
        wait(1h)
        open_for(bo, oak, if n == 10 { 14h } else { 1m })
      }
    })

    loose = drawn(tab, ".span-loose")
    expect (loose[0].start - start).abs() < 0.005 and (loose[0].width - width).abs() < 0.005
    expect loose[1].width * 10.0 < width and loose.sum(it => it.width) < 0.34
    expect tab.texts(css("figcaption > span:last-child")) == ["Now"]
    expect tab.count(css(".strip [data-tip^='Loose 4 times, for 4m in all, from Mar ']")) > 0
  })
}

test "a lone opening of a minute shows in the middle of four days" {
  set_time_limit(2m)
  play(() => {
    tab = strip_after((bo, oak) => {
      wait(48h)
      open_for(bo, oak, 1m)
      wait(48h)
    })

    expect drawn(tab, ".span-loose").any(it => (it.start - 0.5).abs() < 0.01 and it.pixels >= 2.0)
  })
}

// The most minutes for which it's closed and then open, each time round, and how often it's
// swapped.
table Habit     | closed: Int | open: Int | swaps: Int {
  hourly        | 120         | 2         | 0
  half_loose    | 30          | 30        | 0
  barely_closed | 1           | 60        | 0
  swapping      | 120         | 2         | 3
}

test "however a press is worked, the strip fits, and what's loose takes about its share of it" {
  set_time_limit(3m)
  habit = each(Habit.all)
  play(() => {
    var rng = random.new(1), pressed = 0s, loose = 0s, long_from = 0s
    tab = strip_after((bo, oak) => {
      for n in 0..130 {
        for swaps_left in reverse 0..=habit.swaps {
          closed = 1m * (1 + rng.below(habit.closed)) / (habit.swaps + 1)
          wait(closed)
          pressed += closed
          if swaps_left > 0 { swap_blotters_in(bo, oak) }
        }

        if n == 80 { long_from = pressed + loose }
        length = if n == 80 { 20h } else { 1m * (1 + rng.below(habit.open)) }
        open_for(bo, oak, length)
        loose += length
      }
    })

    whole = F64((pressed + loose).ms())
    (share, stretches) = (F64(loose.ms()) / whole, drawn(tab, ".span-loose"))
    expect (stretches[0].width - F64(20h.ms()) / whole).abs() < 0.005
    expect (stretches[0].start - F64(long_from.ms()) / whole).abs() < 0.04
    expect share - 0.01 < stretches.sum(it => it.width) < share + 0.15
    if habit.swaps > 0 { expect drawn(tab, ".swap").sum(it => it.width) < 0.15 }
  })
}
