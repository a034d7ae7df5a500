import test_tabs { css }
import server/scenarios { wait }
import ../account { joined, signed_in }
import ../book_work { fetch, put_in }
import ../main { play }
import ../press_setup { add_press }
import ../press_work { close_press, open_press }

with scenarios, test_tabs

test "the panel shows each stack from the top down, and counts down only while it's closed" {
  play(() => {
    (ann, bo, oak) = (joined("ann"), joined("bo"), add_press("Oak"))
    _ = put_in(ann, oak, "Atlas", 4, is_wet: true)
    _ = put_in(bo, oak, "Diary", 1)
    close_press(bo, oak)
    wait(59m)
    tab = ann.open_tab("/")
    expect tab.texts(css(".spine .title")) == ["Diary", "Atlas"]
    expect tab.texts(css(".spine .owner")) == ["bo", "You"]
    expect tab.texts(css(".spine .time-left")) == ["1m left", "3h 1m left"]
    expect tab.is_visible("2 books inside · 0 ready · 1 too wet to disturb")

    wait(70s)
    expect tab.texts(css(".spine .time-left")) == ["Ready", "3h left"]
    expect tab.attribute(css("li:last-child .lit"), "style") is some(style)
      and style.contains("25%")
    expect tab.is_visible("2 books inside · 1 ready · 1 too wet to disturb")
    expect tab.texts(css(".press-state")) == ["Closed for 1h, by bo"]
    expect tab.count(css(".press.closed")) == 1 and tab.texts(css(".bed")) == ["2 of 4"]

    open_press(ann, oak)
    wait(14m + 30s)
    expect tab.texts(css(".spine .time-left")) == ["Ready", "3h left"]
    expect tab.texts(css(".press-state")) == ["Open for 14m, by ann"]
    expect tab.count(css(".press.closed")) == 0 and tab.count(css(".alert")) == 0
    wait(1m)
    expect tab.has_text(css(".alert"), "Oak has stood open for 15m with books in it.")
  })
}

test "the head adds a press, which isn't a worry while it stands open and empty" {
  play(() => {
    (member, head) = (joined("ann").open_tab("/"), signed_in("admin").open_tab("/"))
    expect member.is_visible("There are no presses yet. The workshop head adds them.")
    expect not member.is_visible("New press") and not member.is_visible("Load the sample")

    head.click("New press")
    head.type("Name", "Oak")
    head.type("How many books it holds", "13")
    head.click("Add the press")
    expect head.is_visible("A press holds from 1 to 12 books.")
    head.type("How many books it holds", "3")
    head.click("Add the press")
    wait(16m)
    expect member.texts(css(".press-state")) == ["Open and empty"]
    expect member.count(css(".alert")) == 0
  })
}

test "putting a book in a press that has stood empty for days raises no alarm" {
  play(() => {
    (ann, oak) = (joined("ann"), add_press("Oak"))
    wait(72h)
    _ = put_in(ann, oak, "Atlas")
    expect ann.open_tab("/").texts(css(".alert")) == []
  })
}

test "a press that has never been closed doesn't say that whoever added it opened it" {
  play(() => {
    (ann, bo, oak) = (joined("Ann"), joined("Bo"), add_press("Oak"))
    wait(72h)
    _ = put_in(ann, oak, "Atlas")
    wait(20m)
    tab = ann.open_tab("/")
    expect tab.texts(css(".press-state")) == ["Not yet closed"]
    expect tab.has_text(css(".alert"), "Oak has stood open for 20m with books in it.")
    tab.close()

    close_press(ann, oak)
    wait(1h)
    open_press(bo, oak)
    wait(5m)
    expect ann.open_tab("/").texts(css(".press-state")) == ["Open for 5m, by Bo"]
  })
}

type Move = put_in | take_out | close | open | wait
type Moves = List<Move> where it.size <= 12

test "the panel warns just when a book has lain loose for 15 minutes, and says for how long" (
  moves: Moves,
) {
  set_time_limit(2m)
  play(() => {
    (ann, oak) = (joined("ann"), add_press("Oak", 12))

    // Each book inside, with the minutes for which it has now been loose.
    var inside = List<(Text, Int)>(), is_closed = false
    for move in moves + [:wait, :put_in, :wait, :put_in, :wait] {
      match (move, is_closed) {
        (:put_in, false) if inside.size < 12 => inside.push((put_in(ann, oak, "Atlas"), 0))
        (:take_out, false) if not inside.is_empty() => fetch(ann, inside.remove(0).0)
        (:close, false) => close_press(ann, oak)
        (:open, true) => open_press(ann, oak)
        (:wait, _) => wait(10m)
        else => continue
      }

      if move is :close | :open { is_closed = move is :close }
      for edit book in inside {
        if is_closed { book.1 = 0 } else if move is :wait { book.1 += 10 }
      }
    }

    wait(10s)
    tab = ann.open_tab("/")
    longest = inside.map(book => book.1).max() else 0
    expect tab.count(css(".alert")) == if longest >= 15 { 1 } else { 0 }
    if longest >= 15 {
      (hours, minutes) = (longest / 60, longest % 60)
      parts = ["{hours}h", "{minutes}m"].filter(part => not part.starts_with("0"))
      expect tab.has_text(css(".alert"), "Oak has stood open for {parts.join(" ")}")
    }
  })
}

test "the head loads the sample" {
  play(() => {
    tab = signed_in("admin").open_tab("/")
    tab.click("Load the sample")
    tab.click("Load it")
    expect tab.is_visible("7 books inside · 1 ready · 1 too wet to disturb")
  })
}
