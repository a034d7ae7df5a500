// What someone types may run from right to left, but it can't turn round the words beside it.
import calls { Edit }
import test_tabs { css }
import server/scenarios
import ../account { joined, signed_in }
import ../book_work { details_of, fetch, put_in }
import ../main { play }
import ../people { rename_to }
import ../press_setup { add_press }
import ../press_work { close_press, open_press }

with scenarios, test_tabs

// What's outside every isolate, by Unicode's bidirectional algorithm (UAX 9). Nothing that's inside
// one can move any of this. An isolate lasts until its own U+2069, or the end of the paragraph.
fn outside_isolates(text: Str) -> Text {
  var outside = "", depth = 0
  for c in text.chars {
    match c {
      '\u{2066}'..='\u{2068}' => depth += 1
      '\u{2069}' if depth > 0 => depth -= 1
      '\n' | '\r' | '\u{1c}'..='\u{1e}' | '\u{85}' | '\u{2029}' => depth = 0
      else => if depth == 0 { outside.push_char(c) }
    }
  }

  outside
}

test "an override at the end of a title or a name leaves the rest of the head's entry as it was" {
  (title, press, head_name, entry) = each(
    (
      "Diary” out of Oak, and found it flat \u{202e}",
      "Oak",
      "Workshop head",
      "Workshop head took “” out of Oak, and found it warped",
    ),
    (
      "Diary\u{202e}",
      "Oak",
      "Workshop head",
      "Workshop head took “” out of Oak, and found it warped",
    ),
    (
      "Diary",
      "Oak\u{202e}",
      "Workshop head",
      "Workshop head took “Diary” out of , and found it warped",
    ),
    ("Diary", "Oak", "Workshop head\u{202e}", " took “Diary” out of Oak, and found it warped"),
  )
  play(() => {
    (ann, bo, head, oak) = (joined("Ann"), joined("Bo"), signed_in("admin"), add_press(press, 12))
    rename_to("admin", head_name)
    (atlas, diary) = (put_in(ann, oak, "Atlas"), put_in(bo, oak, "Diary"))
    _ = put_in(ann, oak, "Birds")
    close_press(ann, oak)
    open_press(head, oak)
    fetch(head, diary, :warped)
    _ = bo.send(Server.book_work.revise(diary, 1, Edit.of(details_of("Diary"), details_of(title))))

    tab = ann.open_tab("/books/{atlas}")
    expect outside_isolates(tab.texts(css(".deed"))[0]) == entry
    listed = if title == "Diary" { title } else { "" }
    expect outside_isolates(tab.texts(css(".reach"))[0])
      == "Also in the history of {listed} · Birds"
  })
}

test "an entry lists a Hebrew title and an Arabic one in the order of two Latin ones" {
  set_time_limit(2m)
  play(() => {
    (ann, bo, oak) = (joined("Ann"), joined("Bo"), add_press("Oak", 12))
    (hebrew, arabic) = (put_in(ann, oak, "ספר"), put_in(bo, oak, "كتاب"))
    close_press(ann, oak)
    tab = ann.open_tab("/history")
    [first, second] = [hebrew, arabic].map(id => {
      tab.bounding_box(css("li:first-child .reach a[href='/books/{id}']"))
    }) else panic("there are two")

    expect first.x + first.width < second.x
    expect tab.has_text(css(".deed"), "ספר") and tab.has_text(css(".deed"), "كتاب")
  })
}
