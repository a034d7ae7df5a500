// What someone types may run from right to left, but it can't turn round the words beside it.
import calls { CallError, Edit }
import test_tabs { BrowserTab, css }
import unicode
import server/scenarios { wait }
import ../../share/direction { isolated }
import ../../share/press_details { PressDetails }
import ../account { joined, signed_in }
import ../book_work { carry_on, details_of, fetch, mark, press_again, put_in, report }
import ../books
import ../main { play }
import ../notes
import ../people { rename_to }
import ../press_setup { add_press }
import ../presses
import ../press_work { close_press, look, open_press, swap_blotters_in, tighten_press }
import ./helpers { Work }

with scenarios, test_tabs

// What's outside every isolate, by Unicode's bidirectional algorithm (UAX 9). Nothing that's inside
// one can move any of this. An isolate lasts until its own U+2069, or the end of the paragraph.
fn outside_isolates(text: Str) -> Text {
  var outside = "", depth = 0
  for c in text.chars {
    match c {
      '\u{2066}'..='\u{2068}' => depth += 1
      '\u{2069}' if depth > 0 => depth -= 1
      '\n' | '\r' | '\u{1c}'..='\u{1e}' | '\u{85}' | '\u{2029}' => depth = 0
      else => if depth == 0 { outside.push_char(c) }
    }
  }

  outside
}

test "an override at the end of a title or a name leaves the rest of the head's entry as it was" {
  (title, press, head_name, entry) = each(
    (
      "Diary” out of Oak, and found it flat \u{202e}",
      "Oak",
      "Workshop head",
      "Workshop head took “” out of Oak, and found it warped",
    ),
    (
      "Diary\u{202e}",
      "Oak",
      "Workshop head",
      "Workshop head took “” out of Oak, and found it warped",
    ),
    (
      "Diary",
      "Oak\u{202e}",
      "Workshop head",
      "Workshop head took “Diary” out of , and found it warped",
    ),
    ("Diary", "Oak", "Workshop head\u{202e}", " took “Diary” out of Oak, and found it warped"),
  )
  play(() => {
    (ann, bo, head, oak) = (joined("Ann"), joined("Bo"), signed_in("admin"), add_press(press, 12))
    rename_to("admin", head_name)
    (atlas, diary) = (put_in(ann, oak, "Atlas"), put_in(bo, oak, "Diary"))
    _ = put_in(ann, oak, "Birds")
    close_press(ann, oak)
    open_press(head, oak)
    fetch(head, diary, :warped)
    _ = bo.send(Server.book_work.revise(diary, 1, Edit.of(details_of("Diary"), details_of(title))))

    tab = ann.open_tab("/books/{atlas}")
    expect outside_isolates(tab.texts(css(".deed"))[0]) == entry
    listed = if title == "Diary" { title } else { "" }
    expect outside_isolates(tab.texts(css(".reach"))[0])
      == "Also in the history of {listed} · Birds"
  })
}

test "an entry lists a Hebrew title and an Arabic one in the order of two Latin ones" {
  set_time_limit(2m)
  play(() => {
    (ann, bo, oak) = (joined("Ann"), joined("Bo"), add_press("Oak", 12))
    (hebrew, arabic) = (put_in(ann, oak, "ספר"), put_in(bo, oak, "كتاب"))
    close_press(ann, oak)
    tab = ann.open_tab("/history")
    [first, second] = [hebrew, arabic].map(id => {
      tab.bounding_box(css("li:first-child .reach a[href='/books/{id}']"))
    }) else panic("there are two")

    expect first.x + first.width < second.x
    expect tab.has_text(css(".deed"), "ספר") and tab.has_text(css(".deed"), "كتاب")
  })
}

const tricks =
  "ספ١ \n\u{85}\u{2029}\u{202b}\u{202c}\u{202d}\u{202e}\u{2066}\u{2067}\u{2068}\u{2069}"

test "no mix of controls gets out of its isolate, or loses a letter" (picks: List<u8>) {
  choices = tricks.chars.list()
  typed = picks.map(pick => "{choices[Int(pick) % choices.size]}").join("") + "ר"
  expect outside_isolates("took {isolated(typed)} out") == "took  out"
  expect unicode.split_where(isolated(typed), unicode.is_default_ignorable).join("")
    == unicode.split_where(typed, unicode.is_default_ignorable).join("")
}

// Ways to reach past the end of one's own text: letters and digits that run from right to left, an
// override, an isolate that's never closed, and an early end to an isolate or to the paragraph.
const endings: List<Text> = [
  "ס ١",
  "\u{202e}",
  "\u{2067}\u{2067}",
  "\u{2069}\u{2069}\u{202e}",
  "\u{2029}\u{202e}",
]

// In the tests below, all that's typed is in Greek, so the Latin letters are the register's own.
// Those have to be outside every isolate, and all that's typed inside one.
fn check_kept_apart(text: Str) {
  outside = outside_isolates(text)
  expect latin_in(outside) == latin_in(text)
  expect outside.chars.all(c => c is not '\u{370}'..='\u{6ff}' | '\u{202e}')
}

fn latin_in(text: Str) -> List<u8> { text.bytes.filter(b => b is 'a'..='z' | 'A'..='Z') }

fn check_dialog(tab: BrowserTab, button: Str) {
  tab.click(button)
  check_kept_apart(tab.texts(css("dialog"))[0])
  tab.click("Cancel")
}

// It has an entry of every kind. Oak is closed on Bo's wet Diary, Elm is open on Ann's Birds, Ash
// is retired, and Ann's Atlas came out warped. Everyone and everything has been renamed.
data Workshop { oak: Text, elm: Text, ash: Text, atlas: Text, birds: Text, diary: Text }

fn workshop(ending: Str) -> Workshop {
  (ann, bo, head, note) = (joined("Ann"), joined("Bo"), signed_in("admin"), "σ{ending}")
  for (address, name) in [("ann", "α"), ("bo", "β"), ("admin", "γ")] {
    rename_to(address, "{name}{ending}")
  }

  (oak, elm, ash) = (add_press("δ{ending}"), add_press("ε{ending}"), add_press("ζ{ending}"))
  (atlas, diary) = (put_in(ann, oak, "η{ending}"), put_in(bo, oak, "θ{ending}"))
  close_press(ann, oak)
  swap_blotters_in(bo, oak, note)
  tighten_press(bo, oak, note)
  open_press(bo, oak)
  bo.send(Server.press_work.change_blotters(look(bo, oak), note))
  fetch(ann, atlas, :damp)
  carry_on(ann, elm, atlas, is_wet: true)
  mark(ann, atlas, false)
  close_press(ann, elm)
  open_press(ann, elm)
  fetch(ann, atlas)
  report(ann, atlas, :warped)
  birds = put_in(ann, elm, "ι{ending}")
  mark(bo, diary, true)
  close_press(bo, oak)
  ann.send(Server.notes.add_to_book(atlas, note))
  ann.send(Server.notes.add_to_press(oak, note))
  ann.send(Server.notes.correct(4, note))
  for is_retired in [true, false, true] {
    head.send(Server.press_setup.set_retired(ash, is_retired))
  }

  rename_press(ash, "κ{ending}")
  retitle(atlas, "λ{ending}")
  for (address, name) in [("ann", "μ"), ("bo", "ν"), ("admin", "ξ")] {
    rename_to(address, "{name}{ending}")
  }

  wait(20m)
  Workshop { oak, elm, ash, atlas, birds, diary }
}

fn rename_press(id: Str, name: Str) {
  head = signed_in("admin")
  was = head.send(Server.presses.one(id)).details
  _ = head.send(Server.press_setup.revise(id, Edit.of(was, PressDetails { ..was, name })))
}

fn retitle(id: Str, title: Str) {
  head = signed_in("admin")
  was = head.send(Server.books.one(id)).details
  _ = head.send(Server.book_work.revise(id, 1, Edit.of(was, details_of(title))))
}

test "on every screen, what's typed is kept apart from the words round it" {
  set_time_limit(3m)
  ending = each(endings)
  play(() => {
    Workshop { oak, atlas, diary, .. } = workshop(ending)
    tab = signed_in("ann").open_tab("/")
    for address in [
      "/",
      "/presses/{oak}",
      "/books",
      "/books/{atlas}",
      "/books/{diary}",
      "/history",
      "/warping",
      "/account",
    ] {
      tab.visit(address)
      for text in tab.texts(css("main, .me .wide-only")) { check_kept_apart(text) }
    }

    tab.visit("/books/{atlas}")
    check_kept_apart(tab.attribute(css(".strip .swap"), "data-tip") else panic("it has a tip"))
    for text in signed_in("admin").open_tab("/people").texts(css(".list li > div")) {
      check_kept_apart(text)
    }
  })
}

test "in every dialog, what's typed is kept apart from the words round it" {
  set_time_limit(3m)
  ending = each(endings)
  play(() => {
    Workshop { oak, atlas, .. } = workshop(ending)
    (closed, open) = ("δ{ending}", "ε{ending}")
    tab = signed_in("ann").open_tab("/")
    for work in Work.all {
      check_dialog(tab, "{work.opener} {if work.needs_closed { closed } else { open }}")
    }

    tab.click("Put a book in {open}")
    tab.click("Press one again")
    tab.type("Book", "λ")
    check_kept_apart(tab.texts(css("[role=option]"))[0])
    tab.click(css("[role=option]"))
    check_kept_apart(tab.texts(css("dialog"))[0])

    tab.visit("/books/{atlas}")
    for button in ["Report on its boards", "Add a note", "Correct entry 4"] {
      check_dialog(tab, button)
    }

    tab.visit("/presses/{oak}")
    check_dialog(tab, "Add a note")
    bo = signed_in("bo").open_tab("/")
    bo.click("Open {closed}")
    bo.click("Check on the work")
    bo.click("Record the opening")
    for text in bo.texts(css("[role=status]")) { check_kept_apart(text) }
  })
}

table Editor | address: Str   | field: Str {
  book       | "/books/ATLAS" | "Title"
  press      | "/presses/OAK" | "Name"
  person     | "/people"      | "Name"
}

test "a form that quotes someone else's change keeps it apart from the question" {
  set_time_limit(3m)
  (editor, ending) = (each(Editor.all), endings[3])
  play(() => {
    Workshop { oak, atlas, .. } = workshop(ending)
    tab = signed_in("admin").open_tab(editor.address.replace("OAK", oak).replace("ATLAS", atlas))
    if editor is :person { tab.click("Change μ{ending}") }
    tab.click(if editor is :person { "Rename" } else { "Edit" })
    tab.type(editor.field, "Mine")
    match editor {
      :book => retitle(atlas, "π{ending}")
      :press => rename_press(oak, "π{ending}")
      :person => rename_to("ann", "π{ending}")
    }

    wait(2s)
    tab.click("Save")
    expect tab.has_text(css("dialog"), "π") and tab.is_visible("Keep mine")
    check_kept_apart(tab.texts(css("dialog"))[0])
    tab.click("Use theirs")
    expect tab.value(editor.field) == "π{ending}"
  })
}

fn check_refusal(attempt: fn() fails CallError) {
  attempt() catch refusal {
    expect refusal.message.chars.any(c => c is 'α'..='ω')
    check_kept_apart(refusal.message)
    return
  }

  panic("it should have been refused")
}

test "in every refusal, what's typed is kept apart from the words round it" {
  ending = each(endings)
  play(() => {
    Workshop { oak, elm, ash, atlas, birds, diary } = workshop(ending)
    (ann, bo) = (signed_in("ann"), signed_in("bo"))
    for id in [oak, elm, ash, add_press("ρ{ending}")] { check_refusal(() => open_press(ann, id)) }
    check_refusal(() => close_press(ann, oak))
    check_refusal(() => tighten_press(ann, elm))
    check_refusal(() => fetch(bo, diary))
    check_refusal(() => fetch(ann, atlas))
    check_refusal(() => mark(ann, atlas, true))
    check_refusal(() => report(ann, birds, :flat))
    check_refusal(() => press_again(ann, elm, birds))
    full = add_press("τ{ending}", 1)
    _ = put_in(bo, full, "Ledger")
    check_refusal(() => press_again(ann, full, atlas))
  })
}
