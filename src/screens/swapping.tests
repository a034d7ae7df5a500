import test_tabs { css }
import server/scenarios { TestClient, becomes_true, kill, start, wait }
import ../account { joined, signed_in }
import ../book_work { fetch, mark, press_again, put_in }
import ../history
import ../main { play }
import ../people { rename_to }
import ../press_setup { add_press }
import ../press_work { close_press, open_press, swap_blotters_in }
import ./helpers { openings_on, pressings_on, warping_for }

with scenarios, test_tabs

test "a swap counts as a blotter change and an opening of no time, in the latest pressing alone" {
  set_time_limit(2m)
  play(() => {
    (ann, bo, oak, elm) = (joined("Ann"), joined("Bo"), add_press("Oak"), add_press("Elm"))
    (atlas, birds) = (put_in(ann, oak, "Atlas"), put_in(bo, oak, "Birds", 10))
    close_press(ann, oak)
    wait(2h)
    swap_blotters_in(bo, oak)
    wait(1h)
    swap_blotters_in(ann, oak)
    wait(2h)
    open_press(ann, oak, :fetch)
    wait(10m)
    fetch(ann, atlas, :warped)

    figures: List<Text> = ["3", "1 by someone else", "10m", "10m at the longest", "2"]
    openings: List<Text> = [
      "Mar 1, 2027, 11:00 AM | Bo | Change blotters | 2h | 0m",
      "Mar 1, 2027, 12:00 PM | Ann | Change blotters | 3h | 0m",
      "Mar 1, 2027, 2:00 PM | Ann | Take a book out | 5h | 10m",
    ]
    first = ann.open_tab("/books/{atlas}")
    expect first.texts(css(".stats dd")) == ["5h", "of 24 hours · 19h left"] + figures
    expect openings_on(first) == openings

    // The strip marks them 2 and 3 hours into the 5 for which it was pressed.
    expect first.count(css(".strip > span")) == 3 and first.count(css(".strip .swap")) == 2
    for i, left in [" 40%", " 60%"] {
      style = first.attribute(css(".span-pressed > .swap:nth-child({i + 1})"), "style") else ""
      expect style.contains(left)
    }

    first.close()
    warping = warping_for(bo)
    expect warping.0 == ["Elm: 0 of 0", "Oak: 1 of 1"]
    expect warping.1 == ["Atlas | 1 | Other | Oak | 5h of 24 hours | 10m by Ann"]

    close_press(ann, oak)
    press_again(ann, elm, atlas, stage: :flattening, hours: 48)
    close_press(ann, elm)
    wait(1h)
    swap_blotters_in(bo, elm)
    tab = ann.open_tab("/books/{atlas}")
    expect tab.texts(css(".stats dd"))[..4]
      == ["1h", "of 48 hours · 1d 23h left", "1", "1 by someone else"]
    expect tab.texts(css(".stats dd"))[6] == "1"
    expect openings_on(tab) == ["Mar 1, 2027, 3:10 PM | Bo | Change blotters | 1h | 0m"]
    expect pressings_on(tab)[0] == "Pressing 1 | Other | 5h of 24 hours | Warped"
    tab.click("Pressing 1")
    expect tab.texts(css(".stats dd")) == ["5h", "of 24 hours"] + figures
    expect openings_on(tab) == openings and warping_for(bo) == warping

    tab.visit("/")
    expect tab.texts(css(".spine .time-left")) == ["1d 23h left", "4h left"]
    tab.visit("/books/{birds}")
    expect tab.texts(css(".deed")).filter(deed => deed.contains("swapped")) == [
      "Ann swapped the blotters in Oak, and closed it again",
      "Bo swapped the blotters in Oak, and closed it again",
    ]
  })
}

const bo_swapped = "Bo swapped the blotters in Oak, and closed it again"

fn count_entries(member: TestClient) -> Int {
  member.send(Server.history.of_workshop(none)).entries.size
}

test "a swap is one entry, and leaves the press closed and its clocks running, through a restart" {
  set_time_limit(2m)
  play(() => {
    (ann, bo, oak, _) = (joined("Ann"), joined("Bo"), add_press("Oak"), add_press("Elm"))
    (atlas, birds) = (put_in(ann, oak, "Atlas"), put_in(bo, oak, "Birds", 10))
    close_press(ann, oak)
    wait(2h)
    entry_count = count_entries(bo)
    tab = bo.open_tab("/")
    tab.click("Swap blotters in Oak")
    expect tab.has_text(css("dialog hgroup"), "This disturbs the work of Ann.")
    expect tab.texts(css("dialog .book-title")) == ["Birds", "Atlas"]
    tab.type("Note (optional)", "Soaked through.")
    tab.click("Record the swap")
    expect tab.count(css("dialog")) == 0 and count_entries(bo) == entry_count + 1
    expect tab.texts(css(".press-state")) == ["Open and empty", "Closed for under 1m, by Bo"]
    expect tab.texts(css(".spine .time-left")) == ["8h left", "22h left"]
    for address in ["/books/{atlas}", "/books/{birds}", "/presses/{oak}", "/history"] {
      tab.visit(address)
      expect tab.texts(css(".deed"))[0] == bo_swapped
      expect tab.texts(css(".timeline > li:first-child .note")) == ["Soaked through."]
    }

    tab.close()
    wait(1h)
    for _ in 0..2 {
      panel = ann.open_tab("/")
      expect panel.texts(css(".spine .time-left")) == ["7h left", "21h left"]
      expect panel.texts(css(".press-state"))[1] == "Closed for 1h, by Bo"
      panel.close()
      kill()
      start([])
    }
  })
}

test "a swap that an opening overtakes is refused, and the press then offers the usual change" {
  hears_in_time = each(true, false)
  play(() => {
    (ann, oak) = (joined("Ann"), add_press("Oak"))
    _ = put_in(ann, oak, "Atlas")
    close_press(ann, oak)
    tab = joined("Bo").open_tab(each("/", "/presses/{oak}"))
    tab.click("Swap blotters in Oak")
    if not hears_in_time {
      tab.set_network(:late_request(2s))
      tab.click("Record the swap")
    }

    open_press(ann, oak)
    entry_count = count_entries(ann)
    wait(5s)
    if hears_in_time { tab.click("Record the swap") }
    expect tab.has_text(css("dialog"), "Ann has already opened Oak.")
    expect count_entries(ann) == entry_count

    tab.set_network(:ok)
    tab.click("Cancel")
    expect tab.texts(css(".press-state .status")) == ["Open"]
    expect tab.texts(css(".press-controls .ghost")) == ["Put in", "Blotters"]
    tab.click("Change blotters in Oak")
    tab.click("Record the change")
    expect tab.texts(css(".deed"))[0] == "Bo changed the blotters in Oak"
  })
}

test "a too-wet mark stops a member's swap, and warns the head" {
  play(() => {
    (ann, oak) = (joined("Ann"), add_press("Oak"))
    atlas = put_in(ann, oak, "Atlas")
    close_press(ann, oak)
    (bo, head) = (joined("Bo").open_tab("/"), signed_in("admin").open_tab("/"))
    bo.click("Swap blotters in Oak")
    mark(ann, atlas, true)
    expect becomes_true(5s, () => bo.is_disabled("Record the swap"))
    expect bo.has_text(css("dialog"), "Only Ann or the workshop head may open this press.")

    wait(2s)
    head.click("Swap blotters in Oak")
    expect head.has_text(css("dialog"), "you're overriding someone's too-wet mark")
    head.click("Record the swap")
    expect head.texts(css(".press-state")) == ["Closed for under 1m, by Workshop head"]
  })
}

test "a swap that's sent twice is one entry, which can be corrected, and follows a renaming" {
  set_time_limit(2m)
  play(() => {
    (ann, oak) = (joined("Ann"), add_press("Oak"))
    atlas = put_in(ann, oak, "Atlas")
    close_press(ann, oak)
    sender = joined("Bo").open_tab("/")
    sender.click("Swap blotters in Oak")
    sender.set_network(each(:lost_reply(1), :repeat(5s)))
    sender.click("Record the swap")
    wait(45s)
    expect sender.count(css("dialog")) == 0 and count_entries(ann) == 4

    tab = ann.open_tab("/presses/{oak}")
    tab.click("Correct entry 4")
    tab.type("Your note", "Only the top ones.")
    tab.click("Add the note")
    rename_to("bo", "Bo Lind")
    for address in ["/presses/{oak}", "/books/{atlas}"] {
      tab.visit(address)
      expect tab.texts(css(".deed"))[0] == bo_swapped.replace("Bo", "Bo (now Bo Lind)")
      expect tab.texts(css(".timeline > li:first-child .correction span")) == ["Only the top ones."]
    }

    figures = tab.texts(css(".stats dd"))
    expect figures[2] == "1" and figures[6] == "1"
    expect tab.texts(css(".chosen tbody td:nth-child(2)")) == ["Bo (now Bo Lind)"]
    tab.visit("/")
    expect tab.texts(css(".press-state")) == ["Closed for under 1m, by Bo (now Bo Lind)"]
  })
}

test "a swap is stopped once if a book has gone in since it was begun" {
  play(() => {
    (ann, oak) = (joined("Ann"), add_press("Oak"))
    close_press(ann, oak)
    tab = joined("Bo").open_tab("/")
    tab.click("Swap blotters in Oak")
    open_press(ann, oak)
    wait(2s)
    tab.click("Record the swap")
    _ = put_in(ann, oak, "Atlas")
    close_press(ann, oak)
    entry_count = count_entries(ann)
    wait(2s)
    expect tab.texts(css("dialog .book-title")) == ["Atlas"]
    for added in [0, 1] {
      tab.click("Record the swap")
      expect count_entries(ann) == entry_count + added
    }
  })
}
