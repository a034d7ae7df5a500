import test_tabs { css, open_tab }
import server/scenarios { TestClient, anonymous, wait }
import ../account { joined, signed_in }
import ../book_work { carry_on, fetch, press_again, put_in, report }
import ../main { play }
import ../people { rename_to }
import ../press_setup { add_press }
import ../press_work { close_press, open_press, swap_blotters_in }
import ../sample
import ../warping
import ./helpers { choose_atlas, openings_on, plan_new_pressing, pressings_on, warping_for }

with scenarios, test_tabs

fn time_left_for(member: TestClient) -> List<Text> {
  tab = member.open_tab("/")
  shown = tab.texts(css(".spine .time-left"))
  tab.close()
  shown
}

test "a pressing that carries on in another press counts for both, by its report as that stands" {
  set_time_limit(2m)
  play(() => {
    (ann, oak, elm) = (joined("Ann"), add_press("Oak"), add_press("Elm"))
    atlas = put_in(ann, oak, "Atlas", stage: :covering)
    close_press(ann, oak)
    wait(10h)
    open_press(ann, oak)
    fetch(ann, atlas, :damp)
    expect warping_for(ann) == (["Elm: 0 of 0", "Oak: 0 of 1"], [])

    wait(1h)
    carry_on(ann, elm, atlas)
    close_press(ann, elm)
    tab = ann.open_tab("/books/{atlas}")
    expect pressings_on(tab) == ["Pressing 1 | Covering | 10h of 24 hours | No report"]
    tab.close()
    expect time_left_for(ann) == ["14h left"]
    expect warping_for(ann) == (["Elm: 0 of 0", "Oak: 0 of 0"], [])

    wait(14h)
    expect time_left_for(ann) == ["Ready"]
    open_press(ann, elm)
    fetch(ann, atlas, :warped)
    expect warping_for(ann)
      == (
        ["Elm: 1 of 1", "Oak: 1 of 1"],
        ["Atlas | 1 | Covering | Oak · Elm | 1d of 24 hours | under 1m by Ann"],
      )
  })
}

test "a warp stays listed after the book is flattened, and leads to the pressing that it came from" {
  set_time_limit(3m)
  play(() => {
    (ann, bo, oak, elm) = (joined("Ann"), joined("Bo"), add_press("Oak"), add_press("Elm"))
    atlas = put_in(ann, oak, "Atlas", stage: :casing_in)
    close_press(ann, oak)
    wait(2h)
    open_press(bo, oak)
    wait(3h)
    close_press(bo, oak)
    wait(23h)
    open_press(ann, oak)
    wait(5m)
    fetch(ann, atlas, :warped)

    panel = ann.open_tab("/")
    choose_atlas(panel, "Elm")
    plan_new_pressing(panel, "Flattening", "2", "days")
    panel.click("Put it in")
    panel.close()
    close_press(ann, elm)
    expect time_left_for(ann) == ["2d left"]
    first = "Atlas | 1 | Casing in | Oak | 1d 1h of 24 hours | 3h by Bo"
    expect warping_for(bo) == (["Elm: 0 of 0", "Oak: 1 of 1"], [first])

    rename_to("bo", "Bo Lind")
    renamed = "{first} (now Bo Lind)"
    wait(48h)
    open_press(ann, elm)
    fetch(ann, atlas, :flat)
    expect warping_for(bo) == (["Elm: 0 of 1", "Oak: 1 of 1"], [renamed])

    tab = ann.open_tab("/books/{atlas}")
    pressed_until_then = css(".chosen tbody td:nth-child(4)")
    expect tab.is_visible("Total: 3d 1h") and tab.is_visible("Pressing 2: Flattening")
    expect tab.texts(css(".stats dd"))[2..4] == ["1", "0 by someone else"]
    expect tab.texts(pressed_until_then) == ["2d"]
    tab.click("Warping")
    tab.click("Atlas")
    expect tab.is_visible("Pressing 1: Casing in")
    expect tab.texts(css(".stats dd"))[2..5] == ["2", "1 by someone else", "3h 5m"]
    expect tab.texts(pressed_until_then) == ["2h", "1d 1h"]

    // These go to the latest pressing, whichever is chosen.
    tab.click("Edit")
    tab.type("Stage", "Other")
    tab.type("Pressing time", "3")
    tab.click("Save")
    tab.click("Report on its boards")
    tab.click(css("input[value=warped]"))
    tab.click("Record it")
    expect tab.texts(css(".deed"))[1]
      == "Ann changed “Atlas”: stage from Flattening to Other, pressing time from 2 days to 3 days"
    expect pressings_on(tab) == [
      "Pressing 1 | Casing in | 1d 1h of 24 hours | Warped",
      "Pressing 2 | Other | 2d of 3 days | Warped",
    ]
    expect warping_for(bo)
      == (
        ["Elm: 1 of 1", "Oak: 1 of 1"],
        ["Atlas | 2 | Other | Elm | 2d of 3 days | under 1m by Ann", renamed],
      )
  })
}

test "a slip can be reported away, and a press counts only if it was closed, even once it's retired" {
  set_time_limit(2m)
  play(() => {
    (ann, oak, elm) = (joined("Ann"), add_press("Oak"), add_press("Elm"))
    atlas = put_in(ann, oak, "Atlas")
    close_press(ann, oak)
    wait(1h)
    open_press(ann, oak)
    fetch(ann, atlas, :warped)
    report(ann, atlas, :flat)
    expect warping_for(ann) == (["Elm: 0 of 0", "Oak: 0 of 1"], [])

    carry_on(ann, elm, atlas)
    fetch(ann, atlas, :flat)
    expect warping_for(ann) == (["Elm: 0 of 0", "Oak: 0 of 1"], [])
    signed_in("admin").send(Server.press_setup.set_retired(oak, true))
    expect warping_for(ann) == (["Elm: 0 of 0", "Oak Retired: 0 of 1"], [])

    press_again(ann, elm, atlas)
    fetch(ann, atlas, :warped)
    expect warping_for(ann).1 == ["Atlas | 2 | Other | None | 0m of 24 hours | None"]
  })
}

test "a visitor who asks for Warping gets only the sign-in form" {
  play(() => {
    signed_in("admin").send(Server.sample.load())
    tab = open_tab("/warping")
    expect tab.is_visible("Password") and not tab.received_text().contains("Flora")
    expect anonymous().send(Server.warping.summary()) fails e and e.kind is :signed_out
  })
}

test "the sample's warped book is put down to its long opening" {
  play(() => {
    head = signed_in("admin")
    expect head.open_tab("/warping").is_visible("There are no presses yet.")
    head.send(Server.sample.load())
    expect warping_for(head)
      == (
        [
          "Big Standing Press: 1 of 1",
          "Iron Nipper: 0 of 0",
          "Little Oak: 0 of 1",
          "Window Press: 0 of 0",
        ],
        [
          "Flora of the Fens | 1 | Casing in | Big Standing Press | 3d 4h 50m of 3 days | 4h 40m by Dev Patel",
        ],
      )
  })
}

// README.md gives this as a limit.
test "the wait for the first closing is loose time on the book's screen, but isn't an opening" {
  set_time_limit(2m)
  play(() => {
    (ann, bo, oak) = (joined("Ann"), joined("Bo"), add_press("Oak", 12))
    atlas = put_in(ann, oak, "Atlas")
    wait(14h)
    close_press(ann, oak)
    wait(1h)
    open_press(bo, oak)
    wait(2m)
    close_press(bo, oak)
    wait(1h)
    swap_blotters_in(ann, oak)
    wait(1h)
    open_press(ann, oak)
    wait(1m)
    fetch(ann, atlas, :warped)

    expect warping_for(ann).1 == ["Atlas | 1 | Other | Oak | 3h of 24 hours | 2m by Bo"]
    tab = ann.open_tab("/books/{atlas}")
    expect tab.texts(css(".stats dd"))[2..]
      == ["3", "1 by someone else", "14h 3m", "14h at the longest", "1"]
    expect openings_on(tab) == [
      "Mar 2, 2027, 12:00 AM | Bo | Check on the work | 1h | 2m",
      "Mar 2, 2027, 1:02 AM | Ann | Change blotters | 2h | 0m",
      "Mar 2, 2027, 2:02 AM | Ann | Check on the work | 3h | 1m",
    ]
  })
}

// README.md gives this as a limit.
test "an owner can replace the head's report, and a new pressing makes that final" {
  set_time_limit(2m)
  play(() => {
    (ann, head, oak) = (joined("Ann"), signed_in("admin"), add_press("Oak", 12))
    atlas = put_in(ann, oak, "Atlas")
    close_press(ann, oak)
    wait(1h)
    open_press(head, oak)
    fetch(head, atlas, :warped)
    expect warping_for(ann).0 == ["Oak: 1 of 1"]

    report(ann, atlas, :flat)
    press_again(ann, oak, atlas)
    expect warping_for(ann) == (["Oak: 0 of 1"], [])
    tab = ann.open_tab("/books/{atlas}")
    expect pressings_on(tab)[0] == "Pressing 1 | Other | 1h of 24 hours | Flat"
    expect tab.texts(css(".deed"))[1..3] == [
      "Ann looked at “Atlas”, and found it flat",
      "Workshop head took “Atlas” out of Oak, and found it warped",
    ]
  })
}
