// Wherever the page says who did something, it gives their name then and their name today.
import test_tabs { css }
import server/scenarios { start, wait }
import ../account { joined, signed_in }
import ../book_work { mark, put_in }
import ../main { play }
import ../notes
import ../people { invite_as, invited, rename_to }
import ../press_setup { add_press }
import ../press_work { close_press, look, open_press, tighten_press }

with scenarios, test_tabs

test "a press's card and every history follow a member's renamings, through a restart" {
  set_time_limit(2m)
  play(() => {
    (ann, bo, oak) = (joined("Ann"), joined("Bo"), add_press("Oak"))
    atlas = put_in(ann, oak, "Atlas")
    close_press(ann, oak)
    wait(5m)
    panel = bo.open_tab("/")
    rename_to("ann", "Ann Holm")
    tighten_press(ann, oak)
    wait(3s)
    expect panel.texts(css(".press-state")) == ["Closed for 5m, by Ann (now Ann Holm)"]
    histories = ["/", "/books/{atlas}", "/presses/{oak}", "/history"]
    for address in histories {
      expect bo.open_tab(address).texts(css(".deed"))[..3] == [
        "Ann Holm tightened Oak further",
        "Ann (now Ann Holm) closed and tightened Oak",
        "Ann (now Ann Holm) put “Atlas” in Oak for pressing 1 (Other, 24 hours)",
      ]
    }

    rename_to("ann", "Ann")
    for is_restarted in [false, true] {
      if is_restarted { start([]) }
      expect bo.open_tab("/").texts(css(".press-state")) == ["Closed for 5m, by Ann"]
      for address in histories {
        expect bo.open_tab(address).texts(css(".deed strong"))[..3]
          == ["Ann Holm (now Ann)", "Ann", "Ann"]
      }
    }
  })
}

test "a head who opens a press under a passing name is named on the book's screen" {
  play(() => {
    (head, bo, oak) = (signed_in("admin"), joined("Bo"), add_press("Oak"))
    atlas = put_in(bo, oak, "Atlas", is_wet: true)
    close_press(bo, oak)
    rename_to("admin", "Zed")
    open_press(head, oak)
    head.send(Server.notes.correct(4, "Only for a moment."))
    rename_to("admin", "Workshop head")

    tab = bo.open_tab("/books/{atlas}")
    expect tab.texts(css(".deed"))[0] == "Zed (now Workshop head) opened Oak to check on the work"
    expect tab.has_text(css(".correction"), "Correction by Zed (now Workshop head), ")
    expect tab.texts(css(".chosen tbody td"))[1] == "Zed (now Workshop head)"
    expect invite_as("zed", "Zed") fails e and e.message == "That name belongs to someone else."
  })
}

// It says "Zed", and never without "(now Ann)" after it.
fn gives_both_names(text: Str) -> Bool {
  text.contains("Zed") and not text.replace("Zed (now Ann)", "").contains("Zed")
}

test "no screen, dialog or refusal gives an old name by itself" {
  set_time_limit(2m)
  play(() => {
    (zed, bo) = (invited("Zed", :head).0, joined("Bo"))
    (oak, iron) = (add_press("Oak"), add_press("Iron"))
    (atlas, diary) = (put_in(zed, oak, "Atlas"), put_in(zed, iron, "Diary"))
    for id in [oak, iron] { close_press(zed, id) }
    open_press(zed, oak)
    zed.send(Server.press_work.change_blotters(look(zed, oak), ""))
    mark(zed, diary, true)
    zed.send(Server.notes.correct(7, "Sorry."))
    correcting = bo.open_tab("/history")
    correcting.click("Correct entry 7")
    rename_to("zed", "Ann")
    wait(3s)

    expect gives_both_names(correcting.texts(css("dialog"))[0])
    for address in ["/", "/history", "/presses/{oak}", "/presses/{iron}", "/books/{atlas}"] {
      expect gives_both_names(bo.open_tab(address).screen())
    }

    expect open_press(bo, oak) fails e and gives_both_names(e.message)
    expect tighten_press(bo, oak) fails e and gives_both_names(e.message)
    expect close_press(bo, iron) fails e and gives_both_names(e.message)
    expect put_in(bo, iron, "Ledger") fails e and gives_both_names(e.message)
  })
}

test "the longest names stay on a press's card" {
  play(() => {
    (ann, oak) = (joined("ann"), add_press("Oak"))
    rename_to("ann", "W".repeat(100))
    close_press(ann, oak)
    rename_to("ann", "M".repeat(100))
    tab = ann.open_tab("/")
    expect tab.bounding_box(css(".press-state")).width <= tab.bounding_box(css(".press-card")).width
  })
}
