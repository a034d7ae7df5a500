// The example in README.md, step by step.
import test_tabs { css, open_tab }
import server/scenarios
import ../account { sign_in_by_form }
import ../main { play }
import ./helpers { openings_on }

fn button(words: Str) -> Text { css("button", text: words) }

test "a newcomer adds a press, warps a book, and finds out who disturbed it"
    with scenarios, test_tabs {
  set_time_limit(2m)
  play(() => {
    tab = open_tab("/")
    sign_in_by_form(tab, "admin", "a-password")

    tab.click("New press")
    tab.type("Name", "Oak")
    tab.type("How many books it holds", "12")
    tab.click("Add the press")

    tab.click(button("Put a book in…"))
    tab.type("Title", "Atlas")
    tab.click("Put it in")

    tab.click(button("Close and tighten…"))
    tab.click("Record the closing")
    expect tab.texts(css(".spine .time-left")) == ["1d left"]

    tab.click(button("Open…"))
    expect tab.has_text(css("dialog"), "This disturbs only your own work")
    tab.click("Take a book out")
    tab.click("Record the opening")

    tab.click(button("Take out"))
    tab.click("Warped")
    tab.click("Take it out")

    tab.click("Warping")
    expect tab.is_visible("1 of 1") and tab.is_visible("under 1m by Workshop head")
    tab.click("Atlas")
    expect openings_on(tab)
      == ["Mar 1, 2027, 9:00 AM | Workshop head | Take a book out | under 1m | under 1m"]
    expect tab.count(css(".entry")) == 4
  })
}
