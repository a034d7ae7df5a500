// What the tests of several screens share. The helpers that make a call are beside its own tests,
// as in ../press_work.tests.
import test_tabs { BrowserTab, css }
import server/scenarios { TestClient }

// Each dialog for work at a press. Its button is `opener` followed by the press's name.
pub table Work | opener: Str          | field: Str        | accept: Str             | needs_closed: Bool {
  open         | "Open"               | "Note (optional)" | "Record the opening"    | true
  swap         | "Swap blotters in"   | "Note (optional)" | "Record the swap"       | true
  tighten      | "Tighten"            | "Note (optional)" | "Record the tightening" | true
  close        | "Close"              | "Note (optional)" | "Record the closing"    | false
  blotters     | "Change blotters in" | "Note (optional)" | "Record the change"     | false
  put_in       | "Put a book in"      | "Title"           | "Put it in"             | false
  take_out     | "Take a book out of" | "Note (optional)" | "Take it out"           | false
}

// Opens the dialog, and chooses Ann's atlas.
pub fn choose_atlas(tab: BrowserTab, press: Str) {
  tab.click("Put a book in {press}")
  tab.click("Press one again")
  tab.type(css("[role=combobox]"), "Atlas")
  tab.click("Atlas (Ann)")
}

pub fn plan_new_pressing(tab: BrowserTab, stage: Str, amount: Str, unit: Str) {
  tab.click(css("input[value=start]"))
  tab.type("Stage", stage)
  tab.type("Pressing time", amount)
  tab.type("Unit", unit)
}

// A line for each pressing on a book's screen.
pub fn pressings_on(tab: BrowserTab) -> List<Text> {
  tab.texts(css(".pressings tbody td")).chunks(4).map(cells => cells.join(" | "))
}

// A line for each opening on a book's screen.
pub fn openings_on(tab: BrowserTab) -> List<Text> {
  tab.texts(css(".chosen tbody td")).chunks(5).map(cells => cells.join(" | "))
}

// Warping's two tables, with a line for each row.
pub fn warping_for(member: TestClient) -> (List<Text>, List<Text>) {
  tab = member.open_tab("/warping")
  tallies = tab.texts(css(".tallies tbody td")).chunks(2).map(cells => cells.join(": "))
  rows = tab.texts(css(".warped tbody tr:has(a) td")).chunks(6).map(cells => cells.join(" | "))
  expect rows.is_empty() == tab.is_visible("No pressing stands reported as warped.")
  tab.close()
  (tallies, rows)
}
