// What someone has typed in a dialog stays until they send it or cancel.
import test_tabs { css }
import server/scenarios { wait }
import ../account { joined }
import ../history
import ../main { play }
import ../notes
import ../press_setup { add_press }
import ../press_work { close_press }

with scenarios, test_tabs

test "a correction can still be sent after newer entries have pushed its own off the screen" {
  play(() => {
    (ann, oak) = (joined("ann"), add_press("Oak"))
    for n in 0..4 { ann.send(Server.notes.add_to_press(oak, "Note {n}")) }
    tab = joined("bo").open_tab("/")
    tab.click("Correct entry 1")
    tab.type("Your note", "It's beech.")
    close_press(ann, oak)
    wait(3s)
    expect tab.count(css("dialog")) == 1
    tab.click("Add the note")
    newest = copy ann.send(Server.history.latest())[0]
    expect (newest.event, newest.note) == (:corrected(1), "It's beech.")
  })
}
