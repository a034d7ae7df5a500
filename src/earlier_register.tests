// earlier_register/ is a data folder, as it was saved by the last release that allowed any name.
//
// - ann and lee are both called "Ann", and each has added a note to Oak, ann first.
// - cy has been invited as U+3164, and di as "Workshop head", which is also the head's name.
// - Oak has never been closed, and holds a book of ann's whose title is U+3164.
// - lee has closed and opened a press called "Oak" and U+2800. A third press is called U+3164.
import calls { CallError, Edit }
import test_tabs { css }
import server/scenarios { TestClient, checkpoint }
import ../share/press_details { PressDetails }
import ./account { choose_password, signed_in }
import ./book_work { details_of }
import ./history
import ./notes
import ./old_data { play_on_old_data }
import ./people { invite_as, names_listed, rename_to }
import ./press_setup
import ./press_work { close_press }
import ./presses { ShownPress }

with scenarios

const journal: [u8] = embed "earlier_register/state.1"
const journal_end: [u8] = embed "earlier_register/state.end"
const first_file: [u8] = embed "earlier_register/state.0"

fn play_earlier(scene: fn() fails CallError) {
  play_on_old_data((first_file, journal, journal_end), ["admin", "ann", "lee"], scene)
}

fn press_named(name: Str) -> ShownPress {
  presses = signed_in("admin").send(Server.presses.list())
  copy (presses.first_where(it => it.details.name == name) else panic("it was saved"))
}

fn authors_of_notes(member: TestClient) -> List<Text> {
  entries = member.send(Server.history.of_workshop(none)).entries
  entries.reversed().filter(entry => entry.event is :noted).map(entry => copy entry.author)
}

test "two people who were given one name both go on working, and either can be given another" {
  (renamed, other, authors) = each(
    ("lee", "ann", ["Ann", "Ann (now Ann Lee)", "Ann", "Ann (now Ann Lee)"]),
    ("ann", "lee", ["Ann (now Ann Lee)", "Ann", "Ann (now Ann Lee)", "Ann"]),
  )
  play_earlier(() => {
    (ann, lee, oak) = (signed_in("ann"), signed_in("lee"), press_named("Oak").id)
    for member in [ann, lee] { member.send(Server.notes.add_to_press(oak, "Hm.")) }
    close_press(lee, oak)
    expect authors_of_notes(ann) == ["Ann", "Ann", "Ann", "Ann"]

    rename_to(renamed, "Ann Lee")
    expect authors_of_notes(ann) == authors.map(author => Text(author))

    // The other has made entries as "Ann" too, so there's no way back.
    rename_to(other, "Ann Holm")
    expect rename_to(renamed, "Ann") fails e and e.message == "That name belongs to someone else."
  })
}

test "an invitation under a shared or invisible name can be sent again" {
  play_earlier(() => {
    for (address, name) in [("cy", "\u{3164}"), ("di", "Workshop head")] {
      since = checkpoint()
      invite_as(address, name)
      choose_password(address, since)
      rename_to(address, address)
    }

    expect names_listed() == ["Ann", "Ann", "Workshop head", "cy", "di"]
  })
}

test "a book with an invisible title can be edited, and retitled" {
  play_earlier(() => {
    (ann, book) = (signed_in("ann"), copy press_named("Oak").books[0])
    (longer, atlas) = (details_of("\u{3164}", 48), details_of("Atlas", 48))
    _ = ann.send(Server.book_work.revise(book.id, 1, Edit.of(book.details, longer)))
    _ = ann.send(Server.book_work.revise(book.id, 1, Edit.of(longer, atlas)))
    expect press_named("Oak").books[0].details == atlas
  })
}

test "a press whose name is invisible or reads as another's can be edited, and renamed" {
  name = each("Oak", "Oak\u{2800}", "\u{3164}")
  play_earlier(() => {
    (head, press) = (signed_in("admin"), press_named(name))
    (larger, elm) = (PressDetails { name, capacity: 9 }, PressDetails { name: "Elm", capacity: 9 })
    _ = head.send(Server.press_setup.revise(press.id, Edit.of(press.details, larger)))
    _ = head.send(Server.press_setup.revise(press.id, Edit.of(larger, elm)))
    expect press_named("Elm").id == press.id
  })
}

test "a saved press names someone only if it has been closed" with test_tabs {
  play_earlier(() => {
    tab = signed_in("ann").open_tab("/presses/{press_named("Oak").id}")
    expect tab.texts(css(".press-state")) == ["Not yet closed"]
    expect press_named("Oak\u{2800}").turned_by == "Ann"
  })
}

test "a press with an invisible name has a link that can be hit, even once it's retired"
    with test_tabs {
  play_earlier(() => {
    (head, id) = (signed_in("admin"), press_named("\u{3164}").id)
    head.send(Server.press_setup.set_retired(id, each(false, true)))
    link = head.open_tab("/").bounding_box(css("a[href='/presses/{id}']"))
    expect link.width >= 24.0 and link.height >= 12.0
  })
}
