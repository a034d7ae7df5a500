// A name or a title has to show as something.
import calls { CallError, Edit }
import random
import test_tabs
import server/scenarios
import ../share/press_details { PressDetails }
import ./account { joined, signed_in }
import ./book_work { details_of, put_in }
import ./main { play }
import ./people { invite_as, rename_to }
import ./press_setup { add_press }

with scenarios

// Runs the scene once Ann has put Atlas in Oak. It's given the ids of Oak and Atlas.
fn play_with_atlas(scene: fn(Text, Text) fails CallError) {
  play(() => {
    oak = add_press("Oak", 12)
    scene(oak, put_in(joined("Ann"), oak, "Atlas"))
  })
}

// Each way to give something a name, with what it says of a blank one.
table Naming | refusal: Str {
  invite     | "Enter a name of up to 100 characters."
  rename     | "Enter a name of up to 100 characters."
  add_press  | "Enter a name of up to 40 characters."
  edit_press | "Enter a name of up to 40 characters."
  add_book   | "Enter a title of up to 80 characters."
  edit_book  | "Enter a title of up to 80 characters."
}

fn give(naming: Naming, name: Str, oak: Str, atlas: Str) {
  (head, was) = (signed_in("admin"), PressDetails { name: "Oak", capacity: 12 })
  match naming {
    :invite => invite_as("cy", name)
    :rename => rename_to("ann", name)
    :add_press => _ = add_press(name)
    :edit_press =>
      _ = head.send(Server.press_setup.revise(oak, Edit.of(was, PressDetails { ..was, name })))
    :add_book => _ = put_in(head, oak, name)
    :edit_book => _ =
      head.send(Server.book_work.revise(atlas, 1, Edit.of(details_of("Atlas"), details_of(name))))
  }
}

test "a name that shows as nothing is refused as a blank one is, in adding and in renaming" {
  play_with_atlas((oak, atlas) => {
    for naming in Naming.all {
      for name in ["\u{3164}", "\u{2800}", "\u{ad}", "\u{3164} \u{2800} \u{ad}"] {
        expect give(naming, name, oak, atlas) fails e and e.message == naming.refusal
      }
    }

    give(:rename, "李", oak, atlas)
    give(:edit_book, "📕", oak, atlas)
  })
}

// Spaces, fillers, joiners, direction marks, selectors, tags, annotations and control characters.
const unseen: List<Text> = [
  " ", "\t", "\u{a0}", "\u{2003}", "\u{3000}", "\u{2800}", "\u{115f}", "\u{1160}", "\u{3164}",
  "\u{ffa0}", "\u{ad}", "\u{34f}", "\u{180e}", "\u{200d}", "\u{2060}", "\u{2063}", "\u{feff}",
  "\u{61c}", "\u{200e}", "\u{202e}", "\u{2066}", "\u{fe0f}", "\u{e0100}", "\u{e0041}", "\u{fff9}",
  "\u{fffb}", "\u{fffc}", "\u{1}", "\u{7f}", "\u{9f}",
]

test "no mix of unseen characters is a name, or makes a taken name free, but one letter does" {
  set_time_limit(3m)
  naming = each(Naming.all)
  play_with_atlas((oak, atlas) => {
    _ = add_press("Workshop head")
    var rng = random.new(1)
    for first in unseen {
      name = "\u{ad}{first}{unseen[rng.below(unseen.size)]}"
      expect give(naming, name, oak, atlas) fails e and e.message == naming.refusal
      if naming is not :add_book | :edit_book {
        expect give(naming, "Workshop head{name}", oak, atlas) fails e and e.kind is :invalid
      }
    }

    give(naming, "{unseen.join("")}x", oak, atlas)
  })
}

test "U+2800 counts as a space when names are compared" {
  play(() => {
    _ = (add_press("Oak"), add_press("Big Oak"), joined("Ann"))
    for name in ["Oak\u{2800}", "Big\u{2800}Oak"] {
      expect add_press(name) fails e and e.message == "Another press already has that name."
    }

    expect invite_as("cy", "\u{2800}Ann") fails e
      and e.message == "That name belongs to someone else."
  })
}

// `button` opens the form, `field` has the name, and `accept` sends it.
table Form   | address: Str   | button: Str         | field: Str | accept: Str     | naming: Naming {
  new_press  | "/"            | "New press"         | "Name"     | "Add the press" | :add_press
  edit_press | "/presses/OAK" | "Edit"              | "Name"     | "Save"          | :edit_press
  new_book   | "/"            | "Put a book in Oak" | "Title"    | "Put it in"     | :add_book
  edit_book  | "/books/ATLAS" | "Edit"              | "Title"    | "Save"          | :edit_book
}

test "a form says the same at its field of an invisible name as of a blank one" with test_tabs {
  set_time_limit(2m)
  form = each(Form.all)
  play_with_atlas((oak, atlas) => {
    tab = signed_in("admin").open_tab(form.address.replace("OAK", oak).replace("ATLAS", atlas))
    tab.click(form.button)
    if form is :new_press { tab.type("How many books it holds", "3") }
    for name in ["\u{3164}", "\u{200b}"] {
      tab.type(form.field, name)
      tab.click(form.accept)
      expect tab.is_visible(form.naming.refusal)
      expect tab.attribute(form.field, "aria-invalid") == "true"
    }
  })
}
