// How a name reads on the screen, whether it's a person's, a press's or a book's.
import json { Json }
import unicode

// A browser draws any run of spaces as one, and some characters not at all. U+2800 is Braille's
// space.
pub fn as_read(name: Str) -> Text {
  visible = unicode.split_where(name, is_unseen).join("").replace("\u{2800}", " ")
  unicode.name_key(unicode.words(visible).join(" "))
}

// Controls and U+FFF9 to U+FFFC have no shape, though Unicode doesn't call them ignorable.
fn is_unseen(c: Char) -> Bool {
  unicode.is_default_ignorable(c)
    or c is '\u{fff9}'..='\u{fffc}'
    or (unicode.category(c) is :control and not c.is_space())
}

// The saved types can't ask for this, since an earlier release saved names that aren't.
pub fn is_visible(name: Str) -> Bool { not as_read(name).is_empty() }

// What the type of a name says of a blank one, for a call to say of one that isn't visible. This
// asks the type, since the message after a `where` can't come from a constant.
pub fn blank_refusal<Name: Json + Owned>() -> Text {
  _ = json.decode<Name>(`""`) catch error { return error.reason }
  panic("no name may be blank")
}
