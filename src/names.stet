// How a name reads on the screen, whether it's a person's, a press's or a book's.
import unicode

// A browser draws any run of spaces as one, and some characters not at all.
pub fn as_read(name: Str) -> Text {
  visible = unicode.split_where(name, unicode.is_default_ignorable).join("")
  unicode.name_key(unicode.words(visible).join(" "))
}

// The saved types can't ask for this, since an earlier release saved names that aren't.
pub fn is_visible(name: Str) -> Bool { not as_read(name).is_empty() }
