// How names are compared, whether they're people's or presses'.
import unicode

// A browser draws any run of spaces as one, and some characters not at all.
pub fn as_read(name: Str) -> Text {
  visible = unicode.split_where(name, unicode.is_default_ignorable).join("")
  unicode.name_key(unicode.words(visible).join(" "))
}
