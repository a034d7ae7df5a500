// What the page and the server both know about a book.

pub type Title = Text
  where not it.is_blank() and it.char_count() <= 80, "Enter a title of up to 80 characters."

// The color of a book's cloth, which is how people tell their books apart in a stack.
pub type Cloth = oxblood | rust | ochre | moss | teal | indigo | plum | slate

pub table TimeUnit | length: Duration | singular: Str {
  minutes          | 1m               | "minute"
  hours            | 1h               | "hour"
  days             | 24h              | "day"
}

pub type Amount = Int where 1 <= it <= 999, "Enter a whole number from 1 to 999."

// `amount` and `unit` are how long the book should be pressed.
pub data BookDetails { title: Title, cloth: Cloth, amount: Amount, unit: TimeUnit }

pub fn BookDetails.time_needed(self) -> Duration { @unit.length * @amount }

// How a book's boards came out.
pub table Finding | label: Str {
  flat            | "Flat"
  damp            | "Still damp"
  warped          | "Warped"
}
