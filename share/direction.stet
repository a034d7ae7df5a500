// Keeps what someone has typed from reversing or reordering the words that are drawn beside it.

const isolate = "\u{2068}"  // What follows takes its direction from its own first letter.
const end_isolate = "\u{2069}"

// Pass each name, title or note through this where it's drawn, or put in a sentence.
//
// A <bdi> wouldn't do. Text can get out of one by ending it early, by starting an isolate that
// takes its end, or by starting a new paragraph. Nor could a refusal have one.
pub fn isolated(typed: Str) -> Text {
  if not typed.chars.any(can_reorder) { return typed }
  var text = Text(isolate), depth = 1
  for c in typed.chars {
    if c is '\u{2066}'..='\u{2068}' { depth += 1 }
    if c is '\u{2069}' {
      if depth == 1 { continue }
      depth -= 1
    }

    if c is '\n' | '\r' | '\u{1c}'..='\u{1e}' | '\u{85}' | '\u{2028}' | '\u{2029}' {
      text.add("{end_isolate.repeat(depth)}{c}{isolate}")
      depth = 1
    } else {
      text.push_char(c)
    }
  }

  text + end_isolate.repeat(depth)
}

pub fn quoted(typed: Str) -> Text { "“{isolated(typed)}”" }

// The blocks that Unicode keeps for right-to-left scripts, and the controls that set a direction.
fn can_reorder(c: Char) -> Bool {
  c is '\u{590}'..='\u{8ff}' | '\u{fb1d}'..='\u{fdff}' | '\u{fe70}'..='\u{fefc}'
    | '\u{10800}'..='\u{10fff}' | '\u{1e800}'..='\u{1efff}' | '\u{200f}' | '\u{202a}'..='\u{202e}'
    | '\u{2066}'..='\u{2069}'
}

expect isolated("Nan’s 李 📕\n") == "Nan’s 李 📕\n"
expect isolated("ספר\nكتاب") == "\u{2068}ספר\u{2069}\n\u{2068}كتاب\u{2069}"
expect isolated("\u{2066}C++\u{2069} ספר") == "\u{2068}\u{2066}C++\u{2069} ספר\u{2069}"
