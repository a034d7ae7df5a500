// What the page and the server both know about a press. A form shows the message after each
// `where`.

pub type PressName = Text
  where not it.is_blank() and it.char_count() <= 40, "Enter a name of up to 40 characters."

pub type Capacity = Int where 1 <= it <= 12, "A press holds from 1 to 12 books."

pub data PressDetails { name: PressName, capacity: Capacity }
