// How an entry in the history is put into words.
import ../../share/book_details { BookDetails }
import ../../share/direction { isolated, quoted }
import ../../share/events { Revision, Start }
import ../../share/press_details { PressDetails }
import ../../src/history { ShownEntry }
import ./progress

// What its author did. It follows their name.
pub fn deed(entry: ShownEntry) -> Text {
  press = isolated(entry.press?.name else "a press")
  book = quoted(entry.subject?.name else "a book")
  match entry.event {
    :opened(reason) => "opened {press} {reason.purpose}"
    :blotters_changed => "changed the blotters in {press}"
    :blotters_swapped => "swapped the blotters in {press}, and closed it again"
    :closed => "closed and tightened {press}"
    :tightened => "tightened {press} further"
    :put_in(is_wet) => "put {book} in {press}{wetness(is_wet)}"
    :started(start) => "put {book} in {press} for {pressing(start)}{wetness(start.is_wet)}"
    :taken_out(finding) => "took {book} out of {press}, and found it {finding.label.lower_ascii()}"
    :marked_wet => "marked {book} as too wet to disturb"
    :mark_lifted => "lifted the too-wet mark from {book}"
    :book_changed(revision) => "changed {book}: {book_changes(revision)}"
    :inspected(finding) => "looked at {book}, and found it {finding.label.lower_ascii()}"
    :noted => "added a note on {if entry.subject is none { press } else { book }}"
    :corrected(number) => "corrected entry {number}"
    :press_added => "added {press}"
    :press_changed(revision) => "changed {press}: {press_changes(revision)}"
    :retired => "retired {press}"
    :restored => "brought {press} back into use"
  }
}

fn wetness(is_wet: Bool) -> Str {
  if is_wet { ", too wet to disturb" } else { "" }
}

fn pressing(start: Start) -> Text {
  "pressing {start.number} ({start.plan.stage.label}, {progress.time_asked(start.plan)})"
}

fn book_changes(revision: Revision<BookDetails>) -> Text {
  Revision { was, now } = revision
  differences([
    ("title", quoted(was.title), quoted(now.title)),
    ("stage", Text(was.stage.label), Text(now.stage.label)),
    ("pressing time", progress.time_asked(was.plan()), progress.time_asked(now.plan())),
    ("cloth", Text(was.cloth.name), Text(now.cloth.name)),
  ])
}

fn press_changes(revision: Revision<PressDetails>) -> Text {
  Revision { was, now } = revision
  differences([
    ("name", quoted(was.name), quoted(now.name)),
    ("capacity", "{was.capacity}", "{now.capacity}"),
  ])
}

fn differences(parts: [(Str, Text, Text)]) -> Text {
  parts
    .filter(((_, was, now)) => was != now)
    .map(((what, was, now)) => "{what} from {was} to {now}")
    .join(", ")
}

expect press_changes(Revision {
  was: PressDetails { name: "Oak", capacity: 2 },
  now: PressDetails { name: "Oak", capacity: 3 },
}) == "capacity from 2 to 3"
