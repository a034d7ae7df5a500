# Notes

## Open questions about the spec

None.

## Rules that must always hold

Who may do what:

- A visitor sees nothing but the sign-in form. Nobody joins without an invitation from the workshop head.
- Every member sees every press, every book and all of the history. Only the head sees email addresses.
- Any member may open a press, change or swap its blotters, close it, tighten it, put in a book of their own, and add a note.
- Only a book's owner or the head may move it, change its details, mark it as too wet, lift that mark, or say how its boards came out. A book never changes owner.
- Only the head sets up presses, names people, and loads the sample.

The presses:

- A book gains pressing time only while its press is closed, and then gains all of it. Nothing that anyone records adds to or takes from the time that a book has had.
- Time goes by the server's clock, which is trusted. If that has been set back, a closing counts from the latest entry that any book inside has had since it went in. Nothing that's recorded between a closing and the next opening holds back a later closing.
- No swap, note or tightening at a closed press ever costs a book time, whatever the server's clock does.
- The panel says that the server's clock has gone back only when it has.
- While a book is marked as too wet, nobody but its owner or the head records an opening of its press. So only the head opens a press that has two owners' wet books.
- A refused attempt changes nothing, so it isn't recorded, and it leaves every clock alone.
- Nobody records an opening without having been shown the books that are in the press at that moment.
- A swap of blotters is an opening, so the rules on too-wet books and on being shown the books hold for it too.
- A swap neither adds to nor takes from any book's time, whatever the server's clock does.
- A swap is recorded whole or not at all, and never leaves a closed press open.
- A book goes in or comes out only while the press is open, and is in one press at most.
- A press never holds more books than it has room for, and a retired one holds none.

Looking again, which goes for the button that sets or lifts a mark, "Take it out", and the dialogs that open, close or tighten a press, or change or swap its blotters, on every screen:

- If someone else changes a mark, a book's place or a press while a person's button for it is on the screen, their first click records nothing, whether or not their device has slept.
- Once the page has caught up, a sleep makes no difference to whether they're stopped, or how often. One change never stops them twice, and a sleep alone never stops them.
- A click that's stopped records nothing, says why, and keeps what they've chosen and typed.
- While the page says "Catching up…", a click records nothing if there's a change that it hasn't shown. They may be stopped once more when it does show it.

Pressings:

- Once a new pressing has started, nothing changes an earlier one's stage, time needed, time had or report.
- All the time that a book gains goes to its latest pressing, so its pressings always add up to its total.
- No book is called ready on time from an earlier pressing.
- A book that stands reported as warped can't carry on.
- An edit or a report is about the latest pressing, and is refused if it was begun before that started.

The history:

- Every opening, blotter change, swap and tightening appears in the history of every book that was inside, and of no other.
- Every change to a press or a book is recorded, by an entry that says just what changed. No entry says that one changed when it didn't.
- Every entry has the name of the person who made it, which is never blank, and the server's time.
- Nobody can change or erase an entry, not even the head. Nor can anyone delete a book or a press.
- A correction is words only, and changes no clock.
- Nothing that one person types changes how the rest of another's entry reads. No title, name, note or correction reverses or reorders any words but its own, on any screen or in a refusal, whenever it was saved.

Names:

- Nobody, not even the head, can come by a name that another account has, or has made an entry under. Invited and disabled accounts count.
- Whenever the register says who did something, it shows the name that they had then and the name that they have today.
- No renaming changes a saved entry.
- No member, press or book is given a name or title that has only spaces and invisible characters.

## Other rules that a user would notice

- A tightening is either the closing of an open press, which starts its clocks, or another turn on a closed one, which leaves them running.
- Blotters are changed while the press is open, and swapped while it's closed, even if it's empty. A swap is one entry, takes only an optional note, and is refused as an opening would be, in the same words.
- After a swap, the press's card reads as if that person had just closed it. Anyone who had begun work at that press is asked to look again, so two people who send the same swap record it once.
- A swap counts, in the latest pressing of each book inside, as one blotter change and one opening, which lasts no time and has the reason "Change blotters". Warping goes by that too, and the strip marks it with a line.
- A new press starts open and empty. Once it holds books, its card says "Not yet closed", with no time and no name, until it's first closed. A refusal to open it, tighten it or swap its blotters names nobody either.
- A book enters the register when it's first put in a press, which starts its pressing 1. Pressings are numbered from 1, and each has its own stage, time needed, time had and report. The stages are Nipping, Lining, Covering, Casing in, Flattening and Other, and a form starts on Other.
- Whoever puts a book back chooses, and neither choice is made for them. "Carry on" keeps the latest pressing and its time. "Start a new pressing" takes a stage and a time needed, and counts from zero.
- Once a book is chosen under "Press one again", the dialog shows its latest pressing's number, stage, time had, time needed and report.
- Starting a pressing and going in are one entry, which gives the number, stage and time needed. That goes for pressing 1 too.
- Time left, "Ready" and the list of books go by the latest pressing. That list and the dialogs that list a press's books give its stage.
- If a new pressing starts, an edit or a report that's under way says so and can't be sent, even if it changes only the title. A form for taking the book out starts over.
- A book's screen gives its total time and lists its pressings. Its figures, strip and openings are those of the chosen pressing, at first the latest, and its history is whole. An earlier pressing shows neither time left nor "Ready".
- A strip always fits its screen, and is to scale. A swap, or a stretch that's under a 200th of it, is a thin mark. If there are over 24 marks of one kind, those within a 24th of the strip share one, which is as wide as they are together and says how many they are.
- A book that an earlier release saved has one pressing, of stage Other, with its time and report as they stood.
- Warping gives each press, retired or not, its warped pressings out of its reported ones. A pressing counts once for each press that was closed on it, however briefly, by its report as that stands.
- Warping lists every pressing that stands reported as warped, newest report first, in pages. Reporting it as warped again moves it to the top.
- An opening lasts from its own entry to the one that closes the press or takes the book out, or 0m if that's dated earlier. The wait between going in and the first closing isn't one. Lengths are compared exactly, and not as they're rounded on the screen, and the earlier wins a tie.
- Putting a book in or taking one out shifts the stack, so it appears in the histories of its neighbors too.
- A note on a press appears in the history of every book inside. A note, a mark, an edit or a report on one book appears in its own history and its press's, and not in its neighbors'. Setting up a press appears in no book's.
- A book that has had its time is shown as ready, and goes on gaining time until it's taken out.
- After a closing on a clock that's behind, the panel says when the books will start to gain time. Taking them all out and putting them in again starts it at once.
- A closing, an opening, and any entry that a book gets while its own press is open can hold back a closing. That includes a correction, whichever press its entry was about. A closing that an earlier release held back stays held back.
- A wait for the clock is in nobody's opening. It counts as neither pressed nor loose, and the strip leaves it out.
- Taking a book out lifts its too-wet mark. The mark never lapses by itself.
- A correction is shown under the entry that it corrects, in every history that has that entry. If the entry has over 20, only the newest are, and the rest are listed as entries of their own. A correction can't itself be corrected, so add another to the same entry.
- An entry keeps the name that its author had at the time. If today's differs at all, even in case, both are shown, as "Ann (now Ann Holm)". That goes for corrections, a book's openings, a press's card and a refusal at a press too.
- Members can't rename themselves, and renaming a person isn't an entry.
- Inviting or renaming with a taken name is refused with "That name belongs to someone else." Nothing changes, and no mail goes out. People's names are compared as presses' are. A person's own entries don't keep them from a name, and one that has no entry is free once it's given up or its invitation is withdrawn.
- A head who's added at start-up gets the first free name of "Workshop head", "Workshop head 2" and so on.
- A name or title that shows as nothing is refused as a blank one is. U+2800 counts as a space. The invisible characters are Unicode's default ignorable ones, U+FFF9 to U+FFFC, and the control characters that aren't spaces.
- A name or title is checked whenever it changes at all, and only then. So a person, press or book that an earlier release gave a shared or invisible one can keep it, be edited or invited again under it, and be given a free one.
- A title, a name or a line of a note reads in the direction of its first letter, so Hebrew and Arabic run from right to left. The words round it, and any list that it's in, run from left to right. It's saved as it was typed.
- An entry names at most three of the books whose history it's in, and then "and 9 more", which opens to show the rest.
- The history shows a book or a press under the name that it has today. Each renaming is an entry, which has the old name.
- A book is reported as flat, still damp or warped when it's taken out. Its owner or the head can report again later, and carrying on clears the report.
- Two presses can't have names that differ only in case, spacing or invisible characters. A retired press leaves the panel and keeps its history, and nobody can open, close or tighten it, or change or swap its blotters. The head can bring it back, open or closed as it was.
- Every dialog for work at a press, including those for putting in and taking out, starts at its top, and goes back there if a book goes in or comes out meanwhile.
- A dialog whose buttons are out of view says "More below".
- A press is drawn only as tall as it needs to be, whatever stands beside it.
- The panel warns of an open press once a book inside has been loose for 15 minutes. The time for which it stood empty doesn't count.
- A book's buttons are stopped by a change to its mark or its place. A press's dialogs are stopped by one to any book inside, or by an opening, a closing or a swap. A note, an edit, a tightening or a blotter change at an open press stops nobody.
- A change stops a click however old it is, and even if it has been undone. A person's own change on another tab or device stops them too, but not one that they made on that page. A button that comes back after its book was shown as out starts afresh.
- If a change leaves a job impossible, as when someone else has closed the press, the first click gives that reason. Any refusal counts as being asked to look again.
- What's typed in a dialog for work or for a note stays while other people work.
- No screen is drawn until the page has heard the server's time.
- After a device has slept or had its clock changed, or when work arrives that's dated over a minute ahead, the page says "Catching up…" until it has heard that time again. Meanwhile, whatever has running times keeps to the work that it was showing, or stays blank if the person has only just gone to it.
- There's no limit on how much a member records.
- The sample can be loaded into any empty register, after a warning, and into no other. It can't be erased afterwards. Its people are made up, take no names, and can't sign in or be renamed, and its entries are dated over the days before it was loaded. That is the only exception to the rules on names, times and clocks.
