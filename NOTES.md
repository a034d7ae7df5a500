# Notes

## Open questions about the spec

None.

## Rules that must always hold

Who may do what:

- A visitor sees nothing but the sign-in form. Nobody joins without an invitation from the workshop head.
- Every member sees every press, every book and all of the history. Only the head sees email addresses.
- Any member may open, close or tighten a press, change or swap its blotters, put in a book of their own, and add a note.
- Only a book's owner or the head may move it, change its details, mark it as too wet, lift that mark, or report on its boards. A book never changes owner.
- Only the head sets up presses, names people, and loads the sample.

The presses:

- A book goes in or comes out only while the press is open, and is in one press at most. A press never holds more books than it has room for, and a retired one holds none.
- While a book is marked as too wet, nobody but its owner or the head records an opening of its press. So only the head opens a press that has two owners' wet books.
- Nobody records an opening without having been shown the books that are in the press at that moment.
- A swap of blotters is an opening, so those two rules hold for it. It's recorded whole or not at all, and never leaves a closed press open.
- A refused attempt changes nothing, so it isn't recorded, and it leaves every clock alone.

Time:

- A book gains pressing time only while its press is closed, and then gains all of it. Nothing that anyone records, even a correction, adds to or takes from the time that a book has had.
- Time goes by the server's clock. If that has been set back, a closing is held back: it counts from the latest entry that any book inside has had since it went in. Nothing that's recorded between a closing and the next opening holds one back. So, whatever that clock does, no swap, note or tightening at a closed press changes a book's time.
- The panel says that the server's clock has gone back only when it has.

Pressings:

- All the time that a book gains goes to its latest pressing, so its pressings add up to its total. No book is called ready on time from an earlier pressing.
- Once a new pressing has started, nothing changes an earlier one's stage, time needed, time had or report. An edit or a report is about the latest pressing, and is refused if it was begun before that started.
- A book that stands reported as warped can't carry on.

The history:

- Every change to a press or a book is recorded, by an entry that says just what changed. No entry says that one changed when it didn't.
- Every opening, blotter change, swap and tightening appears in the history of every book that was inside, and of no other.
- Every entry has the name of the person who made it, and the server's time.
- Nobody can change or erase an entry, not even the head, and not by renaming anything. Nor can anyone delete a book or a press.
- No title, name, note or correction reverses or reorders any words but its own, on any screen or in a refusal, whenever it was saved.

Names:

- Nobody, not even the head, can come by a name that another account has, or has made an entry under. Invited and disabled accounts count.
- Whenever the register says who did something, it shows the name that they had then, and today's too if that differs at all, as in "Ann (now Ann Holm)".
- No member, press or book is given a name or title that's blank, or has only spaces and invisible characters.

Looking again, which goes for the button that sets or lifts a mark, "Take it out", and the dialogs that open, close or tighten a press, or change or swap its blotters, on every screen:

- If someone else changes a mark, a book's place or a press while a person's button for it is on the screen, their first click is stopped. It records nothing, says why, and keeps what they've chosen and typed.
- Once the page has caught up, a sleep makes no difference to whether they're stopped, or how often. One change never stops them twice, and a sleep alone never stops them.
- While the page says "Catching up…", a click records nothing if there's a change that it hasn't shown. They may be stopped once more when it does show it.

## Other rules that a user would notice

The presses:

- A new press starts open and empty. Once it holds books, its card says "Not yet closed", with no time and no name, until it's first closed. A refusal there names nobody either.
- A tightening is either the closing of an open press, which starts its clocks, or another turn on a closed one, which leaves them running.
- Blotters are changed while the press is open, and swapped while it's closed, even if it's empty. A swap is one entry, takes only an optional note, and is refused in an opening's words. The card then reads as if that person had just closed the press. Each book inside counts one blotter change, and one opening for the reason "Change blotters", which its strip marks with a line.
- The panel warns of an open press once a book inside has been loose for 15 minutes. The time for which it stood empty doesn't count.
- Taking a book out lifts its too-wet mark. The mark never lapses by itself.
- A retired press leaves the panel and keeps its history, and nobody can work at it. The head can bring it back, open or closed as it was.
- A correction can hold back a closing like any other entry, whichever press its own entry was about. The panel says when the books will start to gain time, and taking them all out and putting them in again starts it at once. The wait is in no opening, is neither pressed nor loose, and is left out of the strip.

Pressings:

- A book enters the register when it's first put in a press, which starts its pressing 1. The stages are Nipping, Lining, Covering, Casing in, Flattening and Other, and a form starts on Other.
- Under "Press one again", the dialog shows the chosen book's latest pressing, and neither choice is made for the person. "Carry on" keeps that pressing and its time, and clears its report. "Start a new pressing" takes a stage and a time needed.
- Time left, "Ready", the list of books and the dialogs that list a press's books all go by the latest pressing, and those lists give its stage. A book that's ready goes on gaining time until it's taken out.
- A book is reported as flat, still damp or warped when it's taken out, and can be reported on again while it's out.
- If a new pressing starts, an edit or a report that's under way says so and can't be sent, even if it changes only the title. A form for taking the book out starts over.
- A book's screen gives its total time and lists its pressings. Its figures, strip and openings are those of the chosen pressing, at first the latest, and its history is whole. An earlier pressing shows neither time left nor "Ready".
- On a strip, a swap, or a stretch that's under a 200th of the whole, is a thin mark. If there are over 24 marks of one kind, those within a 24th of the strip share one, which is as wide as they are together and says how many they are.
- An opening lasts from its own entry to the one that closes the press or takes the book out, or 0m if that's dated earlier. Lengths are compared exactly, and not as they're rounded on the screen, and the earlier wins a tie.
- Warping gives each press, retired or not, its warped pressings out of its reported ones. A pressing counts once for each press that was closed on it, however briefly, by its report as that stands.
- Warping lists the warped pressings in pages, newest report first. Reporting one as warped again moves it to the top.

The history:

- A correction is shown under its entry. If the entry has over 20, only the newest are, and the rest are listed as entries of their own. A correction can't itself be corrected.
- An entry names at most three of the books whose history it's in, and then "and 9 more", which opens to show the rest.
- The history shows a book or a press under the name that it has today. Each renaming is an entry, which has the old name.
- The sample can be loaded into any empty register, after a warning. Its people are made up, take no names, and can't sign in or be renamed, and its entries are dated over the days before it was loaded. That is the only exception to the rules on names and time.

Names:

- Two people's names, or two presses', count as the same if they differ only in case, in invisible characters, in spaces at either end, or in the kind or number of spaces between two words. So "Press 1" and "Press1" are different names. U+2800 counts as a space. The invisible characters are Unicode's default ignorable ones, U+FFF9 to U+FFFC, and the control characters that aren't spaces.
- A person's taken name is refused with "That name belongs to someone else.", and a name or title that shows as nothing is refused as a blank one is. A person's own entries don't keep them from a name, and one that has no entry is free once it's given up or its invitation is withdrawn.
- A name or title is checked whenever it changes at all, and only then. So a person, press or book that an earlier release gave a shared or invisible one can keep it, and be edited or invited again under it.
- A head who's added at start-up gets the first free name of "Workshop head", "Workshop head 2" and so on.
- A title, a name or a line of a note is saved as it was typed, and reads in the direction of its first letter. The words round it, and any list that it's in, run from left to right.

The page:

- A book's buttons are stopped by a change to its mark or its place. A press's dialogs are stopped by one to any book inside, or by an opening, a closing or a swap, so two people who send the same swap record it once. A note, an edit, a tightening or a blotter change at an open press stops nobody.
- A change stops a click however old it is, and even if it has been undone. A person's own change on another tab or device stops them too, but not one that they made on that page. A button that comes back after its book was shown as out starts afresh.
- If a change leaves a job impossible, as when someone else has closed the press, the first click gives that reason. Any refusal counts as being asked to look again.
- No screen is drawn until the page has heard the server's time. After a device has slept or had its clock changed, or when work arrives that's dated over a minute ahead, the page says "Catching up…" until it has heard that time again. Meanwhile, whatever has running times keeps to the work that it was showing, or stays blank if the person has only just gone to it.
- Every dialog for work at a press starts at its top, and goes back there if a book goes in or comes out. Any dialog whose buttons are out of view says "More below".
- What's typed in a dialog for work or for a note stays while other people work.
- A press is drawn only as tall as it needs to be, whatever stands beside it.
