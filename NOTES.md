# Notes

## Open questions about the spec

The first three are harms that the rules allow, so settle them before a release.

- **Should a name stand for one person?** Two members can have the same name, and the history can't then tell them apart. A head can also take a member's name, open a press, and change it back. The entry then reads as that member's, and nothing records the renamings. A name or a title can be made of invisible characters too. We trust the head with names. The alternative is to refuse a name that's taken or invisible, and to put each renaming in the history.
- **Can the server's clock be trusted?** If it's put forward while a press is closed, the books gain the jump. So a book that goes in and is closed on a clock 30 hours slow has 30 hours as soon as that's put right, and is called ready. We trust the clock. The alternative is to refuse work while it's behind the register's latest entry, which catches most slow clocks, but stops the whole workshop after a fast one.
- **Should there be a limit on how much one member records?** There's none, and nothing can be erased. A member with a script can bury a history under hundreds of pages, slow down each closing of that press, make the list of books or a book's strip too large to draw, or fill the server. Each entry has their name, and the head can disable them. The alternative is a daily limit, which could refuse a real opening.
- **Who may open a press that holds too-wet books of two owners?** The spec says "only that owner or the workshop head". We apply that to each book, so neither owner may, and only the head can until one of them lifts their mark. Letting either one open it would disturb the other's wet book.
- **Who may mark a book as too wet?** The spec says "someone", and then "that owner". We let the book's owner or the head set and lift the mark. Either way, it's the owner who may then open the press.
- **Should the sample be allowed in a real register?** The head is warned first, but once it's loaded, its made-up entries stay for good. The alternative is to offer it only on a server that's started for a trial.
- **Should a refused opening appear in the history?** Nothing happened to the books, so we save nothing.
- **Does a correction change a clock?** We take it to be words only. If someone forgot to record a closing, the books lose that time on the panel, and a note can say so.
- **What if a press is closed while the server's clock is behind its books' histories?** Either the clock is wrong now, or it was fast before, and the server can't tell which. We count from the latest entry of the books inside, since a book that's called ready too soon is worse than one that stays in too long. If the clock was fast before, the books lose that much time, unless someone takes them all out and puts them in again. The panel says so.

## Rules that must always hold

Who may do what:

- A visitor sees nothing but the sign-in form. Nobody joins without an invitation from the workshop head.
- Every member sees every press, every book and all of the history. Only the head sees email addresses.
- Any member may open a press, change its blotters, close it, tighten it, put in a book of their own, and add a note.
- Only a book's owner or the head may move it, change its details, mark it as too wet, lift that mark, or say how its boards came out. A book never changes owner.
- Only the head sets up presses, names people, and loads the sample.

The presses:

- A book gains pressing time only while its press is closed, and then gains all of it. Nothing that anyone records adds to or takes from the time that a book has had.
- Time goes by the server's clock. If that has been set back, a closing counts from the latest entry that any book inside has had since it went in.
- While a book is marked as too wet, nobody but its owner or the head records an opening of its press.
- A refused attempt changes nothing, so it leaves every clock alone.
- Nobody records an opening without having been shown the books that are in the press at that moment.
- A book goes in or comes out only while the press is open, and is in one press at most.
- A press never holds more books than it has room for, and a retired one holds none.

The history:

- Every opening, blotter change and tightening appears in the history of every book that was inside, and of no other.
- Every change to a press or a book is recorded, by an entry that says just what changed. No entry says that one changed when it didn't.
- Every entry has the name of the person who made it, which is never blank, and the server's time.
- Nobody can change or erase an entry, not even the head. Nor can anyone delete a book or a press.

## Other rules that a user would notice

- A tightening is either the closing of an open press, which starts its clocks, or another turn on a closed one, which leaves them running.
- Blotters can be changed only while the press is open.
- A new press starts open and empty.
- A book enters the register when it's first put in a press. If it's taken out and pressed again, it keeps the time that it has had.
- Putting a book in or taking one out shifts the stack, so it appears in the histories of its neighbors too.
- A note on a press appears in the history of every book inside. A note, a mark, an edit or a report on one book appears in its own history and its press's, and not in its neighbors'. Setting up a press appears in no book's.
- A book that has had its time is shown as ready, and goes on gaining time until it's taken out.
- Taking a book out lifts its too-wet mark. The mark never lapses by itself.
- A correction is shown under the entry that it corrects, in every history that has that entry. If the entry has over 20, only the newest are, and the rest are listed as entries of their own. A correction can't itself be corrected, so add another to the same entry.
- An entry keeps the name that its author had at the time. Members can't rename themselves, so that none of them can sign as someone else.
- The history shows a book or a press under the name that it has today. Each renaming is an entry, which has the old name.
- A book is reported as flat, still damp or warped when it's taken out. Its owner or the head can report again later, and pressing it again clears the report.
- Two presses can't have names that differ only in case, spacing or invisible characters. A retired press leaves the panel and keeps its history, and nobody can open, close or tighten it or change its blotters. The head can bring it back, open or closed as it was.
- A dialog for work at a press starts at its top, and goes back there if a book goes in or comes out meanwhile.
- The panel warns of an open press once a book inside has been loose for 15 minutes. The time for which it stood empty doesn't count.
- What's typed in a dialog for work or for a note stays while other people work.
- No screen is drawn until the page has heard the server's time.
- The sample can be loaded only into an empty register, and can't be erased afterwards. Its people are made up and can't sign in, and its entries are dated over the days before it was loaded. That is the only exception to the rules on names, times and clocks.
