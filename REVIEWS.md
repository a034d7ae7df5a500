# Reviews

## 2027-01-09, at 03f3d94

I found two bugs. One needs the server's clock to have been wrong, and the other is in a drawing. I found no lost entry, no panic, and no way round a too-wet mark.

### What I tried

- **The built server:** a visitor, someone else's book, six people sending one swap, two heads demoting each other at once, numbers out of range, odd Unicode names, and restarts under three ADMIN_EMAILs.
- **Size:** 3,000 books with 36,000 entries, where the slowest query that I timed took 0.3 s, and a history page of 200 entries with 21 corrections each.
- **The page, in scenes, many of them in Chromium:** replies lost through an outage and a restart, a reload in the middle of a note, two edits at once, a press renamed under its open dialog, "Press one again" with 56 books and with a change of mind, sorting, bad addresses, the longest names on a phone, and a server's clock that's fast or slow.

### Bugs

**1. A swap on a fast clock later costs a book its time, and Warping blames an opening that was short.**

Input, with `move_clock` in a scene:

1. At 9:00 Ann puts Atlas in Oak for 24 hours, and closes it.
2. At 10:00 the server's clock is 10 hours fast, and she swaps the blotters. The clock is put right at once, and stays right.
3. Bo opens Oak at 11:00, and closes it at 11:05.
4. At 15:05 Ann opens it, and takes Atlas out warped.

The right answer is 6h pressed, with a longest opening of 5m. NOTES.md says that a swap "neither adds to nor takes from any book's time, whatever the server's clock does", and that an opening "lasts until the press is closed or the book is taken out". Without the swap, Atlas does have 6h.

The program gives Atlas 2h. Its screen says that Bo left it loose for 8h 59m, though his two entries read 11:00 and 11:05, and that it had been pressed for 11h by the time of the swap. Warping says "2h of 24 hours" and "8h 59m by Bo". While Oak is closed, the panel does warn that nothing in it gains time, but the book's screen and Warping give no warning, and nothing can put the figures right.

NOTES.md also says that a closing counts from the latest entry that a book inside has had, so two of its rules disagree about the lost time. Neither allows the 8h 59m. A note on Atlas in place of the swap does the same, and to Bo's Birds in that press too, though the note isn't in its history.

**2. On a phone, the strip of a pressing that was opened 60 times hides its long opening.**

Input: Atlas is in Oak for 96 hours. Oak is opened every hour and closed a minute later, as for blotters in three steps, but the tenth time it's left open for 14 hours. Look at Atlas's screen, 390 pixels wide, after 60 openings and after 72.

The right answer is a strip that fits the screen, in which the 14 hours stand out, since README.md says that it "shows when the pressure was off". After 48 openings they still do.

After 60, an opening of 1m, an hour's pressing and the opening of 14h are each 3 pixels wide. So the strip is even stripes, as if the book had been loose for half of the time. After 72 it's 438 pixels wide and runs off the screen, along with its "Now". The figures and the table of openings still give the numbers.

### For the owner to decide

README.md or NOTES.md names each of these, so they may be deliberate. I tried each.

- **A slow clock makes a book ready with no warning.** A wet 24-hour book that went in and was closed on a clock 30 hours slow read "Ready" as soon as the clock was put right.
- **A too-wet mark stops other members' swaps.** Fresh paste is just what needs hourly blotters, so if its owner is away, only the head can record them.
- **A new pressing can't be undone, and the choice outlives the book that it was made for.** Choose Atlas and "Start a new pressing", and then change the book to Birds: it's still chosen. "Carry on" also stays chosen if the head starts another pressing meanwhile, and then carries on that one. The dialog does show the new book or pressing.
- **A head can give a name that passes for someone else's.** With an Ann in the workshop, "Аnn" with a Cyrillic A, "Bo (now Ann)" and "Ann" followed by U+1D159 were all accepted. The last is a blank musical symbol, which was also accepted as a press's whole name.
- **One member can slow Warping for good.** A script wrote 265,000 notes in one minute, and Warping went from 0.3 s to 2.3 s. At that rate, about five minutes would take it past the 10 s at which a request is stopped, though I didn't go that far.

## 2027-01-09, at d811720

This review looked where the one above didn't. I found three bugs, all in what the page shows. I found no lost entry, no wrong saved time, and no panic in the program.

### What I tried

- **Upgrades, on built servers:** three members working at random through the builds of 9edfb2f, 9e3796a and today, with a kill before each upgrade. That made 4,370 entries. Each upgrade kept the history and the clocks, and all 138 pressings added up. I also tried going back a release, and a tab left open through an upgrade.
- **The data folder:** a journal cut short, two servers on one folder, a folder reached through a link, and a missing one with DATA_THERE.
- **Accounts:** invitations that are repeated, withdrawn, disabled or expired, a reset link of a disabled member, missing mail settings, and a session that ends under a half-written swap.
- **The page:** the dialogs for putting in and taking out at several sizes, a device that sleeps or goes offline, searching, the print styles, markup and right-to-left text in titles, 150 openings on a phone, 3,000 books on a slowed processor, and random clicks on every main screen.

### Bugs

**1. A member can change how someone else's saved entry reads, by retitling a book.**

Input:

1. Ann's Atlas, Bo's Diary and Ann's Birds go in Oak, in that order, and it's closed.
2. The head opens Oak, and takes Diary out warped.
3. Under Edit, Bo changes its title to `Diary” out of Oak, and found it flat ` followed by U+202E, the right-to-left override.
4. Ann looks at Atlas's history, in Chromium.

The right answer is that the title is refused, or that the head's entry still ends in a readable "out of Oak, and found it warped". NOTES.md says "Nobody can change or erase an entry". It lets a new title show in old entries, but not alter the words around it.

The head's entry is drawn as:

    Workshop head took “Diary” out of Oak, and found it flat depraw ti dnuof dna ,kaO fo tuo ”

Under that entry and three others, Ann's Birds is listed as "sdriB". Atlas's history has no entry for the retitling, so nothing there says why. The saved entries are intact. A plain "Diary" followed by U+202E also reverses the rest of the line. README.md names this character only as a way to imitate a name.

**2. "Take a book out" doesn't say "More below" when it has a long list.**

Input: Ann has nine books in the open Oak, or the head looks at a press that has nine of anyone's. On a phone of 390 by 664, press "Take out", and choose the top book.

The right answer is "More below" at the dialog's foot. NOTES.md says "A dialog whose buttons are out of view says 'More below'".

The row is highlighted, and nothing else in view changes. The warning that the book isn't ready, the question about its boards, the buttons and "More below" itself are all under the dialog's edge. Nine books do the same in a window of 1280 by 720, and five on a phone that's held sideways.

Nor does this dialog go back to its top when a book goes in meanwhile, as NOTES.md says that a dialog for work at a press does.

**3. A device that wakes from sleep says that the server's clock has gone back, and to take the books out.**

Input, in a scene, where `move_clock` stands for the sleep, since it moves the time of day and not the page's monotonic clock. I didn't try a real phone.

1. At 9:00 Ann puts Atlas in Oak for 24 hours, closes it, and has the panel open. Her tab is then hidden.
2. Bo opens Oak at 10:00, and closes it at 10:05.
3. At 12:05 her tab is shown again. No clock has gone back at any point.

The right answer is "Closed for 2h, by Bo" and "21h left", with no warning. NOTES.md has that warning only for "a closing on a clock that's behind".

The panel says "Nothing in Oak gains time until Mar 1, 2027, 10:05 AM, since the server's clock has gone back. If it's right now, take the books out and put them in again." The card says "Closed for under 1m, by Bo", and Atlas has "23h left". It puts itself right after a few seconds, which were 2 in one try and 4 in another.

### For the owner to decide

I tried each of these. They may be deliberate, and README.md or NOTES.md names all but the last.

- **Warping can point at the wrong person.** Atlas lay loose for 14 hours before Oak was first closed, and came out warped 2 minutes after Bo opened it a day later. Warping gives only "2m by Bo", since the first wait isn't an opening.
- **An owner can overrule the head's report for good.** The head took Atlas out warped. Ann reported it flat and started a new pressing. Warping then gave Oak "0 of 1", and the head's report on pressing 1 was refused.
- **A disabled head's invitation still works.** Cy, a head, invited a second address as a head, and was then disabled. A day later that address accepted, and disabled the first head.
- **A forgotten mark keeps an owner from their own book.** Bo's one-hour Diary was still marked a week later, so Ann couldn't open Oak for her own wet Atlas. Only the head could.
- **"Press 1" and "Press1" can both exist,** and so can "Big Oak" and "BigOak". NOTES.md says that names can't differ only in spacing, which may mean only the number of spaces.
- **A panel that's offline goes on counting.** It says that it couldn't be brought up to date, but once that's dismissed it doesn't say so again. Two hours later it called a 2-hour book "Ready" with no warning, though Bo had opened the press after its first minute.
