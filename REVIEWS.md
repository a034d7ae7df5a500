# Reviews

## 2027-01-09, at 03f3d94

I found two bugs. One needs the server's clock to have been wrong, and the other is in a drawing. I found no lost entry, no panic, and no way round a too-wet mark.

### What I tried

- **The built server:** a visitor, someone else's book, six people sending one swap, two heads demoting each other at once, numbers out of range, odd Unicode names, and restarts under three ADMIN_EMAILs.
- **Size:** 3,000 books with 36,000 entries, where the slowest query that I timed took 0.3 s, and a history page of 200 entries with 21 corrections each.
- **The page, in scenes, many of them in Chromium:** replies lost through an outage and a restart, a reload in the middle of a note, two edits at once, a press renamed under its open dialog, "Press one again" with 56 books and with a change of mind, sorting, bad addresses, the longest names on a phone, and a server's clock that's fast or slow.

### Bugs

**1. A swap on a fast clock later costs a book its time, and Warping blames an opening that was short.**

Input, with `move_clock` in a scene:

1. At 9:00 Ann puts Atlas in Oak for 24 hours, and closes it.
2. At 10:00 the server's clock is 10 hours fast, and she swaps the blotters. The clock is put right at once, and stays right.
3. Bo opens Oak at 11:00, and closes it at 11:05.
4. At 15:05 Ann opens it, and takes Atlas out warped.

The right answer is 6h pressed, with a longest opening of 5m. NOTES.md says that a swap "neither adds to nor takes from any book's time, whatever the server's clock does", and that an opening "lasts until the press is closed or the book is taken out". Without the swap, Atlas does have 6h.

The program gives Atlas 2h. Its screen says that Bo left it loose for 8h 59m, though his two entries read 11:00 and 11:05, and that it had been pressed for 11h by the time of the swap. Warping says "2h of 24 hours" and "8h 59m by Bo". While Oak is closed, the panel does warn that nothing in it gains time, but the book's screen and Warping give no warning, and nothing can put the figures right.

NOTES.md also says that a closing counts from the latest entry that a book inside has had, so two of its rules disagree about the lost time. Neither allows the 8h 59m. A note on Atlas in place of the swap does the same, and to Bo's Birds in that press too, though the note isn't in its history.

**2. On a phone, the strip of a pressing that was opened 60 times hides its long opening.**

Input: Atlas is in Oak for 96 hours. Oak is opened every hour and closed a minute later, as for blotters in three steps, but the tenth time it's left open for 14 hours. Look at Atlas's screen, 390 pixels wide, after 60 openings and after 72.

The right answer is a strip that fits the screen, in which the 14 hours stand out, since README.md says that it "shows when the pressure was off". After 48 openings they still do.

After 60, an opening of 1m, an hour's pressing and the opening of 14h are each 3 pixels wide. So the strip is even stripes, as if the book had been loose for half of the time. After 72 it's 438 pixels wide and runs off the screen, along with its "Now". The figures and the table of openings still give the numbers.

### For the owner to decide

README.md or NOTES.md names each of these, so they may be deliberate. I tried each.

- **A slow clock makes a book ready with no warning.** A wet 24-hour book that went in and was closed on a clock 30 hours slow read "Ready" as soon as the clock was put right.
- **A too-wet mark stops other members' swaps.** Fresh paste is just what needs hourly blotters, so if its owner is away, only the head can record them.
- **A new pressing can't be undone, and the choice outlives the book that it was made for.** Choose Atlas and "Start a new pressing", and then change the book to Birds: it's still chosen. "Carry on" also stays chosen if the head starts another pressing meanwhile, and then carries on that one. The dialog does show the new book or pressing.
- **A head can give a name that passes for someone else's.** With an Ann in the workshop, "Аnn" with a Cyrillic A, "Bo (now Ann)" and "Ann" followed by U+1D159 were all accepted. The last is a blank musical symbol, which was also accepted as a press's whole name.
- **One member can slow Warping for good.** A script wrote 265,000 notes in one minute, and Warping went from 0.3 s to 2.3 s. At that rate, about five minutes would take it past the 10 s at which a request is stopped, though I didn't go that far.
