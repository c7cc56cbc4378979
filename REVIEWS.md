# Reviews

## 2027-01-07, at 6e1c9a6
Two bugs were found. Neither gives a wrong total or a wrong export.

### What was tried
All of it was in the built program, on a terminal.
- 300 random fields and sessions, against a model written apart from the code: the short count, the
  exported positions and angles, and in 193 of them the fill's pointings, trimmed, shortened and
  accepted. They had centers at RA 0 and 360 and at Dec ±80, grids down to one cell, and filters
  with commas and quotes. All agreed, and the counts were the same after a restart.
- 150 runs of 300 random keys, and resizing down to 1 by 1 in seven modes. Nothing panicked.
- Archives and plans that were empty, cut short, doubled or oddly written. Links into, out of and
  within the folder, a second copy, files replaced while in use, and signals during an offer.
- The largest grid, long fills and nudges, keys pressed during a search, and large archives.

### Bugs
1. **A key pressed near the end of a fill's search acts on an offer that she hasn't seen.**
   - Input: the demo, with `columns` and `rows` set to 2000 and `cell_arcseconds` to 2. Type `t`,
     `HHHHHHHHKKKKKKKK`, Space, `LJ` 16 times, Enter and `F`. Press Esc as soon as the screen says
     "Searching: 20 pointings found so far", with the hint "Esc stop, and offer those found".
   - Right: the pointings are offered. NOTES.md says that during a search Esc "offers those found so
     far", and that "any other key, even Enter or `s`, is dropped". TICKET.md says that `s` does
     nothing during the search.
   - Seen: the whole fill is thrown away, with no message, and has to be searched for again. Enter
     at that moment adds all 21 pointings to the plan and saves it, though `u` takes them back. `s`
     opens the question. Each happened three times out of three, and again with 62 detectors.
   - That last count stayed on the screen for 0.1 to 0.2 s here. In a search for one pointing, which
     took 1.4 s, the same happened while the screen said "0 pointings found so far".
2. **Exposures that are nowhere near the patch take a minute and a half to load, and as long again
   at each return to their filter.**
   - Input: 2000 by 2000 cells of 6″ at RA 54, Dec -70, with 62 detectors in a camera 2.8° wide. The
     archive is a survey's whole list: 50,000 exposures in r, spread over RA 0 to 100 and Dec -55 to
     0. The nearest is 15° from the center.
   - Right: a few seconds. NOTES.md lets the archive have exposures anywhere on the sky, and none of
     these adds anything. That field opens in 0.3 s with an empty archive, and a field of 21 by 21
     cells opens in 0.2 s with 100,000 far exposures.
   - Seen: it took 88 s to open. Going to g and back with `f` froze the screen for another 91 s.

### For the owner to decide
Each was seen, and may be what you want.
- **Files that change while the program is open aren't noticed.** Rule 5 says that a plan is never
  lost without your being told. Should these warn?
  - A plan.json that's restored from a backup is overwritten at the next change.
  - If plan.json is removed, `q` ends with code 0 and no plan, though the help says "quit, with the
    plan saved".
  - If the folder is replaced by a copy, a second program can open it. The first then saved over
    the five pointings that the second had added, and both ended with code 0.
  - An exposure that's marked rejected in exposures.csv goes on counting until the next start.
- **A dropped pointing can block a longer time.** In the ticket's field, `F`, `[` five times and a
  time of 250 is refused because of pointing 2, though only pointing 1 is on offer, and it would
  help. Without dropping any, 125 is refused, though the ticket allows up to 86,400. This is the
  first open question in NOTES.md. The second, on the night, also behaves as it says there.
- **`e` is ignored without a word while a pattern is being placed or a fill is on offer.** A pattern
  is already in the plan, yet `p`, `e`, `q` ends with code 0 and exports nothing, so an older
  pointings.csv could go to the telescope. Should it say so?
- **An observed pointing counts twice, with no warning.** With a goal of 200 s, one pointing of
  100 s that was also copied into the archive took the short cells from 25 to 5. You've settled
  that it counts until it's deleted. Should the program point out such a pair?
- **A nudge can't be stopped, even by Ctrl-C.** After a fill of 100 pointings at 2000 by 2000 cells,
  `n` held the program for 9 s, with no progress shown. The plan had been saved.

## 2027-01-07, a second review, at 7f38d15
One more bug was found. It gives no wrong total or export, and loses no data. The code hasn't changed
since the review above, whose two bugs are still open.

### What was tried
All of it was in the built program, on a terminal, and in places that the first review left.
- 120 random sessions of stamps, turns and patterns, against a model written apart from the code:
  the best nudge (103 were offered), every step of undo, redo, the drawn map, and that map again
  with the export as the archive. All agreed.
- The footprint's error, which README.md names. Eight fills of a 2.2° camera, up to 4° from the
  center, were exported and laid on a true sphere. Each offered no short cells. Seven left none, and
  one left 7 of 129,600.
- One short cell among a million, which shows in true color, in 256 colors and in characters.
- 25 archives with stray quotes, odd numbers, other encodings and extra or repeated columns, and 24
  hand-edited plans and fields. Long and wide names, and rejecting from a list that has scrolled.
- Keys in quick succession, pastes, odd answers, Ctrl-Z, and closing the terminal during a nudge.
  One field's folder inside another's. A save that keeps failing, and then opening the printed plan.
- An outline of 500 corners at 2000 by 2000 cells, 100,000 exposures on a small patch, and 2,000
  stamps undone. Each took under 6 s.

### Bugs
1. **Esc doesn't stop a fill's search if `[` follows it, and the key after that is lost too.**
   - Input: the demo, with `columns` and `rows` set to 2000, `cell_arcseconds` to 2 and
     `goal_seconds` to 6000. Type `t`, `HHHHHHHHKKKKKKKK`, Space, `LJ` 16 times, Enter and `F`. A
     second later press Esc, and about 0.15 s after that `[`, as if to stop and drop the last one.
   - Right: the search stops, and offers those found. NOTES.md says that on any field "Esc stops it
     within two seconds", that "quitting is as prompt", and that any other key is just dropped.
   - Seen: the search went on for 9 to 12 s, to "Stopped: 100 is the most at a time". A `q` typed
     after the `[` was ignored as well. Esc was lost 12 times out of 12 with 0.1 to 0.2 s between the
     two keys, and 2 out of 4 with 0.3 to 0.5 s. Alone, or followed by `]` or `l`, it stopped the
     search in under a second. So did pressing it again.

### For the owner to decide
Each was seen, and may be what you want.
- **`s` also changes the pointing that was just stamped.** In the ticket's field, stamp one of 100 s,
  and type `s`, `300` and Enter to make the next one longer. Both are exported with 300 s, since the
  first was still selected. The sidebar shows its new time, but the question, the help, README.md
  and NOTES.md don't say that `s` does this. Should the question name the pointing?
- **"The next gets 100 s" isn't true while a pointing is selected.** Accept a fill of 84 s, and press
  Tab and Space. The sidebar says 100 s, and the new pointing is a copy with 84 s.
- **An export that's out of date isn't pointed out.** Stamp, press `e`, move the pointing three cells
  and quit. The exit code is 0, and pointings.csv has the old position. Should `q` warn?
- **A filter's name that's almost the same takes an exposure out of the totals without a word.** An
  archive's `R`, as NOTES.md says, becomes a new filter beside `r`. So does `r` with a no-break space
  after it, which looks just like `r` on the screen. Should the program list the filters it adds?
