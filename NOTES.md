# Notes

## Rules that must always hold
1. A cell's total is exactly the whole seconds from the working detectors that cover its center, in
   the filter that I selected. Gaps and dead areas add nothing.
2. A rejected exposure adds nothing.
3. A nudge that I'm offered always leaves fewer target cells short than there are now.
4. The pointings that I export are the ones that I planned: once they're observed, they give the
   depth that I saw.
5. My archive is never changed. My plan is never lost without my being told, and neither is one that
   was put in its place.
6. An exported pointing that comes back through the archive covers exactly the cells that it covered
   in my plan, wherever it is on the map.
7. Opening, saving and opening a plan again, however often, never moves a pointing on the sky.
8. Accepting a fill never leaves the time used above the night's length, if I set one.
9. Every proposed pointing takes away some missing seconds, and accepting gives exactly the totals
   and counts that the offer showed.
10. A fill never changes or removes anything that was already in my plan. So the pointings that were
    there keep their own exposure times.
11. Changing a fill's exposure time never moves a proposed pointing, or changes their order.
12. An offer is only accepted, declined or changed by a key that I pressed after it appeared.

## Other rules
These are the ones that neither SPEC.md nor README.md gives.

### The field and the archive
- A patch may be 10° across at most, and its center has to be within 80° of the equator.
- Detectors may touch but not overlap, and lie within 5° of the camera's center along each axis. A
  detector or a dead area includes its low edges and not its high ones.
- Names are case-sensitive, and spaces around a filter's or a detector's are dropped, in field.json
  as in the archive. A detector's can't have a `;`. A filter that only the archive names is added to
  the list.
- An exposure lasts 86,400 seconds at most, and a goal is 1 to 1,000,000,000 seconds. Both are whole
  seconds, so an archived exposure of 89.6 is refused, and one of 90.0 is accepted.
- An archive is refused whole if it repeats an id, names an unknown detector, or is a link to a file
  outside the field's folder.
- An exposure anywhere on the sky loads, and is listed with its own angle.
- A pointing that has been observed and added to the archive counts twice, until it's deleted from
  the plan.

### The map
- Positions are rounded to a milliarcsecond on the map. Angles, and the lean of north by which a
  footprint is turned, are rounded to a thousandth of a degree.
- An angle is shown and exported from 0 to under 360. A pattern shows the angle at its own center.
- On a pole, north is as it would be just beside the pole, at the exposure's right ascension.
- Patterns, nudges and a nudge's words go along the map's axes, as moves do.
- Where a pixel spans several cells, it has a warm color if any target cell in it is short.

### Changing the plan
- The filters share one target. The cursor is always an outline's last corner.
- A new pointing may leave the patch, but stays within 10° of its center along each of the map's
  axes. It uses every detector that field.json calls working.
- A pattern is in the plan from the moment it appears, so quitting keeps it. Once it's kept, its
  pointings move one at a time. Canceling it is an undo, so redo brings it back, and no longer
  brings back what was undone before it was stamped.
- `X` is one change, and says how many pointings it deleted. With none, it says so and changes
  nothing.
- Undo covers the plan and the choice of filter, back to the start of this run. Going to another
  filter ends the redo history, as any change does.
- A nudge shifts by up to 12 whole cells each way, and turns by 0°, 1°, 2° or 5°. Among equally good
  ones, the least turn wins, and then the shortest shift. It may make a good cell fall short, as
  long as it fills more than it opens.
- A search for a nudge can't be interrupted, and shows no progress.

### The night
- A night is 0 to 86,400 seconds, and each pointing's overhead is 0 to 3,600. Both start at 0, also
  in a saved plan that doesn't give them. Overhead adds no depth.
- When the time used is over the night, the sidebar says by how much. So do the export's message,
  and Enter on a fill that's too long to accept.
- The sidebar shows the overhead unless it's 0. When it's short of rows it leaves out its
  separators, and an offer's warning about the night takes the place of its progress bar.

### The fill
- A fill lets go of any selection. Each of its pointings is centered on a cell of the patch, in the
  target or not. Ties go to the cell nearest the patch's center, then the northernmost, then the
  easternmost.
- Of its reasons to stop, it gives the first that applies, in README.md's order. If it found no
  pointings, or the target has no cells, it says why and changes nothing.
- While it searches, it shows how many it has found, over the plan as it is. On 1000 by 1000 cells
  with 62 detectors, of up to 20 dead areas each, a pointing takes two seconds at most. On any
  field, Esc or quitting takes two seconds at most, apart from the waits that README.md names.
- Its offer gives the number of pointings, how long each is, the time that they add with overheads,
  and the short cells and missing seconds before and after. `[` drops them down to one.
- The offer says why the search stopped, unless its time differs from the one that it searched with.
  While any pointing is dropped, it says how many instead.
- While another time is asked for, the proposal stays on the map, and Esc goes back to the offer as
  it was. A time that's refused says why, and can be corrected. If it's too long, the first pointing
  that would take nothing away is named, dropped or not.
- Nothing of an offer is saved or exported until it's accepted.

### Keys in a search or an offer
- While the screen says "Searching", Esc offers the pointings found so far, and the cursor, zoom and
  quitting work. Any other key is dropped. That holds however late the key is handled, even if the
  search has ended with no pointings. So Esc, once or twice, leaves those found on offer.
- A fill's offer takes Enter, Esc, `s`, `[` and `]`, and a nudge's takes Enter and Esc. They're
  dropped if they're typed before it has appeared, even right behind the `F` or the `n`. Besides
  those, only zoom, quitting, `e` and, for a fill, the cursor do anything.

### Saving and exporting
- A change is saved before it's drawn. A save that fails is tried again every half second, and at
  the end.
- plan.json is compared byte for byte at each change, each export and the end, and not in between.
  One that can't be read counts as a save that failed. If there never was one, and nothing has
  changed, none is written.
- A plan is refused, and left alone, if it's damaged, was made for another center, or uses a filter
  that the field no longer has.
- A plan from the flat patch is only rewritten at the next change, and the earlier program then
  refuses it. If it's out of reach, the message gives the first such pointing's number.
- Only one copy of the program may have a folder open. A copy that's put in its place is another
  folder, so a second may open that. Whichever saves there first keeps it, and the other's saves
  fail.
- A save or an export follows a link within the folder.
- An export saves the plan first. It lists the pointings of every filter, numbered from 1, and
  replaces the last one.
- `e` writes nothing, and says why, if there are no pointings, if an outline, a pattern, the
  archive's list or an offer is open, or if the write fails. If that was the last export that was
  asked for, the program says so again as it ends. In a question, the help or a fill's search, `e`
  asks for none.
