# Notes

## Open questions
- **How flat is flat?** A position's offset east is its difference in right ascension times the
  cosine of the patch center's declination, and north is up everywhere. That drifts from the real
  sky as a patch gets wider or nearer a pole, so a patch may be 10° across at most, and its center
  has to be within 80° of the equator. Even so, it's 13″ from a tangent plane at the demo's corner,
  where the gaps are 90″, and nearly 3° at those limits. Should a tangent plane be used instead?
- **Who rejects an exposure?** The archive says so first, and the scientist may overrule it either
  way. Her verdict is kept in the plan, and never written to the archive.
- **May a nudge make a good cell fall short?** Here it may, as long as it fills more than it opens.
- **What about an archived exposure of 89.6 seconds?** It's refused, since totals are in whole
  seconds and rounding would be a guess. 90.0 is accepted.
- **What happens once the pointings are observed?** If they're added to the archive, they count
  twice until she deletes them from the plan. Every export also numbers its pointings from 1. Should
  the program retire a pointing that the archive has, or have a key that clears them all?
- **Should a canceled pattern, or a look at another filter, end the redo history?** Both do, as any
  change does. The alternative is for a cancel to restore it, and to leave the filter out of undo.
- **Should a save follow links?** It does, within the folder, so a program that swaps a link at just
  the wrong moment can have an export replace the archive. Such a program can usually replace the
  archive itself. Replacing the link would close that gap, but pointings.csv couldn't then be one.
- **May the archive be a link to a shared copy elsewhere?** It's refused, since the program may only
  reach the field's folder. Allowing it would widen the limits in package.stet.
- **Should a long search be interruptible?** On the largest field, a nudge over 30 pointings holds
  the screen for about 10 seconds, with no sign of progress. The plan is saved by then.

## Rules that must always hold
1. A cell's total is exactly the whole seconds from the working detectors that cover its center, in
   the filter that I selected. Gaps and dead areas add nothing.
2. A rejected exposure adds nothing.
3. A nudge that I'm offered always leaves fewer target cells short than there are now.
4. The pointings that I export are the ones that I planned: once they're observed, they give the
   depth that I saw.
5. My archive is never changed, and my plan is never lost without my being told.

## Other rules
- A cell is short if it's in the target and its total is below the selected filter's goal. Each
  filter has its own goal, and they share one target.
- Positions are rounded to a milliarcsecond, and angles to a thousandth of a degree. A detector or a
  dead area includes its low edges and not its high ones.
- A center on the target's outline is inside it. Where an outline crosses itself, a cell is inside
  if a ray from it crosses an odd number of edges. The cursor is always an outline's last corner.
- An exposure lasts 86,400 seconds at most, and a goal is 1 to 1,000,000,000 seconds.
- Detectors may touch but not overlap, and lie within 5° of the camera's center along each axis.
- An archive is refused whole if it repeats an id or names an unknown detector. A filter that only
  the archive names is added to the list, and names are case-sensitive. Spaces around a filter's or
  a detector's name are dropped, in field.json as in the archive.
- A detector's name can't have a `;`, since the archive puts that between names.
- A new pointing may leave the patch, but stays within 10° of its center along each axis. It uses
  every detector that field.json calls working.
- A nudge shifts by up to 12 whole cells each way, and turns by 0°, 1°, 2° or 5°. Among equally good
  ones, the least turn wins, and then the shortest shift.
- A pattern is in the plan from the moment it appears, so quitting keeps it. Once it's kept, its
  pointings move one at a time. Canceling it is an undo, so redo brings it back, and no longer
  brings back what was undone before it was stamped.
- Where a pixel spans several cells, it has a warm color if any target cell in it is short.
- Undo covers the plan and the choice of filter, back to the start of this run. A run of moves and
  turns is one change.
- A change is saved before it's drawn, and before the next key is handled. A save that fails is
  tried again every half second, and at the end. If that last try fails, the plan is printed, and
  the exit code is 1.
- A plan is refused, and left alone, if it's damaged, was made for another center, or uses a filter
  that the field no longer has.
- Only one copy of the program may have a folder open.
- An export lists the pointings of every filter, and replaces the last one. With no pointings,
  nothing is written, and the last one stays. The plan is saved first.
- If the last export that was asked for wasn't written, for whatever reason, the program says so
  again as it ends, and the exit code is 1.
- A save or an export follows a link within the folder, but is refused if it would land on
  exposures.csv or field.json. So is an export that would land on plan.json.
