# Notes

## Open questions
None.

## Rules that must always hold
1. A cell's total is exactly the whole seconds from the working detectors that cover its center, in
   the filter that I selected. Gaps and dead areas add nothing.
2. A rejected exposure adds nothing.
3. A nudge that I'm offered always leaves fewer target cells short than there are now.
4. The pointings that I export are the ones that I planned: once they're observed, they give the
   depth that I saw.
5. My archive is never changed. My plan is never lost without my being told, and neither is one that
   was put in its place.
6. An exported pointing that comes back through the archive covers exactly the cells that it covered
   in my plan, wherever it is on the map.
7. Opening, saving and opening a plan again, however often, never moves a pointing on the sky.
8. Accepting a fill never leaves the time used above the night's length, if I set one.
9. Every proposed pointing takes away some missing seconds, and accepting gives exactly the totals
   and counts that the offer showed.
10. A fill never changes or removes anything that was already in my plan. So the pointings that were
    there keep their own exposure times.
11. Changing a fill's exposure time never moves a proposed pointing, or changes their order.
12. An offer is only accepted, declined or changed by a key that I pressed after it appeared.

## Other rules
- The map is the plane that touches the sky at the patch's center (the gnomonic projection), with
  north up and east left at that center. The grid and the target lie on it, and the archive, the
  readout and the export all convert by it. A patch may be 10° across at most, and its center has to
  be within 80° of the equator.
- An angle in the archive, in the export or on the screen is the telescope's: from north at that
  exposure's own center, through east. It's shown and exported from 0 to under 360. A pattern shows
  the angle at its own center.
- A footprint keeps its shape and size anywhere on the map. It's turned there by its angle plus the
  lean of its north, which is rounded to a thousandth of a degree. On a pole, north is as it would
  be just beside the pole, at the exposure's right ascension.
- A new footprint stands upright on the map. Moves, patterns and nudges go along the map's axes, and
  a nudge's words mean those axes. So a move doesn't turn a footprint on the map, though the angle
  that's shown for it may change.
- An exposure anywhere on the sky loads, and is listed with its own angle. If it doesn't reach the
  patch, it adds nothing.
- A plan from before the map was a tangent plane still opens. Each pointing keeps the right
  ascension, declination and angle that it was exported with, the target keeps its cells, and the
  goals, verdicts and filter stay. If a pointing would then be beyond the 10°, the plan is refused
  and left alone, and the message gives the first such pointing's number.
- Such a plan's file is only rewritten at the next change. The earlier program then refuses it.
- A cell is short if it's in the target and its total is below the selected filter's goal. Each
  filter has its own goal, and they share one target.
- The archive says first whether an exposure is rejected, and the scientist may overrule it either
  way. Her verdict is kept in the plan, and never written to the archive.
- Positions are rounded to a milliarcsecond on the map, and angles to a thousandth of a degree. A
  detector or a dead area includes its low edges and not its high ones.
- A center on the target's outline is inside it. Where an outline crosses itself, a cell is inside
  if a ray from it crosses an odd number of edges. The cursor is always an outline's last corner.
- An exposure lasts 86,400 seconds at most, and a goal is 1 to 1,000,000,000 seconds.
- An archived exposure of 89.6 seconds is refused, since totals are in whole seconds. 90.0 is
  accepted.
- Detectors may touch but not overlap, and lie within 5° of the camera's center along each axis.
- An archive is refused whole if it repeats an id or names an unknown detector. A filter that only
  the archive names is added to the list, and names are case-sensitive. Spaces around a filter's or
  a detector's name are dropped, in field.json as in the archive.
- A detector's name can't have a `;`, since the archive puts that between names.
- An archive that's a link to a file outside the field's folder is refused.
- A new pointing may leave the patch, but stays within 10° of its center along each axis, measured
  on the map. It uses every detector that field.json calls working.
- A pointing that has been observed and added to the archive counts twice, until it's deleted from
  the plan.
- A nudge shifts by up to 12 whole cells each way, and turns by 0°, 1°, 2° or 5°. Among equally good
  ones, the least turn wins, and then the shortest shift.
- A nudge may make a good cell fall short, as long as it fills more than it opens.
- A search for a nudge can't be interrupted, and shows no progress. The plan is saved before it.
- A night is 0 to 86,400 seconds, where 0 means no limit, and each pointing's overhead is 0 to
  3,600. Both are part of the plan, and start at 0, also in a plan from before there were any.
- The time used is the seconds plus the overhead of every planned pointing, in all filters. It may
  go over the night by hand, and then the sidebar and the export's message say by how much. Overhead
  adds no depth, and isn't exported.
- The sidebar shows the overhead unless it's 0, and leaves out its separators when it's short of
  rows.
- A short cell's missing seconds are the goal less its total.
- A fill lets go of any selection, and proposes pointings for the selected filter, on top of those
  that are there. Each starts with the exposure time of the next new stamp, stands upright on the
  map, and is centered on a cell of the patch, in the target or not.
- Each goes where it takes away the most missing seconds over the target, counting those before it.
  Ties go to the cell nearest the patch's center, then the northernmost, then the easternmost.
- A fill stops, and says why, at the first of these that applies: no cell is short, another pointing
  wouldn't fit in the night, it has 100, or no position helps. If it found none, or the target has
  no cells, it says why and changes nothing.
- While a fill searches, it shows how many it has found, over the plan as it is. On 1000 by 1000
  cells with 62 detectors, of up to 20 dead areas each, a pointing takes two seconds at most. On any
  field, Esc stops it within two seconds and offers those found so far, and quitting is as prompt,
  though either may wait for one stamp. The cursor and zoom work meanwhile, and any other key, even
  Enter or `s`, is dropped.
- A key that's pressed while the screen says "Searching" belongs to the search, however late, even
  if it ends with no pointings. So Esc, once or twice, leaves those found on offer.
- Enter, Esc, `s`, `[` and `]` are dropped if they're typed before an offer has appeared, whether
  it's a fill or a nudge, and even right behind the `F` or the `n`.
- A fill's offer gives the number of pointings, how long each is, the time that they add with
  overheads, and the short cells and missing seconds before and after. The map and the sidebar show
  the result, marked as a proposal. `[` drops the last pointing, down to one, and `]` puts it back.
  While any is dropped, the offer says how many, in place of why the search stopped. Besides those,
  `s`, Enter and Esc, only the cursor, zoom and quitting work, and `e` says that it can't export.
- During an offer, `s` asks for an exposure time of 1 to 86,400 whole seconds, with the proposal
  still on the map. Enter gives it to every proposed pointing, dropped or not, with no new search,
  and as many stay on offer. Esc goes back to the offer as it was. The next stamp keeps its time.
- While that time differs from the one that it searched with, the offer leaves out why it stopped.
- A time that's refused says why, changes nothing, and can be corrected. One that would leave a
  proposed pointing, dropped or not, with no missing seconds to take away is refused, and the first
  such is named.
- While an offer is over the night, the sidebar says by how much, in place of its progress bar if
  it's short of rows. Enter then says so too, and leaves the offer there to be trimmed or shortened.
- Accepted pointings join the end of the plan in the order chosen, as one change. Until then nothing
  of the offer is saved or exported, so declining or quitting leaves the plan, undo and redo alone.
- `X` deletes all the pointings in the selected filter, as one change, and says how many. With none,
  it says so and changes nothing.
- A pattern is in the plan from the moment it appears, so quitting keeps it. Once it's kept, its
  pointings move one at a time. Canceling it is an undo, so redo brings it back, and no longer
  brings back what was undone before it was stamped.
- Where a pixel spans several cells, it has a warm color if any target cell in it is short.
- Undo covers the plan and the choice of filter, back to the start of this run. A run of moves and
  turns is one change. Going to another filter ends the redo history, as any change does.
- A change is saved before it's drawn, and before the next key is handled. A save that fails is
  tried again every half second, and at the end. If that last try fails, the plan is printed, and
  the exit code is 1.
- plan.json is looked at with each change, each export and at the end, and not in between. It's
  compared byte for byte, and one that can't be read counts as a save that failed. If there never
  was one, and nothing has changed, none is written.
- A plan is refused, and left alone, if it's damaged, was made for another center, or uses a filter
  that the field no longer has.
- Only one copy of the program may have a folder open. A copy that's put in its place is another
  folder, so a second may open that. Whichever saves there first keeps it, and the other's saves
  fail.
- An export lists the pointings of every filter, numbered from 1, and replaces the last one. With no
  pointings, nothing is written, and the last one stays. The plan is saved first.
- While outlining, placing a pattern or browsing the archive, or with a nudge or a fill on offer,
  `e` says that nothing was exported, and to finish or cancel first. That's an export that wasn't
  written, and changes nothing else. In a question, the help or a fill's search, `e` asks for none.
- If the last export that was asked for wasn't written, for whatever reason, the program says so
  again as it ends, and the exit code is 1.
- A save or an export follows a link within the folder, but is refused if it would land on
  exposures.csv or field.json. So is an export that would land on plan.json. A link that another
  program swaps between that check and the save is followed too.
