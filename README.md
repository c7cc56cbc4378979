# Sky Mosaic Gap Filler
Plans the telescope pointings that bring a small patch of sky to even depth. It draws the exposure
time that your archive already has, lets you stamp the camera's gappy footprint over it, suggests
nudges, proposes the pointings that fill your target, and exports them for another night.

    stet build
    tmp/main demo

It needs a terminal of about 80 by 24, and looks better on a larger one. At the patch's center,
north is up and east is left. Warm colors are short of the goal, green and blue have reached it, and
what's outside the target is dimmed. With fewer than 256 colors, characters show the depth. `?`
lists every key.

To try the demo, whose data is made up:
1. Type `t`, `HHHHKKKK`, Space, `LLLLLLLLJJJJJJJJ` and Enter, to outline a box. The arrows move too,
   and more corners make a polygon.
2. Type `HHHHKKKK` and `p`, to stamp a pattern in the middle, and Enter to keep it. Space would stamp
   one footprint. `r` and `R` turn either.
3. Type `n` for a nudge, and Enter to accept it.
4. Type `X` to delete those, and `F` to have a fill proposed instead. Type `s`, `140` and Enter to
   try it with shorter exposures, and Enter again to accept it.
5. Type `e` to export, and `q` to quit. Finish or cancel what you're doing first, or `e` says that
   nothing was exported.

`s` sets the next stamp's exposure time, and also the selected pointing's, such as one that you've
just stamped. Esc lets go of it first. With a pointing selected, Space copies it, and the copy keeps
its original's time.

## Your own field
Make a folder with the first two of these files. [demo/](demo) has a sample of each.

| File | What it holds |
|-|-|
| field.json | The patch's center in degrees, its grid of cells, the filters, the starting goal and exposure time, and the detectors |
| exposures.csv | The archive: `id`, `ra`, `dec`, `angle`, `filter`, `seconds`, `rejected` (yes or no) and `failed_detectors` (names with `;` between, or empty). Other columns are ignored |
| plan.json | Your target, goals, night, overhead, pointings and rejections, saved as you work. To start again, quit and remove it |
| pointings.csv | What `e` writes: `id`, `ra`, `dec`, `angle`, `filter` and `seconds` |

The archive is read only at the start, so quit and start again after you change it.

A detector and its `dead` areas are ranges of `x` and `y`, in arcseconds from the camera's center.
`"working": false` leaves one out of every exposure. At angle 0, x points east and y north, and
angles are degrees from north through east. A grid has up to 2000 cells a side, of 1 to 300
arcseconds each. Choose cells narrower than the gaps, since only their centers count.

At 2000 by 2000 cells, 500 exposures of 196 detectors take about 6 seconds to load, a move takes a
tenth of a second, and a nudge a third of a second for each pointing that's tried. Exposures that
are far from the patch cost little: 50,000 of them add a tenth of a second.

If plan.json goes while the program is open, it's written again at your next change or export, or at
the end. If something else changes it, such as a restored backup or a second window, it's left
alone. Your next change then says that it isn't saved, and it's saved once you move that file away.
Otherwise your plan is printed at the end, and the exit code is 1. A file that another program puts
there in the very moment of a save, between the last look and the write, can still be overwritten.

## The night and the fill
`N` sets the night's length, where 0 means no limit, and `o` the overhead of each pointing. The
sidebar shows the time used by the pointings of every filter, and warns if you go over by hand.

`F` proposes more upright pointings for the selected filter, with the next stamp's exposure time.
Each goes on the cell where it takes away the most missing seconds, which are what the target's
cells lack of the goal. It stops when no cell is short, another wouldn't fit in the night, it has
100, or no position helps. Esc stops it sooner. The map and the sidebar then show the proposal. `[`
drops the last pointing and `]` puts it back, Enter accepts, and Esc declines. `X` deletes all of a
filter's pointings, to start over.

While a fill is on offer, `s` tries another exposure time on all its pointings, dropped or not. They
stay where they are, and the next stamp keeps its own time. A time is refused if it's so long that
one of them would take away no missing seconds. To use that time anyway, decline, set it with `s`,
and fill again. If a longer time takes the offer over the night, drop some or shorten them before
you accept.

At 1000 by 1000 cells, a camera of 62 detectors with a dead area on each takes a third of a second
for a pointing at most, and usually far less. The time grows with the number of separate dead areas:
1.7 seconds with 20 on every detector, and 6 with 100. At 2000 by 2000 cells, Esc or `q` takes under
a second. It can't interrupt one stamp, which only matters beyond tens of thousands of dead areas.
Giving 100 pointings another time takes under a second at 1000 by 1000 cells, and 3.5 seconds at
2000 by 2000. Keys wait for that.

Keys that are pressed while the program is busy arrive together, and a terminal sends an arrow as
Esc, `[` and a letter. So Esc and `[` count as two keys unless what arrives with them spells another
key, or has a digit in it. Esc, `[` and `H` is Home, for instance, and `F`, `R` and `a` make other
keys there too. Then press Esc again.

An offer, of a fill or a nudge, only answers to keys that you press once it's on the screen. That
goes by when the program sends the screen and gets the key, so it can't allow for a slow connection.

## The map and the sky
The map is the plane that touches the sky at the patch's center (the gnomonic projection). Away from
that center, north leans on it. Every angle that you read or export is the telescope's, from north
at that exposure's own center. A new footprint stands upright on the map, and moves along the map's
axes. So 1° east of a center at Dec -70 it's shown at 357.255°, and that changes as it moves.

A footprint keeps its shape and size anywhere on the map, which leaves a small error. At the rim of
a 2.2° camera, that's under 3″ when it's aimed 1° from the center, about 40″ at 5°, and about 4.5′
in the farthest corner that a pointing may reach. Keep the center near your target if the gaps are
narrow.

A plan from when the map was a flat patch still opens. Its pointings keep their RA, Dec and angle,
and its target keeps its cells, so the number that are short may change. It's refused, and left
alone, if a pointing would then be over 10° from the center along one of the map's axes.

## What's proved
The proofs stop at the keys, the screen and the files' text. Which key does what, what's drawn, and
what's read from a file or written to one are only tested, for every rule below. Nor do the proofs
rule out a panic. One on the screen takes back the key that caused it, and says so.

### Depth and the target
- After any change to the plan, each cell's total is exactly the seconds of the exposures, archived
  or planned, that are in the selected filter and have a working detector over the cell's center,
  outside its dead areas (src/depth.stet, src/mosaic.stet). The geometry is only tested, against
  plain trigonometry: where a cell's center is, where it lands on a turned camera, and whether
  that's in a rectangle.
- A rejected exposure adds nothing, nor does one that's too far away to be on the map, and no cell
  has more time than all the exposures together. Which ones are that far is only tested.
- An exposure counts as rejected by your verdict if you gave one, and otherwise by the archive's.
  A verdict changes that one exposure, and nothing else in the plan (src/plan.stet). That it falls
  on the row that you highlighted is only tested.
- A cell is in the target exactly if its center is on the outline, or a ray going east from it
  crosses an odd number of edges. A box takes in just what's between its two corners, and no outline
  takes in anything beyond the box around its corners (src/target.stet). Closing an outline changes
  the target alone. Placing its corners is only tested.
- The number of short cells is the number of target cells whose totals are below the selected
  filter's goal, which is the field's until you set one (src/mosaic.stet). A goal that you type is
  set for that filter alone, and going to another filter changes no goal (src/app.stet).

### The sky
- An exported pointing should come back through the archive just as you planned it. Only its angle
  is proved: if it comes back to the same place on the map, it's turned the same way (src/sky.stet).
  That it does come back to that place, that the export and the archive use these conversions, and
  that they match the real sky are only tested.
- Converting a plan from the flat patch keeps its target, goals, verdicts and filter, and each
  pointing's number, filter, seconds and telescope angle (src/flat_plan.stet). That its RA and Dec
  stay, which plans are converted, and which are refused are only tested.

### Nudges
- A nudge that's on offer moves or turns just one pointing, and leaves fewer cells short than the
  plan as it is now. Accepting it gives that very plan (src/planner.stet). The search isn't proved,
  so its answer is checked on every call by the proved count. That it finds a nudge when there is
  one, and the best, is tested against trying every move.
- A nudge's message is made from the true counts, and from directions that take the pointing to
  where it would go (src/nudge_text.stet). Putting those into words, as in `10" east`, is only
  tested.

### The night and the fill
- The time used is every pointing's seconds and overhead, and the overrun is how far that goes past
  the night (src/plan.stet). A night or an overhead that you type is set if it's in range, and
  changes nothing else in the plan (src/app.stet).
- Every proposed pointing is upright, is in the selected filter, and takes away some missing
  seconds, counting those before it (src/fill.stet). The search isn't proved, so that last part is
  checked on every call by the proved count, and again when you try another time. That it finds the
  best cell, breaks ties as it should, and stops when and why it says, are tested against stamping
  on every cell.
- Another exposure time moves no proposed pointing, keeps their order and how many are on offer, and
  changes neither your plan nor the next stamp's time. Either they all get the time that you typed,
  or the offer stays as it was (src/fill.stet, src/app.stet).
- A time should be refused only if it's not 1 to 86,400, or if a pointing would then take nothing
  away. The check on the pointings is proved exact (src/fill.stet). The range, that nothing else
  refuses a time, and which pointing the refusal names are only tested.
- A fill's offer has the true missing seconds from before and after. Accepting gives the very totals
  and short count that it has, however many were dropped. While a fill is searched for or on offer,
  nothing but accepting it changes the plan, undo or redo (src/fill.stet, src/app.stet).
- Accepting a fill never leaves the time used above the night's length, if you set one. An offer
  that fits goes on the end of the plan, in order, as one change, and nothing else in the plan is
  altered. One that doesn't fit stays on offer, and that only happens if you've made its pointings
  longer (src/fill.stet, src/app.stet).
- Starting over with `X` deletes just the selected filter's pointings (src/app.stet).

### Undo
- Undo brings back exactly the plan from before the last change, and redo exactly the one that was
  undone, however many steps there are (src/planner.stet). Everything that changes the plan can be
  undone, alone or with a run of moves or a pattern. Where such a run ends is only tested.
- Canceling a pattern brings back exactly the plan from before it was stamped, and the same things
  to undo, whatever was done to the pattern in between (src/app.stet).

### Saving and exporting
These are about what this program does. It doesn't notice if another one replaces a file or swaps a
link just as it saves.
- Nothing is saved over the archive or the field, and no export over the plan. That's checked on
  every save, and it's proved that no save skips the check. A save or an export only succeeds if the
  system has said that it wrote the file (src/folder.stet). The files' names are only tested.
- A save only replaces a plan.json that's missing or that the program knows as its own. That's
  checked on every save, and it's proved that no save skips the check (src/folder.stet). That it
  knows just what it last read or saved, or has tried to save since, is only tested.
- No key is handled until the last change has been saved, unless a save has failed (src/main.stet).
  Trying again after that, and that nothing but a save marks a plan as saved, are only tested.
- When the screen closes, your plan is in plan.json, or else it's printed and the exit code is 1.
  It's proved that this last step always runs, and that it finds nothing changed, or saves, or
  prints something and fails (src/main.stet). That it's given your latest plan, how it compares the
  file, and the exit code are only tested.
- An export is made from the current plan. If the last one wasn't written, the exit code is 1. It's
  proved that such an export is noted, and that the program fails if the note is there at the end
  (src/main.stet). That only a later export clears the note, and the exit code, are only tested.

## What's only tested
Besides what's named above: the size of a footprint's error, the shapes of patterns, the lock on the
folder, how quickly an archive opens and a fill searches and stops, that only a key pressed after an
offer appeared acts on it, and that a saved plan reads back exactly as it was.

## The code
| In src/ | Job |
|-|-|
| geometry, sky, camera | Positions, and the rule for what an exposure adds |
| footprint, depth, target, mosaic | Coverage, totals and the shortfall |
| field, plan, planner, dither, nudge, fill, placement | What's given, what's decided, and ways to change it |
| field_files, plan_files, flat_plan, folder, saving, export, main | The files, and starting and stopping |
| mode, app, keyboard, type_ahead, keys, view, nudge_text, fill_text, sidebar, sky_map, viewport, bands | The interface |
