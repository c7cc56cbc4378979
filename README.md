# Sky Mosaic Gap Filler
This terminal program plans the telescope pointings that bring a small patch of sky to even depth.
A camera has gaps between its detectors, so the exposures in your archive cover the patch unevenly.
The program draws how much exposure time each part already has. You outline a target, and then stamp
new pointings on it by hand or have the program propose them. Finally, you export them for another
night.

## Try it
You need a terminal of about 80 by 24, and a larger one looks better. Build the program, and start
it on the demo, whose data is made up:

    stet build
    tmp/main demo

1. Type `t`, `HHHHKKKK`, Space, `LLLLLLLLJJJJJJJJ` and Enter, to outline a box as the target. The
   sidebar says "652 of 1681 cells short", which is how many have less time than the goal.
2. Type `HHHHKKKK` and `p` to stamp a pattern of five pointings in the middle, and Enter to keep it.
3. Type `n` to have a small move suggested. Once it's on the screen, press Enter to accept it.
4. Type `X` to delete those pointings, and `F` to have the program propose its own. Wait for its
   offer, which says "5 pointings of 150 s add 750 s".
5. Type `s`, `140` and Enter to try shorter exposures, and press Enter again to accept them.
6. Type `e` to export, and `q` to quit.

demo/pointings.csv now holds this:

    id,ra,dec,angle,filter,seconds
    1,54.56371047,-35.48748692,0.033,r,140
    2,54.76859952,-35.59574181,359.914,r,140
    3,54.68642076,-35.36248190,359.961,r,140
    4,54.59442974,-35.43749730,0.015,r,140
    5,54.62511458,-35.44583323,359.997,r,140

Your plan is saved as you work, so remove demo/plan.json before you try these steps again.

## Everyday use
`?` lists every key, and the bottom row shows those that matter just now. `u` undoes a change, and
`U` redoes it.

### The map
Warm colors are short of the goal, green and blue have reached it, and what's outside the target is
dimmed. On a terminal with fewer than 256 colors, characters show the depth. The arrows or `hjkl`
move the cursor, and with Shift they move it farther. `f` goes to the next filter, and `g` sets that
filter's goal. `a` lists the archive's exposures, so that you can reject or restore them.

The map is the plane that touches the sky at the patch's center (the gnomonic projection). At that
center, north is up and east is left, and away from it north leans. Every angle that you read or
export is the telescope's, from north at that exposure's own center. A new footprint stands upright
on the map, and moves along the map's axes. So 1° east of a center at Dec -70 it's shown at
357.255°, and that changes as it moves.

### Placing pointings by hand
`t` starts an outline, Space puts a corner, and Enter closes it. Two corners make a box, and more
make a polygon.

Space stamps one footprint of the camera, and `p` stamps a pattern of slightly shifted ones. The
arrows move either, and `r` and `R` turn it. Tab selects the next pointing, and Esc lets go of it.
`n` offers a nudge, which is a small move of one pointing that leaves fewer cells short.

`s` sets the next stamp's exposure time. It also sets the selected pointing's, such as one that
you've just stamped, so press Esc first if you don't want that. With a pointing selected, Space
copies it, and the copy keeps its original's time.

### Filling the target within a night
`N` sets the night's length, where 0 means no limit, and `o` sets the overhead of each pointing. The
sidebar shows the time used by the pointings of every filter, and warns if you go over by hand.

`F` proposes a fill, which is more upright pointings for the selected filter, with the next stamp's
exposure time. Each goes on the cell where it takes away the most missing seconds, which are what
the target's cells still lack of the goal. The search stops when no cell is short, another pointing
wouldn't fit in the night, it has 100, or no position helps. Esc stops it sooner.

The map and the sidebar then show the proposal. `[` drops the last pointing and `]` puts it back.
Enter accepts the offer, and Esc declines it. `X` deletes all of a filter's pointings, so that you
can start over.

While a fill is on offer, `s` tries another exposure time on all its pointings, dropped or not. They
stay where they are, and the next stamp keeps its own time. A time is refused if it's so long that
one of them would take away no missing seconds. To use that time anyway, decline, set it with `s`,
and fill again. If a longer time takes the offer over the night, drop some pointings or shorten them
before you accept.

### Saving and exporting
`e` writes your pointings to pointings.csv. Finish or cancel what you're doing first, or it says
that nothing was exported. If the last export that you asked for wasn't written, the exit code is 1.

Every change is saved in plan.json. To start again, quit and then remove that file. If it goes while
the program is open, it's written again at your next change or export, or at the end.

If something else changes plan.json, such as a restored backup or a second window, it's left alone.
Your next change then says that it isn't saved, and it's saved once you move that file away. If your
plan still can't be saved at the end, for any reason, it's printed, and the exit code is 1.

## Your own field
Make a folder with the first two of these files, and give its name in place of `demo`.
[demo/](demo) has a sample of each.

| File | What it holds |
|-|-|
| field.json | The patch's center in degrees, its grid of cells, the filters, the starting goal and exposure time, and the detectors |
| exposures.csv | The archive: `id`, `ra`, `dec`, `angle`, `filter`, `seconds`, `rejected` (yes or no) and `failed_detectors` (names with `;` between, or empty). Other columns are ignored |
| plan.json | Your target, goals, night, overhead, pointings and rejections, saved as you work |
| pointings.csv | What `e` writes: `id`, `ra`, `dec`, `angle`, `filter` and `seconds` |

A detector and its `dead` areas are ranges of `x` and `y`, in arcseconds from the camera's center.
`"working": false` leaves a detector out of every exposure. At angle 0, x points east and y north,
and angles are degrees from north through east. Choose cells that are narrower than the gaps, since
only their centers count.

## Limits
### Size and speed
- A grid has up to 2000 cells a side, of 1 to 300 arcseconds each.
- At 2000 by 2000 cells, 500 exposures of 196 detectors take about 6 seconds to load, a move takes a
  tenth of a second, and a nudge takes a third of a second for each pointing that's tried. Exposures
  that are far from the patch cost little: 50,000 of them add a tenth of a second.
- At 1000 by 1000 cells, with 62 detectors that have a dead area each, a fill takes a third of a
  second for a pointing at most, and usually far less. The time grows with the number of separate
  dead areas. It's 1.7 seconds with 20 on every detector, and 6 seconds with 100.
- Giving 100 proposed pointings another time takes under a second at 1000 by 1000 cells, and 3.5
  seconds at 2000 by 2000. Keys wait for that.

### Keys while the program is busy
- At 2000 by 2000 cells, Esc or `q` by itself stops a fill's search in under a second. Neither can
  interrupt one stamp, which only matters beyond tens of thousands of dead areas.
- Esc waits for the keys that were pressed before it. At 2000 by 2000 cells, after an arrow was held
  for 3 seconds in a search, Esc took 5 seconds.
- Keys that are pressed while the program is busy arrive together, and a terminal sends an arrow as
  Esc, `[` and a letter. So Esc and `[` count as two keys unless what arrives with them spells
  another key, or has a digit in it. Esc, `[` and `H` is Home, for instance, and `F`, `R` and `a`
  make other keys there too. If that happens, press Esc again.
- An offer, of a fill or a nudge, only answers to keys that you press once it's on the screen. That
  goes by when the program sends the screen and gets the key, so it can't allow for a slow
  connection.

### Accuracy
- A footprint keeps its shape and size anywhere on the map, which leaves a small error. At the rim
  of a 2.2° camera, that's under 3″ when it's aimed 1° from the center, about 40″ at 5°, and about
  4.5′ in the farthest corner that a pointing may reach. Keep the center near your target if the
  gaps are narrow.

### Files
- The archive is read only at the start, so quit and start again after you change it.
- The program doesn't notice if another one replaces a file or swaps a link in the very moment of a
  save, between its last look and the write. That file can still be overwritten.
- A plan from an earlier version, whose map was a flat patch, still opens. Its pointings keep their
  RA, Dec and angle, and its target keeps its cells, so the number that are short may change. It's
  refused, and left alone, if a pointing would then be over 10° from the center along one of the
  map's axes.

## What's proved and what's only tested
`stet prove` proves the claims in the code, and `stet test --scripts` runs the tests.

The proofs stop at the keys, the screen and the files' text. For every rule below, which key does
what, what's drawn, and what's read from a file or written to one are only tested. Nor do the proofs
rule out a panic. One on the screen takes back the key that caused it, and says so.

Each subject lists what's proved, any rule that holds because the program checks it on every call,
and what's only tested.

### Depth and the target
These are proved, in src/depth.stet, mosaic.stet, plan.stet, target.stet and app.stet:
- After any change to the plan, each cell's total is exactly the seconds of the exposures, archived
  or planned, that are in the selected filter and have a working detector over the cell's center,
  outside its dead areas.
- A rejected exposure adds nothing, nor does one that's too far away to be on the map, and no cell
  has more time than all the exposures together.
- An exposure counts as rejected by your verdict if you gave one, and otherwise by the archive's.
  A verdict changes that one exposure, and nothing else in the plan.
- A cell is in the target exactly if its center is on the outline, or a ray going east from it
  crosses an odd number of edges. A box takes in just what's between its two corners, and no outline
  takes in anything beyond the box around its corners. Closing an outline changes the target alone.
- The number of short cells is the number of target cells whose totals are below the selected
  filter's goal, which is the field's until you set one. A goal that you type is set for that filter
  alone, and going to another filter changes no goal.

These are only tested:
- The geometry is compared with plain trigonometry: where a cell's center is, where it lands on a
  turned camera, and whether that's in a rectangle.
- The right exposures count as too far away to be on the map.
- A verdict falls on the row that you highlighted, and an outline's corners go where you put them.
- Patterns have the right shapes, and a large archive opens quickly.

### The sky
These are proved, in src/sky.stet and flat_plan.stet:
- If an exported pointing comes back through the archive to the same place on the map, it's turned
  the same way.
- Converting a plan from the flat patch keeps its target, goals, verdicts and filter, and each
  pointing's number, filter, seconds and telescope angle.

These are only tested:
- An exported pointing does come back to the same place.
- The export and the archive use these conversions, the conversions match the real sky, and a
  footprint's error is the size that's given above.
- The right plans are converted or refused, and a converted pointing keeps its RA and Dec.

### Nudges
These are proved, in src/nudge.stet, app.stet and nudge_text.stet:
- A nudge that's on offer moves or turns just one pointing, and is for the plan as it is now.
  Accepting it gives that very plan.
- Its message is made from the true counts, and from directions that take the pointing to where it
  would go.

This is checked on every call, by the proved count, since the search isn't proved:
- A nudge that's on offer leaves fewer cells short than there are now.

These are only tested:
- The search finds a nudge when there is one, and finds the best. It's compared with trying every
  move.
- The counts and directions are put into the right words, as in `10" east`.

### The night and the fill
These are proved, in src/plan.stet, fill.stet and app.stet:
- The time used is every pointing's seconds and overhead, and the overrun is how far that goes past
  the night. A night or an overhead that you type is set if it's in range, and changes nothing else
  in the plan.
- Every proposed pointing is upright, and is in the selected filter.
- Another exposure time moves no proposed pointing, keeps their order and how many are on offer, and
  changes neither your plan nor the next stamp's time. Either they all get the time that you typed,
  or the offer stays as it was.
- The check on the pointings refuses a time exactly if one of them would then take nothing away.
- A fill's offer has the true missing seconds from before and after. Accepting gives the very totals
  and short count that it has, however many were dropped. While a fill is searched for or on offer,
  nothing but accepting it changes the plan, undo or redo.
- Accepting a fill never leaves the time used above the night's length, if you set one. An offer
  that fits goes on the end of the plan, in order, as one change, and nothing else in the plan is
  altered. One that doesn't fit stays on offer, and that only happens if you've made its pointings
  longer.
- Starting over with `X` deletes just the selected filter's pointings.

This is checked on every call, by the proved count, since the search isn't proved:
- Every proposed pointing takes away some missing seconds, counting those before it. That's checked
  again when you try another time.

These are only tested:
- The search finds the best cell, breaks ties as it should, and stops when and why it says. It's
  compared with stamping on every cell.
- A time for a fill is refused if it's not 1 to 86,400, and for no other reason but the check above.
  That check's refusal names the right pointing.
- The search is quick and stops promptly.
- Only a key that's pressed after an offer appeared acts on it, whether it's a fill or a nudge.

### Undo
These are proved, in src/planner.stet and app.stet:
- Undo brings back exactly the plan from before the last change, and redo exactly the one that was
  undone, however many steps there are. Everything that changes the plan can be undone, alone or
  with a run of moves or a pattern.
- Canceling a pattern brings back exactly the plan from before it was stamped, and the same things
  to undo, whatever was done to the pattern in between.

This is only tested:
- A run of moves ends where it should.

### Saving and exporting
These are proved, in src/folder.stet, saving.stet and main.stet:
- A save or an export only succeeds if the system has said that it wrote the file.
- No key is handled until the last change has been saved, unless a save has failed.
- When the screen closes, a last step always runs. It finds nothing changed, or saves the plan, or
  prints something and fails.
- An export is made from the current plan. One that isn't written is noted, and the program fails if
  the note is there at the end.

These are checked on every save or export, and it's proved that none skips the check:
- Nothing is saved over the archive or the field, and no export over the plan.
- A save only replaces a plan.json that's missing or that the program knows as its own.

These are only tested:
- The files have the right names, the folder is locked, and a saved plan reads back exactly as it
  was.
- The program knows as its own just what it last read or saved, or has tried to save since.
- A save that failed is tried again, and nothing but a save marks a plan as saved.
- The last step is given your latest plan, and compares the file correctly. If it can't save the
  plan, it prints that plan, and the exit code is 1.
- Only a later export clears the note about one that wasn't written, and the note makes the exit
  code 1.

## The code
| In src/ | Job |
|-|-|
| geometry, sky, camera | Positions, and the rule for what an exposure adds |
| footprint, depth, target, mosaic | Coverage, totals and the shortfall |
| field, plan, planner, dither, nudge, fill, placement | What's given, what's decided, and ways to change it |
| field_files, plan_files, flat_plan, folder | The files |
| saving, export, main | When the plan is saved, when an export is refused, and starting and stopping |
| mode, app, keys | What the interface is doing, what can be done, and which key does it |
| keyboard, type_ahead | Telling Esc from other keys, and what was on the screen when a key was pressed |
| view, nudge_text, fill_text, sidebar, sky_map, viewport, bands | What the screen shows |

Each .tests file in src/ is named for its subject, and three hold what the others share.
samples.tests has the small fields, bench.tests presses keys with no terminal, and simulated.tests
types into the whole program on a simulated machine. The scripts in test/ run the built program, on
the demo and on the largest fields.
