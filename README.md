# Sky Mosaic Gap Filler
Plans the telescope pointings that bring a small patch of sky to even depth. It draws the exposure
time that your archive already has, lets you stamp the camera's gappy footprint over it, suggests
nudges, and exports the pointings for another night.

    stet build
    tmp/main demo

It needs a terminal of about 80 by 24, and looks better on a larger one. North is up and east is
left. Warm colors are short of the goal, green and blue have reached it, and what's outside the
target is dimmed. With fewer than 256 colors, characters show the depth. `?` lists every key.

To try the demo, whose data is made up:
1. Type `t`, `HHHHKKKK`, Space, `LLLLLLLLJJJJJJJJ` and Enter, to outline a box. The arrows move too,
   and more corners make a polygon.
2. Type `HHHHKKKK` and `p`, to stamp a pattern in the middle, and Enter to keep it. Space would stamp
   one footprint. `r` and `R` turn either.
3. Type `n` for a nudge, and Enter to accept it.
4. Type `e` to export, and `q` to quit.

## Your own field
Make a folder with the first two of these files. [demo/](demo) has a sample of each.

| File | What it holds |
|-|-|
| field.json | The patch's center in degrees, its grid of cells, the filters, the starting goal and exposure time, and the detectors |
| exposures.csv | The archive: `id`, `ra`, `dec`, `angle`, `filter`, `seconds`, `rejected` (yes or no) and `failed_detectors` (names with `;` between, or empty). Other columns are ignored |
| plan.json | Your target, goals, pointings and rejections, saved as you work. Remove it to start again |
| pointings.csv | What `e` writes: `id`, `ra`, `dec`, `angle`, `filter` and `seconds` |

A detector and its `dead` areas are ranges of `x` and `y`, in arcseconds from the camera's center.
`"working": false` leaves one out of every exposure. At angle 0, x points east and y north, and
angles are degrees from north through east. A grid has up to 2000 cells a side, of 1 to 300
arcseconds each. Choose cells narrower than the gaps, since only their centers count.

At 2000 by 2000 cells, 500 exposures of 196 detectors take about 6 seconds to load, a move takes a
tenth of a second, and a nudge a third of a second for each pointing that's tried.

## What's proved
- After any change to the plan, each cell's total is exactly the seconds of the exposures, archived
  or planned, that are in the selected filter and have a working detector over the cell's center,
  outside its dead areas (src/depth.stet, src/mosaic.stet). The proof takes the geometry as given:
  where a cell's center is, where it lands on a turned camera and whether that's in a rectangle are
  only tested, against plain trigonometry.
- A rejected exposure adds nothing, and no cell has more time than all the exposures together.
- The number of short cells is the number of target cells whose totals are below the goal. Which
  cells an outline encloses, and looking up the goal, are only tested.
- A nudge that's on offer changes only one pointing's pose, and leaves fewer cells short than the
  plan as it is now (src/planner.stet). The search isn't proved, so its answer is checked on every
  call by the proved count. That it finds the best nudge is tested against trying every move.

## What's only tested
Reading the files, converting from and to right ascension and declination, patterns, undo, the screen
and its keys, saving, and that exported pointings read back exactly as they were planned.

## The code
| In src/ | Job |
|-|-|
| geometry, sky, camera | Positions, and the rule for what an exposure adds |
| footprint, depth, target, mosaic | Coverage, totals and the shortfall |
| field, plan, planner, dither, nudge | What's given, what's decided, and ways to change it |
| field_files, plan_files, folder, main | The files, and starting and stopping |
| app, keys, view, sidebar, sky_map, viewport, bands | The interface |
