// Looks for the small move of one pointing that leaves the fewest target cells short.
//
// A pointing only matters to the target cells that reach the goal with it and fall short without
// it, which are called its deciding cells here. The best move is the one that covers the most of
// them.
import ./camera { Exposure }
import ./footprint { Span }
import ./geometry { Grid, Pose }
import ./mosaic { Mosaic }
import ./plan

// How many cells a nudge may go in each direction, and the degrees by which it may turn.
pub const max_shift = 12
const turns = [0, 1, -1, 2, -2, 5, -5]

// Columns go to the right on the map, which is west, and rows go down, which is south.
pub data Move { columns: Int, rows: Int, degrees: Int }

fn Move.applied(self, grid: Grid, pose: Pose) -> Pose {
  Pose { ..pose.turned_by(@degrees), center: grid.shifted(pose.center, @columns, @rows) }
}

// `after` is the mosaic once the pointing at `index` has made the move.
pub data Nudge { index: Size, move: Move, after: Mosaic }

// Whether the move takes a pointing from one pose to the other.
pub spec fn leads(move: Move, grid: Grid, from: Pose, to: Pose) -> Bool {
  from.center.east - to.center.east == move.columns * grid.cell_arcseconds * 1000
    and from.center.north - to.center.north == move.rows * grid.cell_arcseconds * 1000
    and to.angle == (from.angle + move.degrees * 1000).floor_mod(360_000)
}

// A nudge helps if just one pointing makes its move, and then fewer target cells are short.
pub spec fn helps(offer: Nudge, now: Mosaic) -> Bool {
  offer.after.short_count < now.short_count
    and identical(offer.after.field, now.field)
    and offer.after.plan.differs_by_pose(now.plan, offer.index)
    and leads(
      offer.move,
      now.field.grid,
      now.plan.pointings[offer.index].pose,
      offer.after.plan.pointings[offer.index].pose,
    )
}

// Returns the best nudge for any of the pointings at these indexes, or none if none would help.
pub fn suggest(now: Mosaic, indexes: [Size], reach: Int = max_shift) -> Nudge? {
  claim if result is some(offer) { helps(offer, now) }

  best = try indexes.filter_map(index => best_move(now, index, reach)).min_by(each => each.rank())
  pose = best.move.applied(now.field.grid, now.plan.pointings[best.index].pose)
  var after = copy now
  after.set_plan(now.plan.with_pose(best.index, pose))

  // The search isn't proved, so the proved count has the last word.
  if after.short_count >= now.short_count { panic("the search for a nudge miscounted") }
  Nudge { index: best.index, move: best.move, after }
}

data Candidate { index: Size, move: Move, gain: Int }

// Among equal gains, the least turn comes first, and then the shortest shift.
fn Candidate.rank(self) -> (Int, Int, Int) {
  (-@gain, @move.degrees.abs(), @move.columns.pow(2) + @move.rows.pow(2))
}

fn best_move(now: Mosaic, index: Size, reach: Int) -> Candidate? {
  grid = now.field.grid
  pose = now.plan.pointings[index].pose
  exposure = now.plan.pointings[index].exposure()
  if exposure.filter != now.plan.filter { return none }

  deciding = deciding_counts(now, exposure, reach)
  var scores = List<List<List<Int>>>(), turned = copy exposure
  for degrees in turns {
    turned.pose = pose.turned_by(degrees)
    scores.push(shift_scores(now, turned, deciding, reach))
  }

  var helpful = List<Candidate>()
  unmoved = scores[0][reach][reach]
  for turn, degrees in turns {
    for down, line in scores[turn] {
      for across, score in line {
        move = Move { columns: across - reach, rows: down - reach, degrees }
        if score > unmoved and geometry.is_in_reach(move.applied(grid, pose).center) {
          helpful.push(Candidate { index, move, gain: score - unmoved })
        }
      }
    }
  }

  try helpful.min_by(each => each.rank())
}

// For each row, a running count of its deciding cells: item `column + 2 * reach` is how many are to
// the left of `column`. The margins let any shifted span be looked up without clipping it.
fn deciding_counts(now: Mosaic, exposure: Exposure, reach: Int) -> List<List<Int>> {
  goal = now.goal()
  List.filled_by(now.field.grid.rows, row => {
    var counts = List.filled(2 * reach + 1, 0), count = 0
    for column, is_covered in footprint.covered_in_row(
      now.field.grid, now.field.camera, exposure, row,
    ) {
      without = now.depth.totals[row][column] - if is_covered { exposure.seconds } else { 0 }
      if now.target[row][column] and without < goal <= without + exposure.seconds { count += 1 }
      counts.push(count)
    }

    counts.grow_by(2 * reach, count)
    counts
  })
}

// Returns how many deciding cells the exposure covers after each shift, by rows and then by
// columns, from `-reach` to `reach`. A shift by whole cells keeps the footprint's shape, so that's
// found once, on a grid with a margin for the parts that may slide into the patch.
fn shift_scores(
  now: Mosaic,
  exposure: Exposure,
  deciding: [List<Int>],
  reach: Int,
) -> List<List<Int>> {
  grid = now.field.grid
  wider = Grid { ..grid, columns: grid.columns + 2 * reach, rows: grid.rows + 2 * reach }
  var scores = List.filled(2 * reach + 1, List.filled(2 * reach + 1, 0))
  for row in 0..wider.rows {
    spans = spans_of(footprint.covered_in_row(wider, now.field.camera, exposure, row))
    for down, edit line in scores {
      counts = deciding.get(row + down - 2 * reach) else continue
      for span in spans {
        for across, edit score in line {
          score += counts[span.end + across] - counts[span.first + across]
        }
      }
    }
  }

  scores
}

fn spans_of(covered: [Bool]) -> List<Span> {
  var spans = List<Span>(), first = 0
  for column, is_covered in covered {
    if not is_covered {
      first = column + 1
    } else if covered.get(column + 1) != some(true) {
      spans.push(Span { first, end: column + 1 })
    }
  }

  spans
}
