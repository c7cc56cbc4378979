// Patterns of slightly shifted pointings.
import ./geometry { Point, Pose }

pub table Pattern | title: Str {
  five            | "5-point star"
  nine            | "9-point scatter"
  pair            | "2-point diagonal"
  three           | "3-point diagonal"
  four            | "4-point pinwheel"
}

// Shifts along the camera's x and y axes, in half steps. No two share an x or a y, so with a step
// as wide as a gap, a cell that falls in that gap once doesn't fall in it again.
fn Pattern.half_steps(self) -> List<(Int, Int)> {
  match self {
    :pair => [(-1, -1), (1, 1)]
    :three => [(-2, -2), (0, 0), (2, 2)]
    :four => [(-3, -1), (-1, 3), (1, -3), (3, 1)]
    :five => [(0, 0), (-4, -2), (-2, 4), (2, -4), (4, 2)]
    :nine => [(0, 0), (-8, 4), (-6, -6), (-4, 2), (-2, -8), (2, 8), (4, -2), (6, 6), (8, -4)]
  }
}

pub fn Pattern.next(self) -> Pattern { Pattern.all[(Int(self) + 1) % Pattern.all.size] }

pub data Dither { pattern: Pattern = :five, step_cells: Int = 3 } where step_cells >= 1

// The pattern turns with the camera, since the gaps do.
pub fn Dither.poses(self, grid: geometry.Grid, around: Pose) -> List<Pose> {
  turn = geometry.rotation(around.angle)
  half_step = @step_cells * grid.cell_size() / 2
  @pattern.half_steps().map(((x, y)) => {
    east = nearest((x * turn.cos + y * turn.sin) * half_step)
    north = nearest((y * turn.cos - x * turn.sin) * half_step)
    Pose {
      ..around,
      center: Point { east: around.center.east + east, north: around.center.north + north },
    }
  })
}

fn nearest(scaled: Int) -> Int { (scaled + geometry.unit / 2).floor_div(geometry.unit) }
