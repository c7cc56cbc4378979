// Positions and angles on the map. Lengths are whole milliarcseconds, so that whether a point is on
// a detector is decided in exact arithmetic.

pub const arcsecond = 1000
pub const degree = 3_600_000

// A distance from the center of the patch, or of the camera.
pub type Offset = Int where -180 * degree <= it <= 180 * degree

pub data Point { east: Offset, north: Offset }

// How far a new pointing may be from the patch's center, along each of the map's axes.
pub const max_reach = 10 * degree

pub fn is_in_reach(point: Point) -> Bool {
  point.east.abs() <= max_reach and point.north.abs() <= max_reach
}

// Angles are in thousandths of a degree, from north through east.
pub const angle_units_per_degree = 1000
const full_turn = 360 * angle_units_per_degree

pub type Angle = Int where 0 <= it < full_turn

pub fn turned(angle: Angle, amount: Int) -> Angle { (angle + amount).floor_mod(full_turn) }

pub fn in_degrees(angle: Angle) -> F64 { F64(angle) / F64(angle_units_per_degree) }

// Where the camera points, and the direction of its y axis on the map. At angle 0 it's upright,
// with its x axis along the map's east. The telescope's own angle differs: see
// `sky.Center.angle_of`.
pub data Pose { center: Point, angle: Angle = 0 }

pub fn Pose.turned_by(self, degrees: Int) -> Pose {
  Pose { ..self, angle: turned(@angle, degrees * angle_units_per_degree) }
}

// Sines and cosines are whole multiples of 1 / `unit`, which is exact at right angles, and
// otherwise moves a point on the largest camera by under a hundredth of a milliarcsecond.
pub const unit = 1 << 30

pub type Fraction = Int where -unit <= it <= unit

pub data Rotation { cos: Fraction, sin: Fraction }

pub fn rotation(angle: Angle) -> Rotation {
  radians = in_degrees(angle).to_radians()
  Rotation { cos: fraction(radians.cos()), sin: fraction(radians.sin()) }
}

fn fraction(value: F64) -> Fraction {
  (value * F64(unit)).round().to_int(-unit, unit) else panic("a sine is between -1 and 1")
}

// A point along the camera's own axes, in milliarcseconds times `unit`.
pub data CameraPoint { x: Int, y: Int }

// Returns where the light from `point` lands on a camera that's aimed at `center`.
pub fn Rotation.project(self, center: Point, point: Point) -> CameraPoint {
  east = point.east - center.east
  north = point.north - center.north
  CameraPoint { x: east * @cos - north * @sin, y: east * @sin + north * @cos }
}

// A rectangle on the camera. It includes its low edges and not its high ones, so two that touch
// share no point.
pub data Rect { low_x: Offset, high_x: Offset, low_y: Offset, high_y: Offset }

pub fn Rect.has(self, point: CameraPoint) -> Bool {
  @low_x * unit <= point.x < @high_x * unit and @low_y * unit <= point.y < @high_y * unit
}

pub fn Rect.overlaps(self, other: Rect) -> Bool {
  max(@low_x, other.low_x) < min(@high_x, other.high_x)
    and max(@low_y, other.low_y) < min(@high_y, other.high_y)
}

pub fn Rect.encloses(self, other: Rect) -> Bool {
  @low_x <= other.low_x
    and other.high_x <= @high_x
    and @low_y <= other.low_y
    and other.high_y <= @high_y
}

pub type Side = Int where 1 <= it <= 2048
pub type CellArcseconds = Int where 1 <= it <= 300

// Square cells around the patch's center. As on a sky chart, row 0 is the northernmost and column 0
// is the easternmost.
pub data Grid { columns: Side, rows: Side, cell_arcseconds: CellArcseconds }

pub data Cell { column: Int, row: Int }

pub fn Grid.cell_size(self) -> Int { @cell_arcseconds * arcsecond }

pub fn Grid.has(self, cell: Cell) -> Bool { 0 <= cell.column < @columns and 0 <= cell.row < @rows }

pub fn Grid.center_of(self, column: Int, row: Int) -> Point {
  require 0 <= column < @columns, 0 <= row < @rows

  half_cell = @cell_arcseconds * (arcsecond / 2)
  Point { east: (@columns - 1 - 2 * column) * half_cell, north: (@rows - 1 - 2 * row) * half_cell }
}

// Returns the cell that a point is in, which may be beyond the grid's edge.
pub fn Grid.cell_at(self, point: Point) -> Cell {
  size = @cell_size()
  Cell {
    column: (@columns * size / 2 - point.east).floor_div(size),
    row: (@rows * size / 2 - point.north).floor_div(size),
  }
}

// Moves a point by whole cells, to the right and down the map.
pub fn Grid.shifted(self, point: Point, columns: Int, rows: Int) -> Point {
  Point { east: point.east - columns * @cell_size(), north: point.north - rows * @cell_size() }
}
