// Which cells an outline encloses.
import ./geometry { Grid, Point }

// Two corners stand for the box that has them opposite each other.
pub fn outline_through(corners: [Point]) -> List<Point> {
  claim corners.size == 2 or result == corners

  [a, b] = corners else return copy corners
  [a, Point { east: a.east, north: b.north }, b, Point { east: b.east, north: a.north }]
}

// A point on the outline is inside it. Any other is inside if a ray that goes east from it crosses
// an odd number of edges.
pub spec fn is_inside(outline: [Point], point: Point) -> Bool {
  (any edge in 0..outline.size { is_on_edge(outline[edge], end_of(outline, edge), point) })
    or crossings(outline, point, outline.size) % 2 == 1
}

// Each edge starts at the corner with its number, and the last goes back to the first.
spec fn end_of(outline: [Point], edge: Int) -> Point {
  if edge == outline.size - 1 { outline[0] } else { outline[edge + 1] }
}

spec fn is_on_edge(a: Point, b: Point, point: Point) -> Bool {
  is_in_box(a, b, point)
    and (point.east - a.east) * (b.north - a.north) == (point.north - a.north) * (b.east - a.east)
}

pub spec fn is_in_box(a: Point, b: Point, point: Point) -> Bool {
  (a.east <= point.east <= b.east or b.east <= point.east <= a.east)
    and (a.north <= point.north <= b.north or b.north <= point.north <= a.north)
}

// How many of the first `edges` edges the ray crosses.
spec fn crossings(outline: [Point], point: Point, edges: Int) -> Int {
  claim result >= 0

  if edges <= 0 or edges > outline.size { return 0 }
  crossings(outline, point, edges - 1)
    + if is_crossed(outline[edges - 1], end_of(outline, edges - 1), point) { 1 } else { 0 }
}

spec fn is_crossed(a: Point, b: Point, point: Point) -> Bool {
  rises_east_of(a, b, point) or rises_east_of(b, a, point)
}

// An edge has its low end and not its high one, so a ray through a corner doesn't count it twice.
spec fn rises_east_of(low: Point, high: Point, point: Point) -> Bool {
  low.north <= point.north < high.north
    and (point.east - low.east) * (high.north - low.north)
      < (point.north - low.north) * (high.east - low.east)
}

// Returns whether each cell is in the target, by row and then by column.
pub fn cells(grid: Grid, outline: [Point]) -> List<List<Bool>> {
  claim result.size == grid.rows
  claim every row in 0..grid.rows { result[row].size == grid.columns }
  claim every row in 0..grid.rows {
    every column in 0..grid.columns {
      result[row][column] == is_inside(outline, grid.center_of(column, row))
    }
  }

  List.filled_by(grid.rows, row => {
    List.filled_by(grid.columns, column => encloses(outline, grid.center_of(column, row)))
  })
}

fn encloses(outline: [Point], point: Point) -> Bool {
  claim result == is_inside(outline, point)

  var is_odd = false
  for index, from in outline {
    invariant is_odd == (crossings(outline, point, index) % 2 == 1)
    invariant every edge in 0..index { not is_on_edge(outline[edge], end_of(outline, edge), point) }

    to = outline[if index + 1 < outline.size { index + 1 } else { 0 }]
    if not min(from.north, to.north) <= point.north <= max(from.north, to.north) { continue }

    // This is 0 on the edge's line, and positive on the side that's east of a southward edge.
    side = (to.east - from.east) * (point.north - from.north)
      - (to.north - from.north) * (point.east - from.east)
    if side == 0 and min(from.east, to.east) <= point.east <= max(from.east, to.east) {
      return true
    }

    is_level = (from.north > point.north) != (to.north > point.north)
    if is_level and (side > 0) == (to.north > from.north) { is_odd = not is_odd }
  }

  is_odd
}

// A box takes in all that's between its two corners, and nothing else.
pub proof fn box_is_exact(a: Point, b: Point, point: Point) {
  claim is_inside(outline_through([a, b]), point) == is_in_box(a, b, point)

  spec box = outline_through([a, b])
  stays_within_corners(box, a, b, point)
  prove every edge in 0..4 {
    is_crossed(box[edge], end_of(box, edge), point)
      == (straddles(box[edge], end_of(box, edge), point) and point.east < box[edge].east)
  } by {
    ray_meets(box[edge], end_of(box, edge), point)
  }

  prove if is_in_box(a, b, point) { is_inside(box, point) }
}

// However an outline is drawn, nothing that's beyond all its corners is in the target.
pub proof fn stays_within_corners(outline: [Point], a: Point, b: Point, point: Point) {
  require every corner in outline { is_in_box(a, b, corner) }

  claim if is_inside(outline, point) { is_in_box(a, b, point) }

  if not is_in_box(a, b, point) and outline.size > 0 {
    crossings_from_outside(outline, a, b, point, outline.size)
  }
}

// A ray from outside the box meets no edge, unless it starts to the west. Then it meets each edge
// that passes its level, and an outline comes back down as often as it goes up.
proof fn crossings_from_outside(outline: [Point], a: Point, b: Point, point: Point, edges: Int) {
  require every corner in outline { is_in_box(a, b, corner) }
  require not is_in_box(a, b, point), 1 <= edges <= outline.size

  claim (crossings(outline, point, edges) % 2 == 1)
    == (point.east < min(a.east, b.east)
      and straddles(outline[0], end_of(outline, edges - 1), point))

  ray_meets(outline[edges - 1], end_of(outline, edges - 1), point)
  if edges > 1 { crossings_from_outside(outline, a, b, point, edges - 1) }
}

spec fn straddles(a: Point, b: Point, point: Point) -> Bool {
  (a.north > point.north) != (b.north > point.north)
}

proof fn ray_meets(a: Point, b: Point, point: Point) {
  claim if point.east >= max(a.east, b.east) { not is_crossed(a, b, point) }
  claim if point.east < min(a.east, b.east) { is_crossed(a, b, point) == straddles(a, b, point) }
}
