// Which cells an outline encloses.
import ./geometry { Grid, Point }

// Two corners stand for the box that has them opposite each other.
pub fn outline_through(corners: [Point]) -> List<Point> {
  [a, b] = corners else return copy corners
  [a, Point { east: a.east, north: b.north }, b, Point { east: b.east, north: a.north }]
}

// Returns whether each cell is in the target, by row and then by column.
pub fn cells(grid: Grid, outline: [Point]) -> List<List<Bool>> {
  claim result.size == grid.rows
  claim every row in 0..grid.rows { result[row].size == grid.columns }

  List.filled_by(grid.rows, row => {
    List.filled_by(grid.columns, column => encloses(outline, grid.center_of(column, row)))
  })
}

// A point on the outline is inside it. Where an outline crosses itself, a point is inside if a ray
// from it crosses an odd number of edges.
fn encloses(outline: [Point], point: Point) -> Bool {
  var is_inside = false
  for index, from in outline {
    to = outline[if index + 1 < outline.size { index + 1 } else { 0 }]
    if not min(from.north, to.north) <= point.north <= max(from.north, to.north) { continue }

    // This is 0 on the edge's line, and positive on the side that's east of a southward edge.
    side = (to.east - from.east) * (point.north - from.north)
      - (to.north - from.north) * (point.east - from.east)
    if side == 0 and min(from.east, to.east) <= point.east <= max(from.east, to.east) {
      return true
    }

    is_crossed = (from.north > point.north) != (to.north > point.north)
    if is_crossed and (side > 0) == (to.north > from.north) { is_inside = not is_inside }
  }

  is_inside
}
