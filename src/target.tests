import ./samples { point, small_grid }

fn picture(outline: [Point]) -> Text {
  rows = cells(small_grid, outline)
  rows.map(row => row.map(is_inside => if is_inside { "#" } else { "." }).join("")).join("\n")
}

test "a notched outline includes its edges and corners" {
  outline = [point(40, 20), point(0, 0), point(-40, 20), point(-40, -20), point(40, -20)]
  expect picture(outline) == """
    ...........
    .#.......#.
    .###...###.
    .#########.
    .#########.
    .#########.
    ...........
    """
}

test "an outline that crosses itself encloses both lobes" {
  expect picture([point(20, 20), point(-20, -20), point(-20, 20), point(20, -20)]) == """
    ...........
    ...#...#...
    ...##.##...
    ...#####...
    ...##.##...
    ...#...#...
    ...........
    """
}

test "no outline encloses nothing, and a huge one everything" {
  expect not picture([]).contains("#")
  far = 648_000
  expect not picture([point(far, far), point(-far, far), point(0, -far)]).contains(".")
}

type Near = Int where -6 <= it <= 6

test "a triangle encloses the points that are on one side of all its edges" (
  corners: [(Near, Near); 3],
) {
  outline = corners.map(((east, north)) => point(east * 10, north * 10))
  sides_at = List.filled_by(3, i => (corners[i], corners[(i + 1) % 3]))
  for row, line in cells(small_grid, outline) {
    for column, is_inside in line {
      (x, y) = (5 - column, 3 - row)
      sides = sides_at.map(((a, b)) => (a.0 - x) * (b.1 - y) - (a.1 - y) * (b.0 - x))
      is_in_box = corners.any(c => c.0 <= x)
        and corners.any(c => c.0 >= x)
        and corners.any(c => c.1 <= y)
        and corners.any(c => c.1 >= y)
      expect is_inside == (is_in_box and (sides.all(s => s >= 0) or sides.all(s => s <= 0)))
    }
  }
}

test "a ray through a corner, or along an edge, is counted once" {
  expect picture([point(0, 20), point(-30, 0), point(0, -20), point(30, 0)]) == """
    ...........
    .....#.....
    ....###....
    ..#######..
    ....###....
    .....#.....
    ...........
    """
}

// Where the count of crossings is odd doesn't depend on which way the ray goes.
test "any outline encloses the same cells when it's reversed, mirrored or begun elsewhere" (
  corners: [(Near, Near); 6],
) {
  outline = corners.map(((east, north)) => point(east * 10, north * 10))
  drawn = cells(small_grid, outline)
  expect cells(small_grid, outline.reversed()) == drawn
  expect cells(small_grid, outline[2..] + outline[..2]) == drawn

  mirrored = corners.map(((east, north)) => point(-east * 10, -north * 10))
  expect cells(small_grid, mirrored).reversed().map(row => row.reversed()) == drawn
}
