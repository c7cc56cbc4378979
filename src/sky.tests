import ./samples { InReach }

test "a step east on the map bends toward the equator, even across 0 hours" {
  center = Center { ra: 359.5, dec: -70.0 }
  east = Point { east: 3_600_000, north: 0 }
  expect center.position_of(east).texts(8) == ("2.42127044", "-69.97604297")
  expect center.point_at(Position { ra: 2.42127044, dec: -69.97604297 }) == some(east)
}

test "the far side of the sky isn't mirrored onto the map" {
  (ra, dec) = each((234.0, 70.0), (234.5, 70.1), (144.0, 0.0), (54.0, 20.0), (54.0, 19.9))
  expect Center { ra: 54.0, dec: -70.0 }.point_at(Position { ra, dec }) is none
}

// The model goes by distance and bearing on the sphere, and so shares no arithmetic with the code.
// The distance is in degrees, and the bearing in radians from north through east.
fn course(from: Position, to: Position) -> (F64, F64) {
  (a, b, apart) = (from.dec.to_radians(), to.dec.to_radians(), (to.ra - from.ra).to_radians())
  haversine = ((b - a) / 2.0).sin().powi(2) + a.cos() * b.cos() * (apart / 2.0).sin().powi(2)
  distance = 2.0 * haversine.sqrt().atan2((1.0 - haversine).abs().sqrt())
  (distance.to_degrees(), apart.sin().atan2(a.cos() * b.tan() - a.sin() * apart.cos()))
}

// How many milliarcseconds the point is from where the model puts the position.
fn miss(center: Center, position: Position, point: Point) -> F64 {
  (distance, bearing) = course(Position { ra: center.ra, dec: center.dec }, position)
  out = distance.to_radians().tan().to_degrees() * 3_600_000.0
  (out * bearing.sin() - F64(point.east)).hypot(out * bearing.cos() - F64(point.north))
}

test "any position is where its distance and bearing put it, or is far away" (
  center: Center,
  position: Position,
) {
  if center.point_at(position) is some(point) {
    expect miss(center, position, point) < 0.71
  } else {
    expect course(Position { ra: center.ra, dec: center.dec }, position).0 > 72.0
  }
}

test "a point's position is at its distance and bearing, and leads back to it" (
  center: Center,
  east: InReach,
  north: InReach,
) {
  point = Point { east, north }
  expect miss(center, center.position_of(point), point) < 0.001
  expect center.point_at(center.position_of(point)) == some(point)
}
