import ./samples { InReach }

test "a step east on the map bends toward the equator, even across 0 hours" {
  center = Center { ra: 359.5, dec: -70.0 }
  east = Point { east: 3_600_000, north: 0 }
  expect center.position_of(east).texts(8) == ("2.42127044", "-69.97604297")
  expect center.point_at(Position { ra: 2.42127044, dec: -69.97604297 }) == some(east)
}

test "the far side of the sky isn't mirrored onto the map" {
  (ra, dec) = each((234.0, 70.0), (234.5, 70.1), (144.0, 0.0), (54.0, 20.0), (54.0, 19.9))
  expect Center { ra: 54.0, dec: -70.0 }.point_at(Position { ra, dec }) is none
}

// The model goes by distance and bearing on the sphere, and so shares no arithmetic with the code.
// The distance is in degrees, and the bearing in radians from north through east.
fn course(from: Position, to: Position) -> (F64, F64) {
  (a, b, apart) = (from.dec.to_radians(), to.dec.to_radians(), (to.ra - from.ra).to_radians())
  haversine = ((b - a) / 2.0).sin().powi(2) + a.cos() * b.cos() * (apart / 2.0).sin().powi(2)
  distance = 2.0 * haversine.sqrt().atan2((1.0 - haversine).abs().sqrt())
  (distance.to_degrees(), apart.sin().atan2(a.cos() * b.tan() - a.sin() * apart.cos()))
}

// How many milliarcseconds the point is from where the model puts the position.
fn miss(center: Center, position: Position, point: Point) -> F64 {
  (distance, bearing) = course(Position { ra: center.ra, dec: center.dec }, position)
  out = distance.to_radians().tan().to_degrees() * 3_600_000.0
  (out * bearing.sin() - F64(point.east)).hypot(out * bearing.cos() - F64(point.north))
}

test "any position is where its distance and bearing put it, or is far away" (
  center: Center,
  position: Position,
) {
  if center.point_at(position) is some(point) {
    expect miss(center, position, point) < 0.71
  } else {
    expect course(Position { ra: center.ra, dec: center.dec }, position).0 > 72.0
  }
}

test "a point's position is at its distance and bearing, and leads back to it" (
  center: Center,
  east: InReach,
  north: InReach,
) {
  point = Point { east, north }
  expect miss(center, center.position_of(point), point) < 0.001
  expect center.point_at(center.position_of(point)) == some(point)
}

// The direction on the map of a short step north from the position, in degrees.
fn north_on_map(center: Center, position: Position) -> F64 {
  ends = [max(position.dec - 0.5, -90.0), min(position.dec + 0.5, 90.0)].map(dec => {
    center.point_at(Position { ..position, dec }) else panic("it's on the map")
  })

  F64(ends[1].east - ends[0].east).atan2(F64(ends[1].north - ends[0].north)).to_degrees()
}

fn degrees_apart(a: F64, b: F64) -> F64 { ((a - b + 180.0).floor_mod(360.0) - 180.0).abs() }

test "a footprint is turned by its angle plus the lean of its own north" (
  center: Center,
  east: InReach,
  north: InReach,
  angle: Angle,
) {
  position = center.position_of(Point { east, north })
  pose = center.pose_at(position, angle) else panic("it's on the map")
  expected = geometry.in_degrees(angle) + north_on_map(center, position)
  expect degrees_apart(geometry.in_degrees(pose.angle), expected) < 0.00055
  expect center.angle_of(pose) == angle
}

test "on a pole or beside it, north follows the exposure's own right ascension" {
  side = each(-1.0, 1.0)
  center = Center { ra: 54.0, dec: 80.0 * side }
  position = Position { ra: each(0.0, 54.0, 100.0, 234.0), dec: each(90.0, 89.9999999) * side }
  pose = center.pose_at(position, 0) else panic("it's on the map")
  expect degrees_apart(geometry.in_degrees(pose.angle), north_on_map(center, position)) < 0.00055
}

test "no point in reach is so near a pole that rounding it would swing its north" {
  nearest = Center { ra: 0.0, dec: 80.0 }.position_of(Point { east: 0, north: geometry.max_reach })
  expect nearest.dec < 89.95
}

// The farthest that the rim of a camera 2.2 degrees across is drawn from where its light falls, in
// arcseconds, when it's aimed so many degrees from the center in any direction.
fn worst_error(degrees: F64) -> F64 {
  center = Center { ra: 54.0, dec: -65.0 }
  var worst = 0.0
  for bearing in 0..360 by 15 {
    position = center.position_of(toward(degrees, bearing * 1000))
    pose = center.pose_at(position, 0) else panic("it's on the map")

    // The camera is itself a plane that touches the sky, at its own center.
    own = Center { ra: position.ra, dec: position.dec }
    for around in 0..360 by 15 {
      lit = center.point_at(own.position_of(toward(1.1, around * 1000))) else panic("it's near")
      drawn = toward(1.1, around * 1000 + pose.angle)
      error = F64(pose.center.east + drawn.east - lit.east)
        .hypot(F64(pose.center.north + drawn.north - lit.north))
      worst = max(worst, error / 1000.0)
    }
  }

  worst
}

fn toward(degrees: F64, bearing: Int) -> Point {
  (out, radians) =
    (degrees.to_radians().tan().to_degrees() * 3.6e6, (F64(bearing) / 1e3).to_radians())
  Point {
    east: (out * radians.sin()).round().to_int() else panic("it's finite"),
    north: (out * radians.cos()).round().to_int() else panic("it's finite"),
  }
}

test "a footprint that keeps its shape is off by no more than README.md says" {
  expect worst_error(0.0) < 0.01 and worst_error(1.0) < 3.0
  expect 35.0 < worst_error(5.0) < 40.0 and 240.0 < worst_error(13.8) < 270.0
}
