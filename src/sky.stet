// Converts between right ascension and declination, and offsets on the flat patch.
import json { Json }
import ./geometry { Point }

pub type RightAscension = F64 where 0.0 <= it <= 360.0, "must be 0 to 360 degrees"
pub type Declination = F64 where -90.0 <= it <= 90.0, "must be -90 to 90 degrees"

pub data Position { ra: RightAscension, dec: Declination }

// The right ascension and the declination, to so many places. Rounding never gives 360 or -0.
pub fn Position.texts(self, places: Int) -> (Text, Text) {
  require 0 <= places <= 15

  (@ra.round_to(places).floor_mod(360.0).to_fixed(places), @dec.round_to(places).to_fixed(places))
}

pub data Center { ra: RightAscension, dec: Declination }
  where dec.abs() <= 80.0, "is too near a pole to be treated as flat"

pub Center is Json

fn Center.east_per_degree(self) -> F64 { @dec.to_radians().cos() * F64(geometry.degree) }

pub fn Center.point_at(self, position: Position) -> Point {
  // The short way round, for a patch that straddles 0 hours.
  degrees_east = (position.ra - @ra + 180.0).floor_mod(360.0) - 180.0
  Point {
    east: nearest_offset(degrees_east * @east_per_degree()),
    north: nearest_offset((position.dec - @dec) * F64(geometry.degree)),
  }
}

fn nearest_offset(value: F64) -> geometry.Offset {
  value.round().to_int() else panic("two positions are at most 180 degrees apart")
}

// The point has to be within 10 degrees of the center, which keeps it on this side of the pole.
pub fn Center.position_of(self, point: Point) -> Position {
  Position {
    ra: (@ra + F64(point.east) / @east_per_degree()).floor_mod(360.0),
    dec: @dec + F64(point.north) / F64(geometry.degree),
  }
}

test "a degree of right ascension is half a degree wide at -60, even across 0 hours" {
  center = Center { ra: 359.5, dec: -60.0 }
  expect center.point_at(Position { ra: 0.5, dec: -61.0 })
    == Point { east: 1_800_000, north: -3_600_000 }
  expect center.position_of(Point { east: 1_800_000, north: 0 }).ra.is_near(0.5, 1e-9)
}

test "any position has an offset" (center: Center, position: Position) {
  _ = center.point_at(position)
}
