// Converts between the sky and the map, which is the plane that touches the sky at the patch's
// center (the gnomonic projection).
import json { Json }
import math { pi }
import ./geometry { Point }

pub type RightAscension = F64 where 0.0 <= it <= 360.0, "must be 0 to 360 degrees"
pub type Declination = F64 where -90.0 <= it <= 90.0, "must be -90 to 90 degrees"

pub data Position { ra: RightAscension, dec: Declination }

// The right ascension and the declination, to so many places. Rounding never gives 360 or -0.
pub fn Position.texts(self, places: Int) -> (Text, Text) {
  require 0 <= places <= 15

  (@ra.round_to(places).floor_mod(360.0).to_fixed(places), @dec.round_to(places).to_fixed(places))
}

pub data Center { ra: RightAscension, dec: Declination }
  where dec.abs() <= 80.0, "is too near a pole to be treated as flat"

pub Center is Json

// The sky's radius in the map's units, which are milliarcseconds at its center.
const radius = F64(geometry.degree) * 180.0 / pi

fn sin_cos(degrees: F64) -> (F64, F64) { (degrees.to_radians().sin(), degrees.to_radians().cos()) }

// Returns none for a position that's off the map. The far half of the sky has no place on the
// plane, and offsets run out 72 degrees or more from the center, far beyond any camera's reach.
pub fn Center.point_at(self, position: Position) -> Point? {
  (sin_center, cos_center) = sin_cos(@dec)
  (sin_dec, cos_dec) = sin_cos(position.dec)
  (sin_apart, cos_apart) = sin_cos(position.ra - @ra)

  // The position's direction, along the line of sight to the center and along the map's axes.
  ahead = sin_center * sin_dec + cos_center * cos_dec * cos_apart
  east = cos_dec * sin_apart
  north = cos_center * sin_dec - sin_center * cos_dec * cos_apart
  if ahead <= 0.0 { return none }

  Point { east: try nearest_offset(east / ahead), north: try nearest_offset(north / ahead) }
}

fn nearest_offset(radii: F64) -> geometry.Offset? {
  geometry.Offset.of(try (radii * radius).round().to_int())
}

pub fn Center.position_of(self, point: Point) -> Position {
  (sin_center, cos_center) = sin_cos(@dec)
  (east, north) = (F64(point.east) / radius, F64(point.north) / radius)

  // The point's direction, along the earth's axis and out from it at the center's right ascension.
  along = sin_center + north * cos_center
  outward = cos_center - north * sin_center
  Position {
    ra: (@ra + east.atan2(outward).to_degrees()).floor_mod(360.0),
    dec: along.atan2(east.hypot(outward)).to_degrees(),
  }
}
