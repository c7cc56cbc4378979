// Converts between the sky and the map, which is the plane that touches the sky at the patch's
// center (the gnomonic projection).
import json { Json }
import math { pi }
import ./geometry { Angle, Point, Pose }

pub type RightAscension = F64 where 0.0 <= it <= 360.0, "must be 0 to 360 degrees"
pub type Declination = F64 where -90.0 <= it <= 90.0, "must be -90 to 90 degrees"

pub data Position { ra: RightAscension, dec: Declination }

// The right ascension and the declination, to so many places. Rounding never gives 360 or -0.
pub fn Position.texts(self, places: Int) -> (Text, Text) {
  require 0 <= places <= 15

  (@ra.round_to(places).floor_mod(360.0).to_fixed(places), @dec.round_to(places).to_fixed(places))
}

pub data Center { ra: RightAscension, dec: Declination }
  where dec.abs() <= 80.0, "is too near a pole to be treated as flat"

pub Center is Json

// The sky's radius in the map's units, which are milliarcseconds at its center.
const radius = F64(geometry.degree) * 180.0 / pi

fn sin_cos(degrees: F64) -> (F64, F64) { (degrees.to_radians().sin(), degrees.to_radians().cos()) }

// Returns none for a position that's off the map. The far half of the sky has no place on the
// plane, and offsets run out 72 degrees or more from the center, far beyond any camera's reach.
pub fn Center.point_at(self, position: Position) -> Point? {
  (sin_center, cos_center) = sin_cos(@dec)
  (sin_dec, cos_dec) = sin_cos(position.dec)
  (sin_apart, cos_apart) = sin_cos(position.ra - @ra)

  // The position's direction, along the line of sight to the center and along the map's axes.
  ahead = sin_center * sin_dec + cos_center * cos_dec * cos_apart
  east = cos_dec * sin_apart
  north = cos_center * sin_dec - sin_center * cos_dec * cos_apart
  if ahead <= 0.0 { return none }

  Point { east: try nearest_offset(east / ahead), north: try nearest_offset(north / ahead) }
}

fn nearest_offset(radii: F64) -> geometry.Offset? {
  geometry.Offset.of(try (radii * radius).round().to_int())
}

pub fn Center.position_of(self, point: Point) -> Position {
  (sin_center, cos_center) = sin_cos(@dec)
  (east, north) = (F64(point.east) / radius, F64(point.north) / radius)

  // The point's direction, along the earth's axis and out from it at the center's right ascension.
  along = sin_center + north * cos_center
  outward = cos_center - north * sin_center
  Position {
    ra: (@ra + east.atan2(outward).to_degrees()).floor_mod(360.0),
    dec: along.atan2(east.hypot(outward)).to_degrees(),
  }
}

// How far north leans on the map, from up through left, in the units of an Angle. A meridian is a
// straight line there, so the lean is the same all along it.
fn Center.lean_along(self, ra: RightAscension) -> Int {
  (sin_center, _) = sin_cos(@dec)
  (sin_apart, cos_apart) = sin_cos(ra - @ra)
  degrees = (-sin_center * sin_apart).atan2(cos_apart).to_degrees()
  (degrees * F64(geometry.angle_units_per_degree)).round().to_int() else panic("it's an angle")
}

// The telescope's angle for a pose: from north at the pose's own center, through east.
pub fn Center.angle_of(self, pose: Pose) -> Angle {
  geometry.turned(pose.angle, -@lean_along(@position_of(pose.center).ra))
}

// Where an exposure lies on the map, given the telescope's position and angle.
pub fn Center.pose_at(self, position: Position, angle: Angle) -> Pose? {
  // Wherever a pointing may be, it's shown and exported with the angle that it was given.
  claim if result is some(pose) and geometry.is_in_reach(pose.center) {
    if @angle_of(pose) returns shown { shown == angle }
  }

  center = try @point_at(position)

  // Where a pointing may be, the lean is taken at the rounded point, as `angle_of` takes it, so the
  // two always agree. The poles are beyond that, and there only the position says which way is
  // north.
  ra = if geometry.is_in_reach(center) { @position_of(center).ra } else { position.ra }
  Pose { center, angle: geometry.turned(angle, @lean_along(ra)) }
}

// A pointing whose position comes back to its own center is also turned just as it was planned.
pub proof fn pointing_comes_back(center: Center, planned: Pose, observed: Position) {
  require geometry.is_in_reach(planned.center)

  claim if center.point_at(observed) == some(planned.center) {
    if center.angle_of(planned) returns exported {
      if center.pose_at(observed, exported) returns pose { pose == some(planned) }
    }
  }
}
