// Carries over a plan from when the map was a flat patch. There, an offset east was the difference
// in right ascension times the cosine of the center's declination, and north was up everywhere.
import ./field_files { Invalid }
import ./geometry { Point }
import ./plan { Plan, Pointing }
import ./sky { Center, Position }

// The position that was exported, to its eight places. A pointing that's already in a telescope's
// queue will come back through the archive with just these digits.
fn exported_position(center: Center, point: Point) -> Position {
  east_per_degree = center.dec.to_radians().cos() * F64(geometry.degree)
  ra = (center.ra + F64(point.east) / east_per_degree).floor_mod(360.0)
  dec = center.dec + F64(point.north) / F64(geometry.degree)
  Position { ra: ra.round_to(8).floor_mod(360.0), dec: dec.round_to(8) }
}

// Whether `new` is where the archive would put what was exported, and exports the same angle.
spec fn is_carried_over(center: Center, was: Pointing, new: Pointing) -> Bool {
  center.point_at(exported_position(center, was.pose.center)) == some(new.pose.center)
    and new.filter == was.filter
    and new.seconds == was.seconds
    and if center.angle_of(new.pose) returns exported { exported == was.pose.angle }
}

// Each pointing keeps its place on the sky. The outline isn't converted, so it keeps its cells.
pub fn on_tangent_plane(center: Center, flat: Plan) -> Plan {
  // The target, the goals, the verdicts and the filter stay, and no pointing is lost or reordered.
  claim if succeeds {
    identical(result, Plan { ..flat, pointings: result.pointings })
      and result.pointings.size == flat.pointings.size
      and every i, new in result.pointings { is_carried_over(center, flat.pointings[i], new) }
  }

  var pointings = List<Pointing>()
  for index, was in flat.pointings {
    placed = center.pose_at(exported_position(center, was.pose.center), was.pose.angle)
    if placed is some(pose) and geometry.is_in_reach(pose.center) {
      pointings.push(Pointing { ..was, pose })
    } else {
      fail Invalid {
        reason: "pointing {index + 1} would be over 10 degrees from the patch's center on the map",
      }
    }
  }

  Plan { ..flat, pointings }
}
