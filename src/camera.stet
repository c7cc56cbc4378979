// The camera and its exposures, and the rule for what an exposure adds to a point on the sky.
import ./geometry { Point, Pose, Rect }

pub data Detector { name: Text, area: Rect, dead_areas: List<Rect> = [], is_working: Bool = true }

pub data Camera { detectors: List<Detector> }

// One exposure lasts a day at most.
pub type Seconds = Int where 0 <= it <= 86_400

pub data Exposure {
  // This is none if it was aimed too far from the patch to have a place on the map.
  pose: Pose?,
  filter: Text,
  seconds: Seconds,
  is_rejected: Bool = false,
  // The names of detectors that usually work, but didn't for this exposure.
  failed_detectors: List<Text> = [],
}

pub spec fn sees(detector: Detector, exposure: Exposure, point: Point) -> Bool {
  pose = exposure.pose else return false
  landed = geometry.rotation(pose.angle).project(pose.center, point)
  detector.is_working
    and not exposure.failed_detectors.has(detector.name)
    and detector.area.has(landed)
    and not detector.dead_areas.any(dead => dead.has(landed))
}

pub spec fn covers(camera: Camera, exposure: Exposure, point: Point) -> Bool {
  any detector in camera.detectors { sees(detector, exposure, point) }
}

// The seconds that one exposure adds to a point in the selected filter.
pub spec fn seconds_from(camera: Camera, exposure: Exposure, filter: Str, point: Point) -> Int {
  if not exposure.is_rejected and exposure.filter == filter and covers(camera, exposure, point) {
    exposure.seconds
  } else {
    0
  }
}

// A point's total, as SPEC.md defines it.
pub spec fn total_at(camera: Camera, exposures: [Exposure], filter: Str, point: Point) -> Int {
  exposures.sum(exposure => seconds_from(camera, exposure, filter, point))
}
