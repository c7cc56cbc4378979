// A small sky for the tests. Lengths here are in arcseconds.
import ./camera { Camera, Detector, Exposure }
import ./geometry { Grid, Point, Pose, Rect }

pub const small_grid = Grid { columns: 11, rows: 7, cell_arcseconds: 10 }

pub fn point(east: Int, north: Int) -> Point { Point { east: east * 1000, north: north * 1000 } }

pub fn pose(east: Int, north: Int, degrees: Int = 0) -> Pose {
  Pose { center: point(east, north), angle: degrees * 1000 }
}

pub fn rect(low_x: Int, high_x: Int, low_y: Int, high_y: Int) -> Rect {
  Rect { low_x: low_x * 1000, high_x: high_x * 1000, low_y: low_y * 1000, high_y: high_y * 1000 }
}

// Two detectors with a gap between them, one with a dead corner, and a third that never works.
pub fn small_camera() -> Camera {
  Camera {
    detectors: [
      Detector { name: "E", area: rect(5, 35, -15, 15), dead_areas: [rect(25, 35, 5, 15)] },
      Detector { name: "W", area: rect(-25, -5, -15, 15) },
      Detector { name: "N", area: rect(-25, 35, 15, 25), is_working: false },
    ],
  }
}

pub fn exposure(aim: Pose, seconds: Int = 100) -> Exposure {
  Exposure { pose: aim, filter: "r", seconds }
}

// A pose on or near the small grid, for generated tests.
pub data NearPose { east: i16, north: i16, angle: geometry.Angle }

pub fn NearPose.pose(self) -> Pose {
  Pose { center: Point { east: Int(@east) * 2, north: Int(@north) * 2 }, angle: @angle }
}
