// What the scientist is given: a patch of sky, a camera and its past exposures. None of it changes
// while the program runs.
import ./camera { Camera, Exposure }
import ./geometry { Grid }
import ./sky

// The most cells along a side. A Grid may be a little larger, to leave a margin around a field.
pub const max_side = 2000

// The total that a target cell needs, in seconds.
pub type Goal = Int where 1 <= it <= 1_000_000_000

pub type PlannedSeconds = camera.Seconds where it >= 1

// `angle` is the telescope's, as the archive gives it, and not the one on the map.
pub data Archived { id: Text, angle: geometry.Angle, exposure: Exposure }

// A verdict names its exposure by id, so it would also fall on any other with that id.
pub spec fn has_unique_ids(archive: [Archived]) -> Bool {
  every i in 0..archive.size {
    every j in 0..i { archive[i].id != archive[j].id }
  }
}

pub data Field {
  name: Text,
  center: sky.Center,
  grid: Grid,
  camera: Camera,
  filters: List<Text>,
  // These two apply until the scientist chooses others.
  goal: Goal,
  exposure_seconds: PlannedSeconds,
  archive: List<Archived>,
} where filters.size > 0
