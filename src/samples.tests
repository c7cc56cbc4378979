// A small sky for the tests. Lengths here are in arcseconds.
import ./camera { Camera, Detector, Exposure }
import ./field { Archived, Field }
import ./field_files
import ./geometry { Grid, Point, Pose, Rect }
import ./mosaic { Mosaic }
import ./plan { Plan, Pointing }
import ./sky
import /test/archive_text { archive_csv }

pub const small_grid = Grid { columns: 11, rows: 7, cell_arcseconds: 10 }

pub fn point(east: Int, north: Int) -> Point { Point { east: east * 1000, north: north * 1000 } }

pub fn pose(east: Int, north: Int, degrees: Int = 0) -> Pose {
  Pose { center: point(east, north), angle: degrees * 1000 }
}

pub fn rect(low_x: Int, high_x: Int, low_y: Int, high_y: Int) -> Rect {
  Rect { low_x: low_x * 1000, high_x: high_x * 1000, low_y: low_y * 1000, high_y: high_y * 1000 }
}

// Two detectors with a gap between them, one with a dead corner, and a third that never works.
pub fn small_camera() -> Camera {
  Camera {
    detectors: [
      Detector { name: "E", area: rect(5, 35, -15, 15), dead_areas: [rect(25, 35, 5, 15)] },
      Detector { name: "W", area: rect(-25, -5, -15, 15) },
      Detector { name: "N", area: rect(-25, 35, 15, 25), is_working: false },
    ],
  }
}

pub fn exposure(aim: Pose, seconds: Int = 100) -> Exposure {
  Exposure { pose: aim, filter: "r", seconds }
}

pub type InReach = Int where -36_000_000 <= it <= 36_000_000

// A pose on or near the small grid, for generated tests.
pub data NearPose { east: i16, north: i16, angle: geometry.Angle }

pub fn NearPose.pose(self) -> Pose {
  Pose { center: Point { east: Int(@east) * 2, north: Int(@north) * 2 }, angle: @angle }
}

// The archive has one good exposure in r, a rejected one in r and a good one in g.
pub fn small_field() -> Field {
  // North leans by this much 10 arcseconds east of the center.
  leaning = Pose { center: point(10, 0), angle: 5 }
  Field {
    name: "Test patch",
    center: sky.Center { ra: 0.0, dec: -60.0 },
    grid: small_grid,
    camera: small_camera(),
    filters: ["r", "g"],
    goal: 100,
    exposure_seconds: 100,
    archive: [
      Archived { id: "good", angle: 0, exposure: exposure(pose(0, 0)) },
      Archived {
        id: "cloudy",
        angle: 0,
        exposure: Exposure { ..exposure(leaning), is_rejected: true },
      },
      Archived {
        id: "green",
        angle: 0,
        exposure: Exposure { ..exposure(pose(0, 0), 40), filter: "g" },
      },
    ],
  }
}

// As when there's no plan.json yet.
pub fn no_plan() -> Plan { Plan { filter: "r" } }

pub fn pointing(aim: Pose) -> Pointing { Pointing { pose: aim, filter: "r", seconds: 100 } }

// The target is the 6 by 3 cells that the small camera spans, of which the good exposure leaves the
// 3 in the gap and 1 in the dead corner short.
pub fn small_plan(take pointings: List<Pointing> = []) -> Plan {
  outline = [point(30, 10), point(-20, 10), point(-20, -10), point(30, -10)]
  Plan { filter: "r", outline, pointings }
}

// These two files hold `small_field`.
pub const field_json = `
  {
    "name": "Test patch", "center": {"ra": 0, "dec": -60},
    "columns": 11, "rows": 7, "cell_arcseconds": 10,
    "filters": ["r"], "goal_seconds": 100, "exposure_seconds": 100,
    "detectors": [
      {"name": "E", "x": [5, 35], "y": [-15, 15], "dead": [{"x": [25, 35], "y": [5, 15]}]},
      {"name": "W", "x": [-25, -5], "y": [-15, 15]},
      {"name": "N", "x": [-25, 35], "y": [15, 25], "working": false}
    ]
  }
  `

pub const exposures_csv = archive_csv([
  "good,0,-60,0,r,100,no,",
  "cloudy,0.00555556,-60,0,r,100,yes,",
  "green,360,-60,-360,g,40.0,no,",
])

// Far enough south that north leans by degrees across the patch. The detector spans 61 cells.
pub const southern_json = `
  {
    "name": "Test patch", "center": {"ra": 54, "dec": -70},
    "columns": 121, "rows": 121, "cell_arcseconds": 60,
    "filters": ["r"], "goal_seconds": 100, "exposure_seconds": 100,
    "detectors": [{"name": "A", "x": [-1830, 1830], "y": [-1830, 1830]}]
  }
  `

// Each of `aims` is the RA, Dec and angle of an archived exposure of 100 s in r.
pub fn with_exposures(take given: Field, aims: [Str]) -> Field {
  rows = List.filled_by(aims.size, i => "e{i + 1},{aims[i]},r,100,no,")
  field_files.with_archive(given, archive_csv(rows))
}

pub fn southern_field(aims: [Str] = []) -> Field {
  with_exposures(field_files.read_field(southern_json), aims)
}

// The program saved this for `southern_field` when the map was a flat patch.
pub const flat_plan_json = `{"center":{"ra":54,"dec":-70},"plan":{"filter":"r","goals":{},"outline":[{"east":0,"north":0},{"east":0,"north":600000},{"east":600000,"north":600000},{"east":600000,"north":0}],"pointings":[{"pose":{"center":{"east":3600000,"north":0},"angle":0},"filter":"r","seconds":100}],"verdicts":{}}}`

// Two detectors that span 5 by 5 cells, with a gap of one column between them.
pub const box_json = `
  {
    "name": "Test patch", "center": {"ra": 54, "dec": -70},
    "columns": 21, "rows": 21, "cell_arcseconds": 60,
    "filters": ["r", "g"], "goal_seconds": 100, "exposure_seconds": 100,
    "detectors": [
      {"name": "E", "x": [30, 150], "y": [-150, 150]},
      {"name": "W", "x": [-150, -30], "y": [-150, 150]}
    ]
  }
  `

pub fn box_field() -> Field { field_files.read_field(box_json) }

// Its one detector is off the patch, wherever on it the camera is aimed.
pub fn far_sighted_field() -> Field {
  detector = Detector { name: "E", area: rect(3000, 3600, -150, 150) }
  Field { ..box_field(), camera: Camera { detectors: [detector] } }
}

// The target is the 5 by 5 cells around the center.
pub fn box_plan(take pointings: List<Pointing> = []) -> Plan {
  outline = [point(120, 120), point(-120, 120), point(-120, -120), point(120, -120)]
  Plan { filter: "r", outline, pointings }
}

pub type SceneSide = Int where 1 <= it <= 8
pub type SceneSeconds = Int where 1 <= it <= 300

// A rectangle's low edges and its sizes, in steps of half a cell, so that many edges fall on
// centers.
pub data Area { x: u8, y: u8, width: u8, height: u8 }

fn Area.rect(self) -> Rect {
  (x, y) = ((Int(@x) % 20 - 14) * 5, (Int(@y) % 20 - 14) * 5)
  rect(x, x + (Int(@width) % 24 + 1) * 5, y, y + (Int(@height) % 24 + 1) * 5)
}

// A small field with any shape of grid, camera and target, and one pointing, for generated tests.
pub data Scene {
  columns: SceneSide,
  rows: SceneSide,
  detectors: [(Area, [Area; 2]); 3],
  corners: [NearPose; 3]?,
  planned: NearPose,
  goal: SceneSeconds,
  seconds: SceneSeconds,
}

pub fn Scene.mosaic(self) -> Mosaic {
  var camera = small_camera()
  for index, (area, dead) in @detectors {
    camera.detectors[index].area = area.rect()
    camera.detectors[index].dead_areas = dead.map(each => each.rect())
  }

  grid = Grid { columns: @columns, rows: @rows, cell_arcseconds: 10 }
  outline: List<Point> = if @corners is some(poses) {
    poses.map(each => each.pose().center)
  } else {
    [point(40, 40), point(-40, 40), point(-40, -40), point(40, -40)]
  }

  Mosaic.new(Frozen.of(Field { ..small_field(), grid, camera, goal: @goal }), Plan {
    ..small_plan([pointing(@planned.pose())]),
    outline,
  })
}

// The slow way to count the missing seconds.
pub fn missing_in(shown: Mosaic) -> Int {
  var missing = 0
  for row, wanted in shown.target {
    for column, is_wanted in wanted {
      if is_wanted {
        missing += max(shown.goal() - shown.depth.totals[row][column], 0)
      }
    }
  }

  missing
}

// The slow way to choose a fill's next pointing. Returns its center, and the seconds it takes away.
pub fn best_by_stamping(now: Mosaic, seconds: Int) -> (Point, Int) {
  var tried = List<(Point, Int)>(), trial = copy now
  for row in 0..now.field.grid.rows {
    for column in 0..now.field.grid.columns {
      center = now.field.grid.center_of(column, row)
      new = Pointing { pose: Pose { center }, filter: now.plan.filter, seconds }
      trial.set_plan(Plan { ..now.plan, pointings: now.plan.pointings + [new] })
      tried.push((center, missing_in(now) - missing_in(trial)))
    }
  }

  tried.min_by(((at, gain)) => (-gain, at.east.pow(2) + at.north.pow(2), -at.north, -at.east))
    else panic("a grid has a cell")
}
