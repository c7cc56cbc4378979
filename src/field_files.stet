// Reads a field from the text of field.json and exposures.csv. Anything that could silently give a
// wrong depth, such as a misspelled key or detector, is refused.
import csv
import json { Json }
import ./camera { Camera, Detector, Exposure }
import ./field { Archived, Field }
import ./geometry { Grid, Rect }
import ./sky

pub data Invalid { reason: Text }

const max_patch_arcseconds = 10 * 3600

type Name = Text where not it.is_blank(), "can't be blank"
type Filters = List<Name> where it.size > 0, "needs a filter"
type Arcseconds = F64 where it.abs() <= 18_000.0, "must be within 18000 arcseconds"
type Range = [Arcseconds; 2] where it[0] < it[1], "must go from low to high"

data AreaEntry { x: Range, y: Range }

data DetectorEntry {
  name: Name,
  x: Range,
  y: Range,
  dead: List<AreaEntry> = [],
  working: Bool = true,
}

data FieldFile is Json {
  name: Text,
  center: sky.Center,
  columns: FileSide,
  rows: FileSide,
  cell_arcseconds: geometry.CellArcseconds,
  filters: Filters,
  goal_seconds: field.Goal,
  exposure_seconds: field.PlannedSeconds,
  detectors: List<DetectorEntry>,
}

type FileSide = Int where 1 <= it <= field.max_side

// Returns a field with an empty archive.
pub fn read_field(text: Str) -> Field {
  file = json.decode_strict<FieldFile>(text) catch e { fail Invalid { reason: "{e}" } }
  if max(file.columns, file.rows) * file.cell_arcseconds > max_patch_arcseconds {
    fail Invalid { reason: "a patch over 10 degrees across can't be treated as flat" }
  }

  Field {
    name: file.name,
    center: file.center,
    grid: Grid { columns: file.columns, rows: file.rows, cell_arcseconds: file.cell_arcseconds },
    camera: camera_of(file.detectors),
    // The archive's cells are trimmed, so "r " would come back from the telescope as another
    // filter.
    filters: Set.of(file.filters.map(name => Text(name.trim()))).keys(),
    goal: file.goal_seconds,
    exposure_seconds: file.exposure_seconds,
    archive: [],
  }
}

fn camera_of(entries: [DetectorEntry]) -> Camera {
  if entries.is_empty() { fail Invalid { reason: "the camera has no detectors" } }

  var detectors = List<Detector>()
  for entry in entries {
    // The archive splits its list of failed detectors at each ; and trims the parts.
    name = Text(entry.name.trim())
    if name.has(';') {
      fail Invalid { reason: "detector {name} can't have a ; in its name" }
    }

    area = rect_of(entry.x, entry.y)
    dead_areas = entry.dead.map(dead => rect_of(dead.x, dead.y))
    if not dead_areas.all(dead => area.encloses(dead)) {
      fail Invalid { reason: "a dead area of detector {name} isn't inside it" }
    }

    for other in detectors {
      if other.name == name { fail Invalid { reason: "two detectors are named {name}" } }
      if other.area.overlaps(area) {
        fail Invalid { reason: "detectors {other.name} and {name} overlap" }
      }
    }

    detectors.push(Detector { name, area, dead_areas, is_working: entry.working })
  }

  Camera { detectors }
}

fn rect_of(x: Range, y: Range) -> Rect {
  Rect {
    low_x: offset_of(x[0]),
    high_x: offset_of(x[1]),
    low_y: offset_of(y[0]),
    high_y: offset_of(y[1]),
  }
}

fn offset_of(length: Arcseconds) -> Int { whole(length * F64(geometry.arcsecond)) }

fn whole(value: F64) -> Int { value.round().to_int() else panic("its range was checked") }

type Degrees = F64 where it.abs() <= 360.0, "must be -360 to 360 degrees"

// Archives often write 90.0 for 90.
type WholeSeconds = F64
  where 0.0 <= it <= 86_400.0 and it == it.floor(), "must be a whole number from 0 to 86400"

data Row is csv.Csv {
  id: Name,
  ra: sky.RightAscension,
  dec: sky.Declination,
  angle: Degrees,
  filter: Name,
  seconds: WholeSeconds,
  rejected: Text,
  failed_detectors: Text,
}

// Returns the field with these exposures as its archive, and any new filters that they use.
pub fn with_archive(take given: Field, text: Str) -> Field {
  claim if succeeds { field.has_unique_ids(result.archive) }

  rows = csv.decode<Row>(text, ',', csv.RecordOptions { trim_cells: true }) catch e {
    fail Invalid {
      reason: match e {
        csv.ParseError(bad) => "{bad}"
        csv.RecordError(bad) => "{bad}"
      },
    }
  }

  var ids = Set<Text>(), filters = copy given.filters, archive = List<Archived>()
  for row in rows {
    invariant field.has_unique_ids(archive) and every past in archive { ids.has(past.id) }

    if ids.has(row.id) { fail Invalid { reason: "exposure {row.id} is listed twice" } }
    ids.add(row.id)
    angle = geometry.turned(0, whole(row.angle * F64(geometry.angle_units_per_degree)))
    exposure = exposure_of(row, angle, given)
    filters.push_unique(exposure.filter)
    archive.push(Archived { id: row.id, angle, exposure })
  }

  Field { ..given, filters, archive }
}

table yes_or_no(word: Str) -> Bool? {
  "yes" or "true" or "1" => true
  "no" or "false" or "0" => false
  else                   => none
}

fn exposure_of(row: Row, angle: geometry.Angle, given: Field) -> Exposure {
  is_rejected = yes_or_no(row.rejected.lower_ascii())
    else fail Invalid { reason: "exposure {row.id}: rejected must be yes or no" }

  var failed_detectors = List<Text>()
  for part in row.failed_detectors.split(';') {
    name = part.trim()
    if name.is_empty() { continue }
    if not given.camera.detectors.any(detector => detector.name == name) {
      fail Invalid { reason: "exposure {row.id}: there's no detector named {name}" }
    }

    failed_detectors.push(name)
  }

  pose = given.center.pose_at(sky.Position { ra: row.ra, dec: row.dec }, angle)

  // The reader trims spaces, but leaves a line break at the end of a quoted cell.
  filter = row.filter.trim()
  Exposure { pose, filter, seconds: whole(row.seconds), is_rejected, failed_detectors }
}
