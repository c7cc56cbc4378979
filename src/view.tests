// What the screen shows, and that it fits.
import ./bench { after, down, escape, in_box, poses_after, shift_tab }
import ./camera
import ./field { Field }
import ./plan { Plan }
import ./samples { box_field, no_plan, pointing, pose, small_field, small_plan, southern_field }
import ./sky

// The exposure whose footprint is outlined on the map.
pub fn traced(state: App) -> camera.Exposure? { overlay_of(state).traced }

test "a screen of any size can be drawn" (columns: u8, rows: u8) {
  var bench = after(" +")
  bench.session.resize((Int(columns) / 2, Int(rows) / 4))
  bench.press("")
}

test "the sidebar counts the short cells, and reads out the cursor's cell" {
  screen = after("h").screen
  expect screen.contains("4 of 18 cells short") and screen.contains("Filter r, goal 100 s")
  expect screen.contains("Depth here 100 s") and screen.contains("0.00556 -60.00000")
  expect after("").screen.contains("Depth here 0 s") and after("h ").screen.contains("All 18 cells")
}

test "a right ascension that rounds up to 360 is read out as 0" {
  aim = geometry.Pose { center: geometry.Point { east: -1, north: 0 } }
  bench = after("\t", chosen: small_plan([pointing(aim)]))
  expect bench.screen.contains("RA, Dec 0.00000 -60.00000")
}

test "near 0 hours and the equator, the readout is the nearest position in range" (
  east: i8,
  north: i8,
) {
  aim = geometry.Pose { center: geometry.Point { east, north } }
  given = Field { ..small_field(), center: sky.Center { ra: 0.0, dec: 0.0 } }
  bench = after("\t", given, small_plan([pointing(aim)]))

  // The last place is 36 milliarcseconds, so an offset of 18 more than a multiple is a tie.
  if [Int(east), Int(north)].any(offset => offset.floor_mod(36) == 18) { return }
  ra = (Int(east) + 18).floor_div(36).floor_mod(36_000_000)
  dec = (Int(north) + 18).floor_div(36)
  expect bench.screen.contains(
    "RA, Dec {(F64(ra) / 1e5).to_fixed(5)} {(F64(dec) / 1e5).to_fixed(5)}"
  )
}

test "the legend counts the target cells in each band" {
  rows = after("h ").screen.lines().map(line => line.words().list().last_items(4).join(" "))
  expect rows.has("## 100+ s 10") and rows.has("&& 200+ s 8")
}

test "the time used is every filter's seconds and overheads, and going over the night is flagged" {
  (night, used, over) = each(
    (0, "205 s used", none),
    (206, "205 s used of 206", none),
    (205, "205 s used of 205", none),
    (204, "205 s used of 204", some("1 s over the night")),
  )
  screen = after("N{night}\ro30\r fs45\r {each("", "a")}").screen
  expect screen.lines().any(line => line.trim().ends_with(used))
  expect screen.contains("Overhead 30 s each")
  expect if over is some(text) {
    screen.contains(" {text}")
  } else {
    not screen.contains("over the")
  }
}

test "the help fits on the screen, and holds the keys until it's closed" {
  expect after("?").screen.contains("North is up") and not after("?").screen.contains("…")
  expect poses_after("? ").is_empty() and poses_after("?{escape} ").size == 1
}

// Twelve strides of 5 cells.
const sixty_east = "HHHHHHHHHHHH"

test "the readout is the position on the real sky" {
  expect after(sixty_east, southern_field(), no_plan()).screen
    .contains("RA, Dec 56.92127 -69.97604")
  expect after("{sixty_east}{"K".repeat(12)}", southern_field(), no_plan()).screen
    .contains("RA, Dec 56.78781 -68.97739")

  near_0_hours = Field { ..southern_field(), center: sky.Center { ra: 359.5, dec: -70.0 } }
  expect after(sixty_east, near_0_hours, no_plan()).screen.contains("RA, Dec 2.42127 -69.97604")
}

test "a far exposure is listed with its own angle, and adds nothing" {
  angle = each("0", "12.5")
  given = southern_field(["234,70,{angle}", "144,0,{angle}", "0,-90,{angle}"])
  var bench = after("a", given, no_plan())
  for id in ["e1", "e2", "e3"] {
    expect bench.screen.contains("{id}: 100 s at {angle}°")
    bench.press(down)
  }

  expect bench.state.mosaic().depth.totals.all(row => row.all(total => total == 0))
}

test "a footprint stays upright on the map, and is shown at the telescope's angle" {
  var bench = after("{sixty_east} ", southern_field(), no_plan())
  expect bench.screen.contains("No. 1, 100 s at 357.255°") and bench.state.aim() == pose(3600, 0)
  bench.press("l")
  expect bench.screen.contains("No. 1, 100 s at 357.3°") and bench.state.aim() == pose(3540, 0)
  bench.press("hrrr")
  expect bench.screen.contains("No. 1, 100 s at 0.255°") and bench.state.aim() == pose(3600, 0, 3)
}

test "a pattern goes along the map's axes, and is shown at the telescope's angle" {
  bench = after("{sixty_east}ppp[", southern_field(), no_plan())
  expect bench.screen.contains("in steps of 120 arcsec, at 357.255°")
  expect bench.state.plan().pointings.map(new => new.pose) == [pose(3540, -60), pose(3660, 60)]
}

test "an archived exposure leans with its north, and is listed without that lean" {
  given = southern_field(["57,-70,0"])
  expect after("{"h".repeat(32)}{"k".repeat(28)}", copy given, no_plan()).screen
    .contains("Depth here 0 s")
  expect after("{"h".repeat(31)}{"j".repeat(28)}", copy given, no_plan()).screen
    .contains("Depth here 100 s")
  expect after("a", given, no_plan()).screen.contains("e1: 100 s at 0°")
}

test "a long heading doesn't cut off the angle, or push anything off the screen" {
  long = plan.Pointing { ..pointing(pose(3600, 0)), seconds: 86_400 }
  after(shift_tab, southern_field(), small_plan(List.filled(100, long)))
    .expect_texts(["No. 100, 86400 s", "357.255°", "Depth here", "The next gets", "Esc let go"])
}

// The row that warns of a failed save takes one of the 24.
test "the fullest sidebar fits the screen" {
  long = plan.Pointing { ..pointing(pose(3600, 0)), seconds: 86_400 }
  (night, overhead) = (each(0, 86_400), each(0, 3600))
  var bench =
    after("", southern_field(), Plan { ..small_plan(List.filled(100, long)), night, overhead })
  bench.session.resize((80, each(23, 24)))
  bench.press(shift_tab)
  for text in ["Test patch", " s used", "357.255°", "100 pointings, 8,640,000 s", "The next gets"] {
    expect bench.screen.contains(text)
  }

  if night > 0 and overhead > 0 {
    expect bench.screen.contains("9,000,000 s used of 86,400")
    expect bench.screen.contains("8,913,600 s over the night")
  }
}

test "an exposure from beyond the patch's edge adds what it reaches" {
  angle = each(0, 45)
  bench = in_box("", samples.with_exposures(box_field(), ["54,-69.78333333,{angle}"]))
  var totals = List.filled(21, List.filled(21, 0))
  if angle == 45 { totals[0][10] = 100 }
  expect bench.state.mosaic().depth.totals == totals
}
