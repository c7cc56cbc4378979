// A nudge on the screen: what its offer says and shows, and what accepting it does.
import ./bench { Bench, after, escape, poses_after }
import ./plan { Plan }
import ./samples { NearPose, point, pointing, pose, small_plan }
import ./view

test "a nudge changes nothing until it's accepted, and can be undone" {
  expect after(" n").screen.contains(`Short cells 4 → 0 by nudging No. 1: 10" east`)
  expect poses_after(each(" n", " n{escape}\r", " nhx", " n\ru")) == [pose(0, 0)]
  expect poses_after(" n\r") == [pose(10, 0)] and after(" n\r").screen.contains("from 4 to 0")
}

// Reads the offer off the screen, and returns the plan that its words lead to.
fn plan_as_told(bench: Bench) -> Plan? {
  told = try bench.screen.cut_text("by nudging No. ").1
  (number, some(directions)) = told.lines()[0].trim().cut_text(": ") else panic("no directions")
  var chosen = copy bench.state.plan()
  edit aim = chosen.pointings[(number.to_int() else panic("no number")) - 1].pose
  for leg in directions.split_text(", ") {
    amount =
      1000 * (leg.trim_prefix("turn ").trim_suffix("°").cut('"').0.to_int() else panic("no amount"))
    match leg.words().list() {
      [_, "east"] => aim.center.east += amount
      [_, "west"] => aim.center.east -= amount
      [_, "north"] => aim.center.north += amount
      [_, "south"] => aim.center.north -= amount
      ["turn", _] => aim.angle = (aim.angle + 360_000 + amount) % 360_000
      else => panic("unknown direction")
    }
  }

  chosen
}

test "a pointing that's beside the gaps is told which way to go, and goes there" {
  (start, told, end) = each(
    (pose(-20, 0), `30" east`, pose(10, 0)),
    (pose(50, 0), `30" west`, pose(20, 0)),
    (pose(10, -30), `30" north`, pose(10, 0)),
    (pose(10, 30), `30" south`, pose(10, 0)),
  )
  var bench = after("n", chosen: small_plan([pointing(start)]))
  expect bench.screen.lines().any(line => line.trim().ends_with("No. 1: {told}"))
  bench.press("\r")
  expect bench.state.plan() == small_plan([pointing(end)])
}

test "accepting a nudge does what the screen said and traced" (first: NearPose, second: NearPose) {
  var bench = after("n", chosen: Plan {
    ..small_plan([pointing(first.pose()), pointing(second.pose())]),
    outline: [point(50, 30), point(-50, 30), point(-50, -30), point(50, -30)],
  })

  told = plan_as_told(bench) else return
  (offered, traced) = (bench.screen, view.traced(bench.state))
  before = copy bench.state.mosaic()

  bench.press("\r")
  expect bench.state.plan() == told
  expect offered.contains(
    "Short cells {before.short_count} → {bench.state.mosaic().short_count} by"
  )
  moved = if told.pointings[0] != before.plan.pointings[0] { 0 } else { 1 }
  expect traced == some(told.pointings[moved].exposure())
}

test "with nothing selected, every pointing is tried" {
  var bench = after("\tn", chosen: small_plan([pointing(pose(900, 0)), pointing(pose(0, 0))]))
  expect bench.screen.contains("No small move of this pointing")
  bench.press("{escape}n")
  expect bench.screen.contains("nudging No. 2")
}

test "it says why there's no nudge" {
  expect after("n").screen.contains("nothing to nudge")
  expect after("h n").screen.contains("No target cell is short")
  expect after("s1\r {escape}n").screen.contains("No small move of one pointing")
}
