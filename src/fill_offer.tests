// A fill on the screen: its search, and its offer.
import ./bench { Bench, after, escape, in_box }
import ./field { Field }
import ./plan
import ./samples { box_field, box_plan, no_plan, point, pointing, pose }

test "F offers a fill, Enter accepts it, and one undo takes it back" {
  var bench = in_box("F")
  bench.expect_texts([
    "2 pointings of 100 s add 200 s. Stopped: no cell is short.",
    "Short cells 25 → 0, missing seconds 2,500 → 0",
  ])
  expect bench.state.plan() == box_plan()

  bench.press("\r")
  expect bench.state.plan() == box_plan([pointing(pose(0, 0)), pointing(pose(60, 0))])
  expect not bench.screen.contains("PROPOSAL") and not bench.screen.contains("*")
  bench.press("u")
  expect bench.state.plan() == box_plan() and bench.screen.contains("25 of 25 cells short")
}

test "the last pointings of a fill can be dropped, down to one, and put back" {
  var bench = in_box("g250\rF")
  bench.expect_texts(["6 pointings of 100 s add 600 s", "missing seconds 6,250 → 0"])
  bench.press("[[[")
  bench.expect_texts([
    "3 pointings of 100 s add 300 s. You dropped 3 of the 6 found.",
    "Short cells 25 → 5, missing seconds 6,250 → 1,250",
  ])
  bench.press("]")
  bench.expect_texts(["4 pointings of 100 s add 400 s", "25 → 5, missing seconds 6,250 → 750"])
  bench.press("\r")
  expect bench.state.plan().pointings.map(new => new.pose)
    == List.filled(3, pose(0, 0)) + [pose(60, 0)]

  expect in_box("g250\rF[[[[[[[").screen.contains("1 pointing of 100 s adds 100 s")
  expect in_box("g250\rF[]]]").screen == in_box("g250\rF").screen
}

test "the map and the sidebar show a proposal as it will be once it's accepted" {
  var offered = in_box("g250\rN900\ro30\rllF{each("", "[", "[[[[]")}")
  expect offered.screen.starts_with(" PROPOSAL") and offered.screen.count("*") > 1

  // The offer takes two more rows.
  var accepted = copy offered
  accepted.session.resize((80, 22))
  accepted.press("\r")
  expect offered.screen.replace("*", "+").lines()[1..21] == accepted.screen.lines()[..20]
}

test "a fill stops for the night, which counts the overheads and the other filters" {
  start = "g250\ro30\rf f"
  in_box("{start}N390\rF").expect_texts([
    "2 pointings of 100 s add 260 s. Stopped: another wouldn't fit in the night.",
    "Short cells 25 → 25, missing seconds 6,250 → 2,250",
    "390 s used of 390",
  ])
  in_box("{start}N389\rF").expect_texts(["1 pointing of 100 s adds 130 s", "6,250 → 4,250"])
}

test "a fill counts the archive, unless that's rejected" {
  var bench = in_box("F", samples.with_exposures(box_field(), ["54,-70,0"]))
  expect bench.state.shown().plan.pointings == [pointing(pose(60, 0))]
  bench.expect_texts(["1 pointing of 100 s adds", "Short cells 5 → 0"])
  bench.press("{escape}ax{escape}F")
  expect bench.state.shown().plan.pointings == in_box("F\r").state.plan().pointings
}

test "a fill lets go of the selection, and uses the filter and the next stamp's time" {
  bench = in_box("f <{escape}s40\r\tF\r")
  [first, second, ..] = bench.state.plan().pointings else panic("nothing was added")
  expect first == plan.Pointing { pose: pose(0, 0, 15), filter: "g", seconds: 100 }
  expect second.pose.angle == 0 and second.filter == "g" and second.seconds == 40
  expect bench.state.selected is none
}

test "a fill that finds nothing says why, and changes nothing" {
  (start, reason) = each(
    (after(" u", box_field(), no_plan()), "no target"),
    (in_box("F\r u"), "no cell is short"),
    (in_box("o30\rf fN259\r u"), "none fits in the night"),
    (in_box(" u", samples.far_sighted_field()), "no position helps"),
  )
  var bench = start
  before = copy bench.state.planner
  bench.press("F")
  expect bench.screen.contains(reason) and bench.state.mode is :planning
  expect bench.state.planner == before
}

test "of the usual keys, an offer leaves the cursor and the zoom, and declining leaves undo and redo" {
  var bench = in_box(" hu")
  before = copy bench.state.planner
  bench.press("F")
  offer = bench.screen
  for key in " \txXuUfgNotpFnae?rR<>".chars {
    bench.press("{key}")
    expect bench.screen == offer
  }

  bench.press("k+")
  expect bench.state.cursor_point() == point(60, 60) and bench.state.zoom == 2
  bench.press(escape)
  expect bench.state.planner == before and bench.state.mode is :planning
}

test "the longest offer and the hints fit the screen" {
  in_box("g1000000\rF").expect_texts([
    "100 pointings of 100 s add 10,000 s. Stopped: 100 is the most at a time.",
    "missing seconds 25,000,000 → 24,800,000",
  ])
  in_box("g1000000000\rN86400\ro800\rF").expect_texts([
    "96 pointings of 100 s add 86,400 s. Stopped: another wouldn't fit in the night.",
    "missing seconds 25,000,000,000 → 24,999,808,000",
    "86,400 s used of 86,400",
    "The next gets",
  ])
  in_box("g1000000\rN86400\rs8640\rF").expect_texts([
    "10 pointings of 8640 s add 86,400 s. Stopped: another wouldn't fit in the night.",
  ])
  in_box("g1000000000\ro3600\rs86400\rF")
    .expect_texts(["100 pointings of 86400 s add 9,000,000 s. Stopped: 100 is the most at a time."])
  in_box("").expect_texts(["F fill", "q quit"])
}

// Starts a fill of 6 pointings, which is searched for in many small slices.
fn searching() -> Bench {
  in_box("F", Field { ..box_field(), goal: 250 }, slice: 10_000)
}

fn Bench.wait_for(edit self, text: Str) {
  for _ in 0..1000 {
    if @screen.contains(text) { return }
    @session.advance(1ms)
    @press("")
  }

  @expect_texts([text])
}

test "a search shows how many it has found, and ends in the same offer however it's sliced" {
  var bench = searching()
  for count in 0..6 { bench.wait_for("Searching: {count} pointing") }
  bench.wait_for("PROPOSAL")
  expect bench.state.shown().plan.pointings == in_box("g250\rF").state.shown().plan.pointings
}

test "Esc stops a search, and offers those found so far" {
  var bench = searching()
  bench.wait_for("2 pointings found")
  bench.press(escape)
  bench.session.advance(1s)
  bench.press("]")
  bench.expect_texts(["2 pointings of 100 s add 200 s. Stopped: you pressed Esc.", "6,250 → 2,250"])
  expect bench.state.plan() == box_plan()
  bench.press("\r")
  expect bench.state.plan() == box_plan(List.filled(2, pointing(pose(0, 0))))
}

test "a search that's stopped before it finds any says so" {
  var bench = searching()
  bench.press(escape)
  expect bench.screen.contains("stopped before it found any") and bench.state.mode is :planning
  expect bench.state.plan() == box_plan() and bench.state.planner.past.is_empty()
}

test "a search ignores the keys that would change the plan, but q quits" {
  var bench = searching()
  bench.wait_for("1 pointing found")
  before = copy bench.state.planner
  bench.press(" \r\txXufgstpFna[]r")
  expect bench.state.planner == before and bench.screen.contains("1 pointing found")
  bench.press("q")
  expect bench.session.has_quit()
}

test "s does nothing during a search, even once it ends" {
  var bench = searching()
  bench.press("s84\r")
  bench.wait_for("PROPOSAL")
  expect bench.screen == offered_after().screen
}

// The offer is 6 pointings of 100 s, once these keys have led up to it.
pub fn offered_after(typed: Str = "") -> Bench {
  in_box("{typed}F", Field { ..box_field(), goal: 250 })
}
