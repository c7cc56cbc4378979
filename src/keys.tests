// What the keys do to the plan. Nudges and fills have files of their own.
import ./bench {
  after, delete, down, escape, in_box, left, poses_after, shift_right, shift_tab, up,
}
import ./field { Field }
import ./plan { Plan }
import ./samples { box_field, point, pointing, pose, small_field, small_plan }

test "the cursor moves by cells or strides, and stops at the edge" {
  expect after("{up}{left}").state.cursor_point() == point(10, 10)
  expect after("h{shift_right}").state.cursor_point() == point(-40, 0)
  expect after("JJLL").state.cursor_point() == point(-50, -30)
}

test "a footprint is stamped at the cursor, and then moved and turned" {
  expect after("h ").state.plan().pointings == [pointing(pose(10, 0))]
  expect poses_after(" kklrr<") == [pose(-10, 20, 17)]
  expect poses_after(" R>") == [pose(0, 0, 344)]
  expect after(" h").state.mosaic().short_count == 0 and after(" ").screen.contains("@")
}

test "stamping over a selected pointing copies it, and Esc lets go" {
  expect poses_after(" < h") == [pose(0, 0, 15), pose(10, 0, 15)]
  expect poses_after(" {escape}h") == [pose(0, 0)]
}

test "Tab goes round the pointings, and x deletes one" {
  expect poses_after("  h h\tx") == [pose(10, 0), pose(20, 0)]
  expect poses_after("  h h{shift_tab}x") == [pose(0, 0), pose(20, 0)]
  expect after("x").screen.contains("No pointing is selected")
  expect not after("xh").screen.contains("No pointing is selected")
}

test "X deletes this filter's pointings as one change, and says how many" {
  typed = " fh f h h"
  before = after(typed).state.plan()
  var bench = after("{typed}X")
  expect bench.screen.contains("Deleted 3 pointings") and bench.state.selected is none
  expect bench.state.plan() == Plan { ..before, pointings: [before.pointings[1]] }

  planner = copy bench.state.planner
  bench.press("X")
  expect bench.screen.contains("no pointings in this filter") and bench.state.planner == planner
  bench.press("u")
  expect bench.state.plan() == before
}

test "a pointing can leave the patch, but not go over 10° from its center" {
  bench = after("\thh", chosen: small_plan([pointing(pose(35_990, 0))]))
  expect bench.state.aim() == pose(36_000, 0) and bench.screen.contains("within 10°")
}

test "each filter has its own depth, goal and pointings" {
  expect after("hf").screen.contains("Depth here 40 s")
  expect after("fg40\r").screen.contains("4 of 18")
    and after("fg40\rf").screen.contains("goal 100 s")
  expect after(" f\t").screen.contains("no new pointings in this filter")
  expect after(" f ").state.plan().pointings.map(new => new.filter) == ["r", "g"]
}

test "f goes round every filter in order" {
  var bench = after("", Field { ..small_field(), filters: ["r", "g", "i", "z"] })
  for filter in ["g", "i", "z", "r"] {
    bench.press("f")
    expect bench.screen.contains("Filter {filter},")
  }
}

test "an exposure time applies to the selected pointing and the next" {
  expect after(" {escape} s455\x7f\r{escape} ").state.plan().pointings.map(new => Int(new.seconds))
    == [100, 45, 45]
}

test "a time that isn't whole seconds in range is refused" {
  bench = after(" s{each("", "0", "1.5", "-3", "86401", "99999999999999999999", "q")}\r")
  expect bench.screen.contains("from 1 to 86400") and bench.state.plan().pointings[0].seconds == 100
  expect after("g7{escape}").state.mosaic().goal() == 100
}

test "the night and the overhead are set in the plan, and can be undone" {
  expect after("N86400\ro3600\r").state.plan()
    == Plan { ..small_plan(), night: 86_400, overhead: 3600 }
  expect after("N390\ro30\ru").state.plan() == Plan { ..small_plan(), night: 390 }
  expect after(each("N390\ro30\ruu", "N390\ro30\rN0\ro0\r", "N390{escape}")).state.plan()
    == small_plan()
  expect after("N0\ro0\r").state.planner.past.is_empty()
}

test "a night or an overhead that isn't whole seconds in range is refused" {
  (typed, most) = each(
    ("N86401", 86_400),
    ("N1.5", 86_400),
    ("N-1", 86_400),
    ("N", 86_400),
    ("o3601", 3600),
    ("o-1", 3600),
    ("o1.5", 3600),
    ("o", 3600),
  )
  bench = after("N390\ro30\r{typed}\r")
  expect bench.screen.contains("from 0 to {most}.") and bench.state.mode is :asking(_, _)
  expect bench.state.planner == after("N390\ro30\r").state.planner
}

test "an answer that was refused can be corrected" {
  var bench = in_box("N86401\r")
  bench.expect_texts(["Type whole seconds, from 0 to 86400."])
  bench.press("\x7f")
  bench.expect_texts(["Length of the night (0 for no limit), in seconds: 8640_"])
  bench.press("\r")
  bench.expect_texts(["0 s used of 8,640"])
}

test "overhead adds no depth" {
  expect after("o30\r ").state.mosaic().depth == after(" ").state.mosaic().depth
}

test "two corners make a box, and more a polygon" {
  expect after("t llj\r").state.mosaic().target_size() == 6
  expect after("t ll  jj\r").state.plan().outline == [point(0, 0), point(-20, 0), point(-20, -20)]
  expect after("t ll jj \r").screen.contains("2 of 6 cells short")
}

test "a corner can be taken back, and one isn't enough" {
  expect after("t kk \x7fjjllj\r").state.mosaic().target_size() == 6
  expect after("t \r").screen.contains("Space puts a corner")
}

test "the old target stays until the new one is closed, and comes back at undo" {
  expect after(each("t ll jj ", "t ll jj{escape}", "t ll jj\ru")).state.plan() == small_plan()
}

test "a pattern is stamped at once, and moves, turns and spreads as one" {
  expect after("p").screen.contains("5-point star, in steps of 30 arcsec")
    and poses_after("p").size == 5
  expect poses_after("ppp[") == [pose(-10, -10), pose(10, 10)]
  expect poses_after(" ppp[k<<<<<<\r") == [pose(0, 0), pose(-10, 20, 90), pose(10, 0, 90)]
  expect poses_after("ppp[[[[") == [pose(-5, -5), pose(5, 5)]
}

test "a pattern is canceled or undone whole, and leaves earlier pointings" {
  expect poses_after(each(" hpp]l{escape}", " hpp]l\ru")) == [pose(10, 0)]
}

test "whatever is done to a pattern, canceling it brings back the plan and its history" (
  choices: [u8; 8],
) {
  keys = ["h", "J", "r", ">", "p", "[", "]", "u", "U", "x", "f", "n", "\t"]
  var bench = after(" hg70\rax{escape}\tk")
  before = copy bench.state.planner
  bench.press("p")
  for choice in choices { bench.press(keys[choice % keys.size]) }
  bench.press(escape)
  expect bench.state.mosaic() == before.mosaic and bench.state.planner.past == before.past
}

test "redo brings back a canceled pattern, as it last was" {
  expect poses_after("ppp[h{escape}U") == [pose(0, -10), pose(20, 10)]
}

test "a pattern that would go over 10° from the center isn't stamped" {
  bench = after("\tp", chosen: small_plan([pointing(pose(35_990, 0))]))
  expect bench.state.plan().pointings.size == 1 and bench.state.mode is :planning
}

test "the archive's exposures in this filter can be rejected and restored" {
  expect after("a").screen.contains("cloudy") and not after("a").screen.contains("green")
  expect after("ax").screen.contains("good: 100 s at 0°, rejected by you")
  expect after("ax").screen.contains("18 of 18 cells short")
  expect after("a{down}").screen.contains("rejected by the archive")
  expect after("a{down}x").screen.contains("All 18 cells")
  expect after(each("axx", "ax{escape}u")).state.plan() == small_plan()
}

test "a verdict falls on the highlighted exposure alone" {
  (typed, id, is_rejected) = each(
    ("ax", "good", true),
    ("a{down}x", "cloudy", false),
    ("ax{down}x{up}x", "cloudy", false),
    ("fax{escape}f", "green", true),
  )
  start = small_plan([pointing(pose(0, 0))])
  bench = after(typed, chosen: start)
  expect bench.state.plan() == Plan { ..start, verdicts: Map.of_pairs([(Text(id), is_rejected)]) }
}

test "the keys that the hints leave out work too" {
  var bench = in_box("a a", samples.with_exposures(box_field(), ["54,-70,0"]))
  bench.expect_texts(["25 of 25 cells short", "F fill"])
  bench.press("p \t{delete}")
  expect bench.state.plan().pointings.size == 4
  bench.press("?")
  bench.expect_texts(["North is up"])
  bench.press("q")
  expect not bench.screen.contains("North is up") and not bench.session.has_quit()
}

test "a run of moves is undone as one change, and can be redone" {
  expect poses_after(" hhru") == [pose(0, 0)]
  expect poses_after(" hhruu").is_empty()
  expect poses_after(" hhruuUU") == [pose(20, 0, 1)]
  expect after(" hu U").screen.contains("nothing to redo")
}

// The history here is a plain list of every plan that was on the screen between changes.
test "undo and redo walk through exactly the plans that there were" (choices: [u8; 25]) {
  set_time_limit(120s)
  changes = [
    " {escape}",
    "\thhr{escape}",
    "\tx",
    "f",
    "g40\r",
    "g250\r",
    "\ts30\r{escape}",
    // In the patch's south-east corner the cursor can't move, so the outline is refused.
    "t hhj\r{escape}",
    "ax{escape}",
    "pp]lr\r",
    "n\r",
    "X",
    "F[\r",
    "N390\r",
    "o30\r",
  ]

  var bench = after(""), plans: List<Plan> = [small_plan()], at = 0
  for choice in choices {
    match choice % 4 {
      0 => {
        bench.press("u")
        at = max(at - 1, 0)
      }
      1 => {
        bench.press("U")
        at = min(at + 1, plans.size - 1)
      }
      else => {
        bench.press(changes[choice / 4 % changes.size])
        if bench.state.planner.past.size > at {
          at += 1
          plans = plans[..at] + [copy bench.state.plan()]
        }
      }
    }

    expect bench.state.plan() == plans[at] and bench.state.mode is :planning
  }

  for earlier in reverse plans[..at] {
    bench.press("u")
    expect bench.state.mosaic() == App.new(small_field(), copy earlier).mosaic()
  }

  bench.press("u")
  expect bench.screen.contains("nothing to undo") and bench.state.plan() == small_plan()
}

test "a key that has nothing to act on says so, and changes nothing" {
  (typed, notice) = each(
    ("u", "nothing to undo"),
    ("U", "nothing to redo"),
    ("f", "only one filter"),
    ("a", "nothing in this filter"),
  )
  var bench = after("", Field { ..small_field(), filters: ["r"], archive: [] })
  before = copy bench.state.planner
  bench.press(typed)
  expect bench.screen.contains(notice) and bench.state.planner == before
  expect bench.state.mode is :planning
}

test "whatever is pressed, the map matches a fresh start and any offer helps" (choices: [u8; 40]) {
  set_time_limit(120s)
  var bench = after(" ")
  for choice in choices {
    events = bench.session.active_events().filter(event => event is not :key(:char('q'), _))
    bench.session.send_event(events[choice % events.size])
    bench.press("")

    shown = bench.state.mosaic()
    fresh = App.new(small_field(), shown.plan)
    expect shown == fresh.mosaic()
    if bench.state.selected is some(index) { expect shown.plan.in_filter().has(index) }
    if bench.state.mode is :offering_nudge(offered) {
      expect App.new(small_field(), offered.after.plan).mosaic().short_count < shown.short_count
    }
  }
}
