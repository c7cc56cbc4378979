// Trying another exposure time on a fill that's on offer.
import ./app { App }
import ./bench { escape, in_box }
import ./fill_offer { offered_after }
import ./plan
import ./samples { box_plan, pointing, pose }

// The first `count` of those 6, with this time.
fn proposed(count: Size, seconds: Int) -> List<plan.Pointing> {
  List.filled_by(count, i => plan.Pointing { ..pointing(pose(i / 3 * 60, 0)), seconds })
}

test "s gives an offer another time, and leaves the next stamp's" {
  var bench = offered_after()
  bench.expect_texts(["] put it back  s exposure time"])
  first = bench.screen
  bench.press("s84")
  bench.expect_texts(["for this fill (now 100 s), in seconds: 84_", "Esc back to the offer"])
  expect bench.screen.lines()[..21] == first.lines()[..21]

  bench.press("\r")
  bench.expect_texts([
    "6 pointings of 84 s add 504 s.",
    "Short cells 25 → 0, missing seconds 6,250 → 0",
    "504 s used",
    "Depth here 252 s",
  ])
  bench.press("\r")
  expect bench.state.plan() == box_plan(proposed(6, 84))
  bench.press("u")
  expect bench.state.plan() == box_plan()
  bench.press(" ")
  expect bench.state.plan() == box_plan(proposed(1, 100))
}

test "an offer only says why the search stopped while it has the time that it searched with" {
  var bench = offered_after()
  bench.press("s50\r")
  bench.expect_texts(["6 pointings of 50 s add 300 s.", "25 → 15, missing seconds 6,250 → 1,500"])
  expect not bench.screen.contains("Stopped") and not bench.screen.contains("no cell is short")
  bench.press("s100\r")
  expect bench.screen == offered_after().screen
}

test "a pointing that's put back has the new time" {
  var bench = offered_after()
  bench.press("[[[s90\r")
  bench.expect_texts([
    "3 pointings of 90 s add 270 s. You dropped 3 of the 6 found.",
    "25 → 5, missing seconds 6,250 → 1,250",
  ])
  bench.press("]")
  bench.expect_texts(["4 pointings of 90 s add 360 s.", "25 → 5, missing seconds 6,250 → 800"])
  bench.press("\r")
  expect bench.state.plan() == box_plan(proposed(4, 90))
}

test "a pointing that was in the plan keeps its own time" {
  var bench = offered_after(" ")
  bench.press("s85\r")
  bench.expect_texts(["5 pointings of 85 s add 425 s.", "missing seconds 4,250 → 0"])
  bench.press("\r")
  expect bench.state.plan() == box_plan(proposed(1, 100) + proposed(6, 85)[1..])
}

test "a longer time is counted with the overheads and the other filters" {
  var bench = offered_after("o30\rf f")
  bench.press("s110\r")
  bench.expect_texts(["6 pointings of 110 s add 840 s.", "Short cells 25 → 0", "970 s used"])
}

test "a time for an offer that's refused says why, and can be corrected or given up" {
  (typed, reason) = each(
    ("0", "from 1 to 86400"),
    ("86401", "from 1 to 86400"),
    ("1.5", "from 1 to 86400"),
    ("", "from 1 to 86400"),
    ("q[", "from 1 to 86400"),
    ("125", "Too long: pointing 3 of the 6 found would take away no missing seconds."),
    ("86400", "Too long: pointing 2 of the 6 found"),
  )
  var bench = offered_after()
  bench.press("s{typed}\r")
  expect bench.screen.contains(reason)
  expect bench.state.mode.offered_fill() == offered_after().state.mode.offered_fill()

  var corrected = copy bench
  corrected.press("{"\x7f".repeat(typed.size)}1\r")
  corrected.expect_texts(["6 pointings of 1 s add 6 s."])

  bench.press(escape)
  expect bench.screen == offered_after().screen
  bench.press(escape)
  expect bench.state.mode is :planning and bench.state.plan() == box_plan()
}

test "declining forgets the other time" {
  var bench = offered_after()
  bench.press("s84\r{escape}")
  expect bench.state.plan() == box_plan()
  bench.press("F")
  expect bench.screen == offered_after().screen
}

test "the zoom works on an offer, but its keys are typed into the question" {
  var bench = offered_after()
  first = bench.screen
  bench.press("=")
  expect bench.state.zoom == 2 and bench.screen != first
  bench.press("-")
  expect bench.screen == first
  bench.press("s+")
  expect bench.screen.contains("in seconds: +_") and bench.state.zoom == 1
  bench.press(escape)
  expect bench.screen == first
}

test "an offer that's over the night isn't accepted until it's trimmed or shortened" {
  var bench = offered_after("o10\rN660\r")
  before = copy bench.state.planner
  bench.press(each("s101\r", "[s101\r]"))
  bench.expect_texts(["6 pointings of 101 s add 666 s.", "6 s over the night"])
  bench.press("\r")
  bench.expect_texts(["PROPOSAL", "Not accepted: 6 s over the night."])
  expect bench.state.planner == before

  (typed, added) = each(("[", proposed(5, 101)), ("s100\r", proposed(6, 100)))
  bench.press("{typed}\r")
  expect bench.state.plan().pointings == added
}

test "the fullest offer fits the screen, with its warning and its question" {
  var bench = in_box("g1000000000\rN86400\ro800\rFs86400\r")
  for (typed, text) in [
    ("", "96 pointings of 86400 s add 8,371,200 s."),
    ("\r", "Not accepted: 8,284,800 s over the night. Drop some, or set a shorter time."),
    ("[", "95 pointings of 86400 s add 8,284,000 s. You dropped 1 of the 96 found."),
    ("s86400", "(now 86400 s), in seconds: 86400_"),
  ] {
    bench.press(typed)
    bench.expect_texts([text, " s over the night", "Overhead 800 s", "The next gets 100 s"])
  }

  // On a large field the gains take two rows, which leaves the sidebar one fewer.
  bench.session.resize((80, 23))
  bench.press(escape)
  bench.expect_texts(["Test patch", "8,197,600 s over the night", "The next gets 100 s"])
}

type OfferStep = drop | put_back | accept | set(samples.SceneSeconds) | give_up(u8)

test "whatever is tried on an offer, it keeps the rules" (steps: [OfferStep; 10], night: u8) {
  set_time_limit(120s)
  var bench = offered_after(" f fo10\rN{330 + 3 * Int(night)}\r")
  before = copy bench.state.planner
  poses = bench.state.shown().plan.pointings.map(new => new.pose)
  for step in steps {
    shown = copy bench.state.shown()
    bench.press(match step {
      :drop => "["
      :put_back => "]"
      :accept => "\r"
      :set(seconds) => "s{seconds}\r"
      :give_up(seconds) => "s{seconds}"
    })

    if bench.state.mode is :asking(_, _) {
      bench.press(escape)
      expect bench.state.shown() == shown
    }

    expect bench.state.seconds == 100
    used = shown.plan.pointings.sum(new => Int(new.seconds) + 10)
    if step is :accept and used <= shown.plan.night {
      expect bench.state.mosaic() == shown and bench.state.mode is :planning
      return
    }

    expect bench.state.planner == before and bench.screen.contains("PROPOSAL")
    offered = copy bench.state.shown().plan.pointings
    expect offered[..2] == before.mosaic.plan.pointings
    expect offered.map(new => new.pose) == poses[..offered.size]
    var after = copy before.mosaic
    for new in offered[2..] {
      missing = samples.missing_in(after)
      after = App.new(copy after.field.value, after.plan.with_added([new])).mosaic()
      expect samples.missing_in(after) < missing
    }

    expect bench.state.shown() == after
  }
}
