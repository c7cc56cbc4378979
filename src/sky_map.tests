import ./plan { Plan }
import ./samples { pointing, pose, small_field, small_plan }

fn painted(
  take chosen: Plan,
  size: (Int, Int),
  take overlay: Overlay,
  rendering: Rendering,
) -> Frame {
  var frame = Frame.new(size)
  paint(edit frame, Mosaic.new(Frozen.of(small_field()), chosen), overlay, rendering)
  frame
}

const plain = Overlay { focus: Cell { column: 0, row: 0 } }

test "without colors, glyphs give the depth" {
  overlay = Overlay { ..plain, marks: [Mark { cell: Cell { column: 5, row: 3 }, glyph: "X" }] }
  frame = painted(small_plan([pointing(pose(0, 10))]), (22, 7), overlay, :glyphs)
  expect frame.text().trim_end() == """
    ......................
    ......####..####......
    ....##&&&&..&&&&......
    ....&&&&&&X.&&&&......
    ....######..####......
    ......................
    ......................
    """
}

test "colors give the depth, and are dimmed outside the target" {
  // This row of characters shows the cells of rows 2 and 3.
  runs = painted(small_plan(), (11, 4), plain, :colors).runs()[1]
  outside = Band.empty.rgb.mixed(night, 62).color()
  (gap, enough) = (Band.empty.rgb.color(), Band.enough.rgb.color())
  expect runs.map(run => (run.text.char_count(), run.style.color, run.style.background)) == [
    (2, outside, outside),
    (1, gap, enough),
    (2, enough, enough),
    (1, gap, gap),
    (2, enough, enough),
    (3, outside, outside),
  ]
}

test "deep neighbors don't hide a short cell in the same pixel" {
  deep = small_plan(List.filled(9, pointing(pose(0, 0))))
  expect painted(deep, (1, 1), plain, :glyphs).text().trim() == "="
}

test "a traced footprint shows the edges of its working detectors" {
  overlay = Overlay { ..plain, traced: pointing(pose(0, 0)).exposure() }
  frame = painted(small_plan(), (22, 7), overlay, :glyphs)
  lit = frame.runs().map(
    row => row
      .map(run => (if run.style.reverse { "o" } else { " " }).repeat(run.text.size))
      .join("")
  )
  expect lit[1..5].map(row => Text(row.trim_end()))
    == ["", "      oooo  oooo", "    oo   o  o  o", "    oooooo  oooo"]
}
