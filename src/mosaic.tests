import ./samples { pointing, pose, small_field, small_plan }

fn short_after(take chosen: Plan) -> Int {
  var shown = Mosaic.new(Frozen.of(small_field()), Plan.new(small_field()))
  expect shown.short_count == 0 and shown.target_size() == 0
  shown.set_plan(chosen)
  expect shown.target_size() == 18
  shown.short_count
}

test "a cell that's exactly at the goal isn't short" {
  expect short_after(small_plan()) == 4
  expect short_after(Plan { ..small_plan(), goals: Map.of_pairs([("r", 101)]) }) == 18
}

test "a new pointing fills cells only in its own filter" {
  new = pointing(pose(10, 0))
  expect short_after(small_plan([new])) == 0
  expect short_after(small_plan([plan.Pointing { ..new, filter: "g" }])) == 4
}

test "each filter has its own exposures and its own goal" {
  expect short_after(Plan { ..small_plan(), filter: "g" }) == 18
  expect short_after(Plan { ..small_plan(), filter: "g", goals: Map.of_pairs([("g", 40)]) }) == 4
}

test "another filter's goal doesn't count" {
  expect short_after(Plan { ..small_plan(), goals: Map.of_pairs([("g", 1000)]) }) == 4
  expect short_after(Plan { ..small_plan(), filter: "g", goals: Map.of_pairs([("r", 40)]) }) == 18
}

test "her verdict overrules the archive's, either way" {
  expect short_after(Plan { ..small_plan(), verdicts: Map.of_pairs([("good", true)]) }) == 18
  expect short_after(Plan { ..small_plan(), verdicts: Map.of_pairs([("cloudy", false)]) }) == 0
}
