import ./field { Field }
import ./samples { Scene, box_field, box_plan, pointing, pose }

fn filled(take given: Field, take chosen: Plan, seconds: Int = 100) -> Fill {
  var fill = Fill.new(Mosaic.new(Frozen.of(given), chosen), seconds)
  while fill.stop is none { fill.advance(10_000) }
  fill
}

fn with_goal(goal: Int) -> Field { Field { ..box_field(), goal } }

test "a second pointing goes one cell east, to cover the gap" {
  fill = filled(box_field(), box_plan())
  expect fill.found == [pointing(pose(0, 0)), pointing(pose(60, 0))]
  expect fill.missing == [2500, 500, 0] and fill.stop == :nothing_short
}

test "a pointing only gains what's missing, and the last ones can be dropped and put back" {
  var fill = filled(with_goal(250), box_plan())
  expect fill.found == List.filled(3, pointing(pose(0, 0))) + List.filled(3, pointing(pose(60, 0)))
  expect fill.missing == [6250, 4250, 2250, 1250, 750, 250, 0]
  for count in [3, 4, 1, 6] {
    fill.offer_first(count)
    expect fill.after == Mosaic.new(Frozen.of(with_goal(250)), box_plan(copy fill.found[..count]))
  }
}

test "the night counts the overheads, and every filter's pointings" {
  (night, missing) = each((390, 2250), (389, 4250), (260, 4250), (259, 6250), (1, 6250))
  in_green = Pointing { ..pointing(pose(0, 0)), filter: "g" }
  fill = filled(with_goal(250), Plan { ..box_plan([in_green]), night, overhead: 30 })
  expect fill.missing.last() == missing and fill.stop == :night_full
}

test "it proposes 100 at most" {
  fill = filled(with_goal(1_000_000), box_plan())
  expect fill.found == List.filled(100, pointing(pose(0, 0))) and fill.stop == :at_most
  expect fill.missing[0] == 25_000_000 and fill.missing[100] == 24_800_000
}

test "of several reasons to stop, the first is given" {
  expect filled(box_field(), Plan { ..box_plan(), night: 200 }).stop == :nothing_short
  expect filled(with_goal(5000), box_plan()).found.size == 100
  expect filled(with_goal(5000), box_plan()).stop == :nothing_short
  expect filled(with_goal(1_000_000), Plan { ..box_plan(), night: 10_000 }).stop == :night_full
  expect filled(samples.far_sighted_field(), Plan { ..box_plan(), night: 99 }).stop == :night_full
  expect filled(samples.far_sighted_field(), box_plan()).stop == :nothing_helps
}

test "an interrupted fill has the first pointings of the whole one" {
  whole = filled(with_goal(250), box_plan())
  var fill = Fill.new(Mosaic.new(Frozen.of(with_goal(250)), box_plan()), 100)
  count = each(0..6)
  while fill.count < count { fill.advance(1) }
  fill.interrupt()
  fill.advance(1_000_000)
  expect fill.found == whole.found[..count] and fill.stop == :interrupted
}

// The slow way to make a fill: by its rules alone, and by stamping on every cell.
fn plain_fill(take now: Mosaic, seconds: Int) -> (Mosaic, Stop) {
  var count = 0
  loop {
    used =
      now.plan.pointings.sum(new => Int(new.seconds)) + now.plan.pointings.size * now.plan.overhead
    if samples.missing_in(now) == 0 { return (now, :nothing_short) }
    if now.plan.night != 0 and now.plan.night - used < seconds + now.plan.overhead {
      return (now, :night_full)
    }

    if count == 100 { return (now, :at_most) }
    (center, gain) = samples.best_by_stamping(now, seconds)
    if gain == 0 { return (now, :nothing_helps) }
    new = Pointing { pose: Pose { center }, filter: now.plan.filter, seconds }
    now.set_plan(Plan { ..now.plan, pointings: now.plan.pointings + [new] })
    count += 1
  }
}

test "a fill is the one that stamping on every cell gives" (scene: Scene, night: u8, overhead: u8) {
  set_time_limit(120s)
  var now = scene.mosaic()
  now.set_plan(Plan { ..now.plan, night: Int(night) * 10, overhead })
  fill = filled(copy now.field.value, copy now.plan, scene.seconds)
  (after, stop) = plain_fill(now, scene.seconds)
  expect fill.after == after and fill.stop == stop
  expect fill.missing[fill.count] == samples.missing_in(after)
}

test "another time goes to the dropped pointings too, and the first time brings back the fill" {
  now = Mosaic.new(Frozen.of(with_goal(250)), box_plan())
  var fill = filled(with_goal(250), box_plan())
  fill.offer_first(3)
  first = copy fill
  fill.set_seconds(now, 90)
  expect fill.found == first.found.map(new => Pointing { ..new, seconds: 90 }) and fill.count == 3
  expect fill.missing == [6250, 4450, 2650, 1250, 800, 350, 0]
  expect fill.after == Mosaic.new(now.field, box_plan(copy fill.found[..3]))

  fill.set_seconds(now, 100)
  expect fill == first
}

test "a time that would make a pointing needless is refused, even if that one is dropped" {
  now = Mosaic.new(Frozen.of(with_goal(250)), box_plan())
  var fill = filled(with_goal(250), box_plan())
  fill.offer_first(each(1, 6))
  fill.set_seconds(now, 124)
  before = copy fill
  expect fill.set_seconds(now, 125) fails Needless { place: 2 }
  expect fill.set_seconds(now, each(250, 86_400)) fails Needless { place: 1 }
  expect fill == before
}

test "another time gives what stamping those pointings afresh gives" (
  scene: Scene,
  seconds: samples.SceneSeconds,
  dropped: u8,
) {
  set_time_limit(120s)
  now = scene.mosaic()
  var fill = filled(copy now.field.value, copy now.plan, scene.seconds)
  if fill.found.is_empty() { return }
  count = fill.found.size - Int(dropped) % fill.found.size
  fill.offer_first(count)
  before = copy fill

  var stamped: List<Mosaic> = [copy now], chosen = copy now.plan
  for new in before.found {
    chosen.pointings.push(Pointing { pose: new.pose, filter: chosen.filter, seconds })
    stamped.push(Mosaic.new(now.field, copy chosen))
  }

  missing = stamped.map(each => samples.missing_in(each))
  for place in 0..before.found.size {
    if missing[place + 1] == missing[place] {
      expect seconds > scene.seconds
      expect fill.set_seconds(now, seconds) fails Needless { place: first } and first == place
      expect fill == before
      return
    }
  }

  fill.set_seconds(now, seconds)
  expect fill.after == stamped[count] and fill.missing == missing and fill.count == count
}
