// The words in which a nudge is offered.
import ./geometry { Grid, Pose }
import ./mosaic { Mosaic }
import ./nudge { Move, Nudge }

// One part of a move, in arcseconds or degrees.
type Leg = east(Int) | west(Int) | north(Int) | south(Int) | turn(Int)

fn Leg.text(self) -> Text {
  match self {
    :east(arcseconds) => "{arcseconds}\" east"
    :west(arcseconds) => "{arcseconds}\" west"
    :north(arcseconds) => "{arcseconds}\" north"
    :south(arcseconds) => "{arcseconds}\" south"
    :turn(degrees) => "turn {degrees}°"
  }
}

// Where someone gets to who does as the legs say.
spec fn arcseconds_east(legs: [Leg]) -> Int {
  legs.sum(leg => match leg {
    :east(n) => n
    :west(n) => -n
    else => 0
  })
}

spec fn arcseconds_north(legs: [Leg]) -> Int {
  legs.sum(leg => match leg {
    :north(n) => n
    :south(n) => -n
    else => 0
  })
}

spec fn degrees_turned(legs: [Leg]) -> Int {
  legs.sum(leg => match leg {
    :turn(n) => n
    else => 0
  })
}

spec fn arrives(legs: [Leg], from: Pose, to: Pose) -> Bool {
  to.center.east == from.center.east + arcseconds_east(legs) * 1000
    and to.center.north == from.center.north + arcseconds_north(legs) * 1000
    and to.angle == (from.angle + degrees_turned(legs) * 1000).floor_mod(360_000)
}

fn legs_of(move: Move, grid: Grid) -> List<Leg> {
  claim arcseconds_east(result) == -move.columns * grid.cell_arcseconds
  claim arcseconds_north(result) == -move.rows * grid.cell_arcseconds
  claim degrees_turned(result) == move.degrees

  (west, south) = (move.columns * grid.cell_arcseconds, move.rows * grid.cell_arcseconds)
  var legs = List<Leg>()
  if west != 0 {
    legs.push(if west < 0 { :east(-west) } else { :west(west) })
  }

  if south != 0 {
    legs.push(if south < 0 { :north(-south) } else { :south(south) })
  }

  if move.degrees != 0 { legs.push(:turn(move.degrees)) }
  legs
}

// The counts come first, since a narrow screen cuts off the end.
fn sentence(short_now: Int, short_after: Int, index: Size, legs: [Leg]) -> Text {
  directions = legs.map(leg => leg.text()).join(", ")
  "Short cells {short_now} → {short_after} by nudging No. {index + 1}: {directions}"
}

pub fn describe(offered: Nudge, now: Mosaic) -> Text {
  proved require nudge.helps(offered, now)

  // The directions take the pointing that's named to the pose that it has in the offered plan.
  spec legs = legs_of(offered.move, now.field.grid)
  claim result == sentence(now.short_count, offered.after.short_count, offered.index, legs)
    and arrives(
      legs,
      now.plan.pointings[offered.index].pose,
      offered.after.plan.pointings[offered.index].pose,
    )

  sentence(
    now.short_count,
    offered.after.short_count,
    offered.index,
    legs_of(offered.move, now.field.grid),
  )
}
