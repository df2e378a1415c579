import math { pi }
import ../rules/chart { Chart }
import ../rules/grid { Point, Tile }
import ../rules/helpers { at, block, coralie }
import ../rules/land { Land }
import ../rules/waters { Waters }

// How far a bottle turns in its first second, at sixty frames a second, counting both ways.
fn turns(rocks: [Tile], start: Point) -> F64 {
  way = Waters(:single, Chart(Land.from_tiles(rocks))).track(coralie, start)
  floating = Bottle { track: way, set_off_at: 0.0 }
  angles = List.filled_by(61, frame => heading(floating, F64(frame) / 60.0))
  List.filled_by(60, i => ((angles[i + 1] - angles[i] + pi).floor_mod(tau) - pi).abs()).sum() / tau
}

test "a bottle turns with its track, and lies still in the eye of an eddy" {
  // A lap of the open sea takes 17.6 seconds, and this is its flattest part.
  expect 0.03 < turns([], Point { x: 12.0, y: 3.0 }) < 1.0 / 17.6
  lagoon = block(4, 4, 3, 3).filter(tile => tile != at(5, 5))
  expect turns(lagoon, at(5, 5).center()) < 0.01
}

// In fiftieths of a tile.
type Nudge = Int where -20 <= it <= 20

test "no bottle spins, wherever it is in however small a lagoon" (pool: Tile, x: Nudge, y: Nudge) {
  rocks = block(pool.x - 1, pool.y - 1, 3, 3).filter(tile => tile != pool and not tile.is_on_rim())
  expect turns(rocks, pool.center() + Point { x: F64(x), y: F64(y) } / 50.0) < 1.5
}
