import math { pi }
import ../rules/chart { Chart }
import ../rules/grid { Point, Tile }
import ../rules/helpers { Nudge, at, coralie, track_in_lagoon }
import ../rules/land { Land }
import ../rules/track { Track }
import ../rules/waters { Waters }

// How far a bottle turns in its first second, at sixty frames a second, counting both ways.
fn turns(way: Track) -> F64 {
  floating = Bottle { track: way, set_off_at: 0.0 }
  angles = List.filled_by(61, frame => heading(floating, F64(frame) / 60.0))
  List.filled_by(60, i => ((angles[i + 1] - angles[i] + pi).floor_mod(tau) - pi).abs()).sum() / tau
}

test "a bottle turns with its track, and lies still in the eye of an eddy" {
  // A lap of the open sea takes 17.6 seconds, and this is its flattest part.
  lap = Waters(:single, Chart(Land())).track(coralie, Point { x: 12.0, y: 3.0 })
  expect 0.03 < turns(lap) < 1.0 / 17.6
  expect turns(track_in_lagoon(at(5, 5), 0, 0)) < 0.01
}

test "no bottle spins, wherever it is in however small a lagoon" (pool: Tile, x: Nudge, y: Nudge) {
  expect turns(track_in_lagoon(pool, x, y)) < 1.5
}
