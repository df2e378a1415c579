import ./helpers { at }

test "tiles that meet at a corner are one island, and a gap makes two" {
  land = Land.from_tiles([at(3, 3), at(4, 4), at(6, 4)])
  expect land.tiles_joined_to(at(3, 3)) == [at(3, 3), at(4, 4)]
  expect land.tiles_joined_to(at(6, 4)) == [at(6, 4)]
  expect land.tiles_joined_to(at(5, 4)).is_empty()
}

test "digging out a neck cuts an island in two" {
  land = Land.from_tiles([at(3, 3), at(5, 3), at(4, 3)])
  expect land.joins(at(3, 3), at(5, 3))
  expect land.without(at(4, 3)).tiles() == [at(3, 3), at(5, 3)]
  expect not land.without(at(4, 3)).joins(at(3, 3), at(5, 3))
}

// The tiles are crowded into a corner, so that many of them touch.
type Near = Int where 0 <= it < 7

test "an island is all the land that can be walked to" (places: List<(Near, Near)>) {
  tiles = places.map(((x, y)) => at(x, y))
  start = tiles.first() else return
  var reached: List<Tile> = [start]
  for _ in tiles {
    reached = tiles.filter(tile => reached.any(other => other.touches(tile)))
  }

  land = Land.from_tiles(tiles)
  expect land.tiles_joined_to(start) == all_tiles.filter(tile => reached.has(tile))
  expect land == Land.from_tiles(tiles.reversed())
}
