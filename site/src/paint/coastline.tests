import ../rules/helpers { at, block }

fn lengths(land: Land) -> List<Int> { coastlines(land).map(coast => Int(coast.size)) }

test "one coastline goes round tiles that meet at a corner" {
  expect lengths(Land.from_tiles([at(3, 3), at(4, 4), at(8, 8)])) == [8, 4]
}

test "a lagoon has a coastline of its own" {
  expect lengths(Land.from_tiles(block(3, 3, 3, 3)).without(at(4, 4))) == [12, 4]
}
