import ./grid { Tile }
import ./helpers { at, block }

fn velocity(tiles: [Tile], x: F64, y: F64, gyre: Gyre = :single) -> Point {
  Current(gyre, Land.from_tiles(tiles)).velocity_at(Point { x, y })
}

test "the open sea circles clockwise" {
  expect velocity([], 12.0, 2.0).x > 2.0 and velocity([], 12.0, 14.0).x < -2.0
  expect velocity([], 21.0, 8.0).y > 1.5 and velocity([], 3.0, 8.0).y < -1.5
}

test "a twin sea circles each of its eyes" {
  expect velocity([], 9.5, 8.0, gyre: :twin).y > 0.5
  expect velocity([], 14.5, 8.0, gyre: :twin).y < -0.5
}

test "water parts in front of an island, and is still on it" {
  island = block(11, 3, 2, 2)
  expect velocity(island, 10.8, 3.1).y < -0.5 and velocity(island, 10.8, 4.9).y > 0.5
  expect velocity(island, 10.999, 3.2).x.abs() < 0.01
  expect velocity(island, 11.5, 3.5) == Point {}
}

test "a strait quickens the water" {
  strait = block(11, 2, 2, 2) + block(11, 5, 2, 2)
  expect velocity(strait, 12.0, 4.5).x > velocity([], 12.0, 4.5).x * 1.4
}

test "the heights that are proposed have settled" (tiles: List<Tile>, gyre: Gyre) {
  expect_settled(gyre, Land.from_tiles(tiles.filter(tile => not tile.is_on_rim())))
}

test "they've settled round two rocks near the rim, which is slow to happen" {
  expect_settled(:twin, Land.from_tiles([at(21, 11), at(22, 12)]))
}

fn expect_settled(gyre: Gyre, land: Land) {
  (open, bent) = (gyre.heights_around(Land()), gyre.heights_around(land))

  // Land adds no swirl of its own, so the water swirls as it did in the open sea.
  for tile in grid.all_tiles {
    if land.has(tile) { continue }
    center = mesh.locate(tile.center()).0.northwest()
    expect swirl(bent, center).is_near(swirl(open, center), 0.005)
  }
}

fn swirl(heights: [F64], at: Int) -> F64 {
  [-1, 1, -mesh.corners_across, mesh.corners_across].sum(step => heights[at + step] - heights[at])
}
