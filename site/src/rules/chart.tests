import random
import ./helpers { at, block, coralie, extras, iris, limone, open_sea_with }

fn settled(tiles: [Tile]) -> Chart {
  var chart = Chart(Land.from_tiles(tiles)), next_number = 0
  chart.settle(edit next_number)
  chart
}

test "four tiles draw settlers, and three don't" {
  expect settled(block(3, 3, 3, 1)).villages.is_empty()
  expect settled(block(3, 3, 2, 2)).villages.size == 1
  expect settled(block(3, 7, 3, 3)).villages
    == [Village { people: coralie, home: at(4, 8), facing: :east }]
}

test "there's one village at most for each culture" {
  var chart = settled([1, 4, 7, 10, 13].flat_map(x => block(x, 1, 2, 2) + block(x, 5, 2, 2)))
  expect chart.villages.map(village => village.people.culture()) == Culture.all

  for tile in block(7, 1, 2, 2) { chart.dig(tile) }
  expect not chart.villages.any(village => village.people == iris)
  var next_number = 8
  chart.settle(edit next_number)
  expect chart.villages.size == 8 and chart.villages[7].people.original_name() == "Damson"
}

test "land can't go on the rim, or join two villages" {
  var chart = settled(block(3, 3, 2, 2) + block(6, 6, 2, 2))
  expect chart.raise(at(0, 5)) fails Refusal.on_rim
  expect chart.raise(at(9, 15)) fails Refusal.on_rim
  expect chart.raise(at(5, 5)) fails Refusal.bridge
  chart.raise(at(8, 8))
  expect chart.village_at(at(8, 8))?.people == limone
}

test "a village moves aside when its ground is dug up" {
  var chart = settled(block(3, 3, 5, 1))
  chart.dig(at(5, 3))
  expect chart.villages.map(village => village.home) == [at(4, 3)]
  expect chart.village_at(at(6, 3)) is none
}

// The tiles that can be walked to from `start`.
fn walk(tiles: [Tile], start: Tile) -> List<Tile> {
  var reached: List<Tile> = [start]
  loop {
    further = tiles.filter(tile => reached.any(other => other.touches(tile)))
    if further == reached { return reached }
    reached = further
  }
}

// Where a village stands after a tile is dug: on a largest piece, as near as it can be to where it
// stood, then northernmost, then westernmost. The tiles are in reading order.
fn home_after(tiles: [Tile], home: Tile, dug: Tile) -> Tile? {
  rest = walk(tiles, home).filter(tile => tile != dug)
  rest.min_by(tile => {
    (-walk(rest, tile).size, (tile.x - home.x).pow(2) + (tile.y - home.y).pow(2), tile.index())
  })
}

test "as ragged islands are dug away, each village keeps to the nearest tile of a largest piece" (
  seed: u32,
) {
  var dice = random.new(seed)
  var tiles = block(2, 2, 8, 5).filter(_ => dice.below(2) == 0)
  var chart = settled(tiles), model = chart.villages.map(village => (village.people, village.home))
  while not tiles.is_empty() {
    dug = tiles[dice.below(tiles.size)]
    model = model.filter_map(((people, home)) => some((people, try home_after(tiles, home, dug))))
    tiles.retain(tile => tile != dug)
    chart.dig(dug)
    expect chart.homes() == model
  }
}

test "a beach goes clockwise round its island, and is never in a lagoon" {
  var chart = settled(block(3, 6, 5, 5))
  chart.dig(at(6, 8))
  for shore in [at(7, 8), at(5, 10), at(3, 8), at(5, 6), at(7, 8)] {
    expect chart.villages[0].first_shore(chart.land) == shore
    chart.turn_beach(at(3, 6))
  }

  expect chart.launch_point(chart.villages[0], :first) == Point { x: 5.5, y: 11.5 }
  expect chart.turn_beach(at(12, 12)) fails Refusal.no_village
}

test "a village takes two extra beaches, on water that shares a side with its island" {
  var chart = open_sea_with([])
  expect chart.add_beach(at(16, 4)) fails Refusal.dry_land
  expect chart.add_beach(at(15, 3)) fails Refusal.no_shore
  expect chart.add_beach(at(12, 1)) fails Refusal.no_shore
  expect chart.add_beach(at(19, 5)) fails Refusal.first_beach
  for tile in [at(17, 3), at(4, 9), at(16, 7)] { chart.add_beach(tile) }
  expect chart.add_beach(at(14, 5)) fails Refusal.three_beaches
  chart.remove_beach(at(17, 3))
  chart.add_beach(at(14, 5))
  expect extras(chart) == [[at(16, 7), at(14, 5)], [at(4, 9)], [], []]
}

test "water beside two villages takes no new beach, and keeps one that was there first" {
  var chart = open_sea_with([at(9, 9)]), next_number = 4
  for tile in block(7, 9, 2, 2) { chart.raise(tile) }
  chart.settle(edit next_number)
  expect extras(chart) == [[], [], [at(9, 9)], [], []]
  chart.remove_beach(at(9, 9))
  expect chart.add_beach(at(9, 9)) fails Refusal.shared_shore
}

test "a bare rock takes no beach, and doesn't stop a village's" {
  var chart = open_sea_with([])
  chart.raise(at(17, 2))
  expect chart.add_beach(at(17, 1)) fails Refusal.no_shore
  expect chart.add_beach(at(17, 3)) succeeds
}

test "an extra beach goes when its tile is raised, or its shore is dug up or cut off" {
  var chart = open_sea_with([at(17, 3), at(16, 7), at(4, 9)])
  chart.raise(at(17, 3))
  chart.dig(at(17, 3))
  chart.dig(at(3, 7))
  chart.dig(at(4, 7))
  expect extras(chart) == [[at(16, 7)], [at(4, 9)], [], []]
  chart.dig(at(5, 7))
  chart.dig(at(16, 6))
  expect extras(chart) == [[], [], [], []]
}

test "when a village moves aside, it keeps the beaches of the part that it moves to" {
  var chart = settled(block(3, 3, 5, 1))
  for tile in [at(7, 2), at(3, 2)] { chart.add_beach(tile) }
  chart.dig(at(5, 3))
  expect extras(chart) == [[at(3, 2)]]
}

test "a first beach moves alone, and can land on an extra one" {
  var chart = open_sea_with([at(16, 7)])
  chart.turn_beach(at(16, 5))
  expect chart.launch_point(chart.villages[0], :first) == at(16, 7).center()
  expect extras(chart)[0] == [at(16, 7)]
}
