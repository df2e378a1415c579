import ./helpers { at, block, coralie, iris, limone }

fn settled(tiles: [Tile]) -> Chart {
  var chart = Chart { land: Land.from_tiles(tiles) }, next_number = 0
  chart.settle(edit next_number)
  chart
}

test "four tiles draw settlers, and three don't" {
  expect settled(block(3, 3, 3, 1)).villages.is_empty()
  expect settled(block(3, 3, 2, 2)).villages.size == 1
  expect settled(block(3, 7, 3, 3)).villages
    == [Village { people: coralie, home: at(4, 8), facing: :east }]
}

test "there's one village at most for each culture" {
  var chart = settled([1, 4, 7, 10, 13].flat_map(x => block(x, 1, 2, 2) + block(x, 5, 2, 2)))
  expect chart.villages.map(village => village.people.culture()) == Culture.all

  for tile in block(7, 1, 2, 2) { chart.dig(tile) }
  expect not chart.villages.any(village => village.people == iris)
  var next_number = 8
  chart.settle(edit next_number)
  expect chart.villages.size == 8 and chart.villages[7].people.name() == "Damson"
}

test "land can't go on the rim, or join two villages" {
  var chart = settled(block(3, 3, 2, 2) + block(6, 6, 2, 2))
  expect chart.raise(at(0, 5)) fails Refusal.on_rim
  expect chart.raise(at(9, 15)) fails Refusal.on_rim
  expect chart.raise(at(5, 5)) fails Refusal.bridge
  chart.raise(at(8, 8))
  expect chart.village_at(at(8, 8))?.people == limone
}

test "a village moves aside when its ground is dug up" {
  var chart = settled(block(3, 3, 5, 1))
  chart.dig(at(5, 3))
  expect chart.villages.map(village => village.home) == [at(4, 3)]
  expect chart.village_at(at(6, 3)) is none
}

test "a beach goes clockwise round its island, and is never in a lagoon" {
  var chart = settled(block(3, 6, 5, 5))
  chart.dig(at(6, 8))
  for beach in [at(7, 8), at(5, 10), at(3, 8), at(5, 6), at(7, 8)] {
    expect chart.beach(chart.villages[0]) == beach
    chart.turn_beach(at(3, 6))
  }

  expect chart.launch_point(chart.villages[0]) == Point { x: 5.5, y: 11.5 }
  expect chart.turn_beach(at(12, 12)) fails Refusal.no_village
}
