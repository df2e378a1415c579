import ./chart { Chart }
import ./grid { Tile }
import ./helpers { at, coralie, limone, neighbors, open_sea_with, run }
import ./ledger { Tally }

fn ocean_of(chart: Chart) -> Ocean { Ocean(Waters(:single, chart)) }

test "pen pals wait for the letters themselves, and not just their tracks" {
  var ocean = ocean_of(neighbors(:north, :south))
  run(edit ocean, 5, step: 0.25)
  expect ocean.ledger.tally == Tally { afloat: 2 }
  expect not ocean.ledger.are_pen_pals(coralie, limone)
  run(edit ocean, 5, step: 0.25)
  expect ocean.ledger.tally == Tally { afloat: 2, delivered: 2 }
  expect ocean.ledger.are_pen_pals(coralie, limone)
}

test "a village whose bottles only circle stops at two" {
  var ocean = ocean_of(neighbors(:east, :south))
  run(edit ocean, 60, step: 0.25)
  expect ocean.ledger.entries.count(entry => entry.from == coralie) == 2
  expect ocean.ledger.letters(limone, coralie) == 11
  expect not ocean.ledger.are_pen_pals(coralie, limone)
}

test "a bottle that goes over the edge is lost, and reported once" {
  var ocean = ocean_of(Chart(neighbors(:north, :south).land))
  number = ocean.launch(coralie, at(1, 5).center())
  [ending] = ocean.advance(10.0) else panic("one bottle should have ended")
  expect ending.bottle == number and ending.point.y == 0.0
  expect ocean.advance(10.0).is_empty() and ocean.ledger.tally == Tally { lost: 1 }
}

test "a bottle rolls off land that rises under it" {
  var chart = neighbors(:north, :south), ocean = ocean_of(chart)
  number = ocean.launch(coralie, Point { x: 12.9, y: 3.5 })
  chart.raise(at(12, 3))
  ocean.reshape(Waters(:single, chart))
  expect ocean.bottles.get(number)?.point_at(0.0) == at(13, 3).center()
}

test "a bottle isn't delivered to an island that's dug up while it's on the way" {
  var chart = neighbors(:north, :south), ocean = ocean_of(chart)
  run(edit ocean, 5, step: 0.25)
  for tile in helpers.block(17, 7, 2, 2) { chart.dig(tile) }
  ocean.reshape(Waters(:single, chart))
  run(edit ocean, 30, step: 0.25)
  expect ocean.ledger.letters(coralie, limone) == 0
}

test "every letter meets the fate that its dotted track foretold" (rocks: List<Tile>) {
  var chart = neighbors(:north, :west)
  for rock in rocks {
    chart.raise(rock) catch _ { continue }
  }

  var ocean = ocean_of(chart)
  forecasts = ocean.waters.forecasts()
  run(edit ocean, 100, step: 5.0)
  for i, forecast in forecasts {
    expect ocean.ledger.entries[i]
      == Entry { from: forecast.village.people, fate: forecast.track.fate }
  }
}

test "each beach writes in turn, and idle ones wait at two bottles afloat for each beach" {
  var ocean = ocean_of(open_sea_with([at(9, 9), at(13, 10)]))
  run(edit ocean, 1, step: 0.25)
  expect ocean.ledger.entries.map(entry => entry.from.original_name())
    == ["Coralie", "Limone", "Iris Cay", "Iris Cay", "Iris Cay", "Rosehip"]
  expect [2, 3, 4].map(number => ocean.bottles.get(number)?.point_at(1.0).tile())
    == [at(11, 8), at(9, 9), at(13, 10)]
  run(edit ocean, 14, step: 0.25)
  expect ocean.ledger.tally == Tally { afloat: 9, delivered: 3, lost: 3 }
}

test "the bottles that were just launched count toward an idle beach's wait" {
  var ocean = ocean_of(open_sea_with([]))
  run(edit ocean, 1, step: 0.25)
  ocean.reshape(Waters(:single, open_sea_with([at(9, 9)])))

  // Iris Cay has one afloat, and then three. Its first beach makes four, so its second waits.
  run(edit ocean, 20, step: 0.25)
  numbers = ocean.bottles.keys().filter(number => ocean.ledger.entries[number].from == helpers.iris)
  expect numbers.sorted().map(number => ocean.bottles.get(number)?.track.end().point.tile())
    == [at(11, 8), at(11, 8), at(9, 9), at(11, 8)]
}

test "a bottle carries on when its beach is removed" {
  var ocean = ocean_of(open_sea_with([at(17, 3)]))
  run(edit ocean, 3, step: 0.25)
  before = copy ocean.bottles
  ocean.reshape(Waters(:single, open_sea_with([])))
  expect ocean.bottles == before
  run(edit ocean, 12, step: 0.25)
  expect ocean.ledger.entries[1] == Entry { from: coralie, fate: :delivered(limone) }
}
