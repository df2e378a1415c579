import random
import ./game { Game }
import ./goal
import ./helpers { at, ledger_of, use }
import ./people { People }
import ./waters { Waters }

test "a puzzle keeps what it began with, and gives back land that's dug up" {
  var game = Game(:no_reply)
  expect use(edit game, :dig, [at(3, 10)]) fails Refusal.bedrock
  expect use(edit game, :turn_beach, [at(3, 10)]) fails Refusal.old_beach
  use(edit game, :raise, [at(10, 3), at(10, 3), at(12, 3), at(12, 3)])
  expect use(edit game, :raise, [at(14, 3)]) fails Refusal.out_of_land
  use(edit game, :dig, [at(10, 3)])
  expect use(edit game, :raise, [at(14, 3)]) succeeds
  expect Limits(:no_reply).spent_tiles(game.ocean.waters.chart) == [at(12, 3), at(14, 3)]
}

test "Add beach removes an extra beach, even under a first one, and the first puzzles refuse it" {
  var game = Game(:open_sea)
  use(edit game, :add_beach, [at(16, 7), at(17, 3)])
  use(edit game, :turn_beach, [at(16, 5)])
  use(edit game, :add_beach, [at(16, 7)])
  expect helpers.extras(game.ocean.waters.chart)[0] == [at(17, 3)]
  expect use(edit game, :add_beach, [at(16, 7)]) fails Refusal.first_beach

  limits = Limits(Level.all[each(1..=7)])
  for tile in grid.all_tiles {
    expect limits.edited(limits.given, :add_beach, tile) fails Refusal.no_beaches
  }
}

// The villages whose islands share a side with a tile of water.
fn owners_of(chart: Chart, tile: Tile) -> List<People> {
  if chart.land.has(tile) { return [] }
  chart.villages
    .filter(village => {
      chart.land.tiles_joined_to(village.home)
        .any(shore => (shore.x - tile.x).abs() + (shore.y - tile.y).abs() == 1)
    })
    .map(village => village.people)
}

// Who would get a new beach here: the one village beside the tile, if the tile is free and the
// village has room.
fn taker_of(chart: Chart, model: [(People, Tile)], tile: Tile) -> People? {
  [owner] = owners_of(chart, tile) else return none
  is_taken = model.any(beach => beach.1 == tile)
    or chart.villages.any(village => chart.launch_point(village, :first) == tile.center())
  if is_taken or model.count(beach => beach.0 == owner) == 2 { none } else { owner }
}

test "under any run of tools, the extra beaches are those of a plain list" (seed: u32) {
  set_time_limit(5m)
  var dice = random.new(seed), chart = Level.open_sea.first_chart(), model = List<(People, Tile)>()
  var next_number = 4
  limits = Limits(:open_sea)
  for _ in 0..60 {
    tool = [Tool.add_beach, :add_beach, :add_beach, :raise, :dig, :turn_beach][dice.below(6)]
    tile = at(4 + dice.below(8), 6 + dice.below(5))
    taker = taker_of(chart, model, tile)
    expect limits.accepts_beach(chart, tile) == (taker is not none)
    if tool is :add_beach {
      model.retain(beach => beach.1 != tile)
      if taker is some(owner) { model.push((owner, tile)) }
    }

    chart = limits.edited(chart, tool, tile) catch _ { copy chart }
    chart.settle(edit next_number)
    model.retain(beach => owners_of(chart, beach.1).has(beach.0))
    expect helpers.extras(chart) == chart.villages.map(village => {
      model.filter(beach => beach.0 == village.people).map(beach => beach.1)
    })
  }
}

test "one extra beach never wins Return of Post, even if everyone is already everyone's pen pal" {
  limits = Limits(:return_of_post)
  everyone = limits.given.villages.map(village => village.people)
  ledger = ledger_of(everyone.flat_map(from => everyone.map(to => (from, to))))
  var tried = 0
  for tile in grid.all_tiles {
    chart = limits.edited(limits.given, :add_beach, tile) catch _ { continue }
    routes = goal.routes_of(Waters(Level.return_of_post.gyre, chart).forecasts())
    expect Level.return_of_post.goal.progress(routes, ledger).done <= 2
    tried += 1
  }

  expect limits.given.villages.size == 4 and tried > 30
}

test "Return of Post allows two extra beaches and nothing else, and gives back one that's removed" {
  var game = Game(:return_of_post)
  use(edit game, :add_beach, [at(5, 7), at(3, 5)])
  expect use(edit game, :add_beach, [at(21, 10)]) fails Refusal.out_of_beaches
  expect use(edit game, :raise, [at(5, 7)]) fails Refusal.no_land
  expect use(edit game, :dig, [at(4, 7)]) fails Refusal.bedrock
  expect use(edit game, :turn_beach, [at(4, 6)]) fails Refusal.old_beach
  use(edit game, :add_beach, [at(3, 5)])
  expect use(edit game, :add_beach, [at(21, 10)]) succeeds
}
