import ./helpers { at, block, coralie }

test "a saved game comes back with the same chart and ledger, and its bottles where they were" {
  var game = Game(Level.all[each(0..Level.all.size)])
  for _ in 0..23 { _ = game.advance(1.0) }
  back = json.decode<SavedGame>(json.encode(SavedGame(game))).restored(game.level)
  expect back.ocean.waters == game.ocean.waters and back.next_people == game.next_people
  expect back.ocean.ledger == game.ocean.ledger
  for number, bottle in game.ocean.bottles {
    expect back.ocean.bottles.get(number)?.point_at(0.0) == bottle.point_at(23.0)
    expect back.ocean.bottles.get(number)?.track.fate == bottle.track.fate
  }
}

test "what couldn't have been built is left out of a save" {
  saved = json.decode<SavedGame>(`
    {"land": [[0, 0], [4, 4], [8, 8]],
    "villages": [
      {"people": 0, "x": 4, "y": 4, "facing": "east"},
      {"people": 0, "x": 8, "y": 8, "facing": "east"},
      {"people": 1, "x": 4, "y": 4, "facing": "east"},
      {"people": 2, "x": 6, "y": 6, "facing": "east"}
    ],
    "bottles": [{"afloat": [0, 1e300, -5]}],
    "next_people": 3}
    `)
  expect saved.chart().land.tiles() == [at(4, 4), at(8, 8)] and saved.chart().villages.size == 1
  expect saved.restored(:open_sea).ocean.ledger.tally.afloat == 1
}

fn with_new_island(saved: SavedGame) -> Game {
  var game = saved.restored(:open_sea), chart = saved.chart()
  for tile in block(8, 2, 4, 1) { chart.raise(tile) }
  game.reshape(chart)
  game.settle()
  game
}

test "settlers have no letters, even if the save's count of peoples is too low" {
  bottles: List<SavedBottle> = match each(0..4) {
    0 => [:delivered(0, 4), :delivered(4, 0)]
    1 => [:delivered(0, 4)]
    2 => [:lost(4)]
    else => [:afloat(4, 12.0, 4.0)]
  }

  game = with_new_island(SavedGame { ..SavedGame(Game(:open_sea)), bottles, next_people: 0 })
  settlers = game.ocean.waters.chart.villages[4].people
  expect settlers.number == 5 and not game.ocean.ledger.are_pen_pals(coralie, settlers)
}

test "a save that has used the last number still opens, and nobody else settles" {
  bottles: List<SavedBottle> = [:lost(1 << 56)]
  game = with_new_island(SavedGame { ..SavedGame(Game(:open_sea)), bottles })
  expect SavedGame(game).villages.size == 4
}
