import ./helpers { at, block, coralie, extras, limone, open_sea_with, run, use }

// The game after it has been saved as JSON and read back.
fn reloaded(game: Game) -> Game {
  json.decode<SavedGame>(json.encode(SavedGame(game))).restored(game.level)
}

test "a saved game comes back with the same chart and ledger, and its bottles where they were" {
  var game = Game(Level.all[each(0..Level.all.size)])
  run(edit game, 23)
  back = reloaded(game)
  expect back.ocean.waters == game.ocean.waters and back.next_people == game.next_people
  expect back.ocean.ledger == game.ocean.ledger and back.ocean.seconds == 23.0
  for number, bottle in game.ocean.bottles {
    expect back.ocean.bottles.get(number)?.point_at(back.ocean.seconds) == bottle.point_at(23.0)
    expect back.ocean.bottles.get(number)?.track.fate == bottle.track.fate
  }
}

test "what couldn't have been built is left out of a save" {
  saved = json.decode<SavedGame>(`
    {"land": [[0, 0], [4, 4], [8, 8]],
    "villages": [
      {"people": 0, "x": 4, "y": 4, "facing": "east"},
      {"people": 0, "x": 8, "y": 8, "facing": "east"},
      {"people": 1, "x": 4, "y": 4, "facing": "east"},
      {"people": 2, "x": 6, "y": 6, "facing": "east"}
    ],
    "bottles": [{"afloat": [0, 1e300, -5]}],
    "next_people": 3}
    `)
  chart = saved.chart(:open_sea)
  expect chart.land.tiles() == [at(4, 4), at(8, 8)] and chart.villages.size == 1
  expect saved.restored(:open_sea).ocean.ledger.tally.afloat == 1
}

test "a save from before there was a clock has its bottles where it left them" {
  saved = json.decode<SavedGame>(`
    {"land": [], "villages": [], "next_people": 2,
    "bottles": [{"delivered": [0, 1]}, {"afloat": [1, 12, 3]}, {"lost": 0}]}
    `)
  ocean = saved.restored(:open_sea).ocean
  expect ocean.ledger.entries.map(entry => entry.fate) == [:delivered(limone), :afloat, :lost]
  expect ocean.bottles.get(1)?.point_at(ocean.seconds) == Point { x: 12.0, y: 3.0 }
}

fn with_new_island(saved: SavedGame) -> Game {
  var game = saved.restored(:open_sea)
  use(edit game, :raise, block(8, 2, 4, 1))
  game
}

test "settlers have no letters, even if the save's count of peoples is too low" {
  bottles: List<SavedBottle> = match each(0..4) {
    0 => [:delivered(0, 4), :delivered(4, 0)]
    1 => [:delivered(0, 4)]
    2 => [:lost(4)]
    else => [:afloat(4, 12.0, 4.0)]
  }

  game = with_new_island(SavedGame { ..SavedGame(Game(:open_sea)), bottles, next_people: 0 })
  settlers = game.ocean.waters.chart.villages[4].people
  expect settlers.number == 5 and not game.ocean.ledger.are_pen_pals(coralie, settlers)
}

test "a save that has used the last number still opens, and nobody else settles" {
  bottles: List<SavedBottle> = [:lost(1 << 56)]
  game = with_new_island(SavedGame { ..SavedGame(Game(:open_sea)), bottles })
  expect SavedGame(game).villages.size == 4
}

test "whenever a game was saved, it opens with a village on each island of four tiles" (
  strokes: [Tile; 6],
  level: Level,
) {
  set_time_limit(2m)
  var game = Game(level), chart = level.first_chart()
  for tile in strokes.flat_map(corner => block(corner.x, corner.y, 2, 2)) {
    chart.raise(tile) catch _ { continue }
  }

  game.reshape(chart)
  back = SavedGame(game).restored(level).ocean.waters.chart
  expect back.land == chart.land and back.villages[..chart.villages.size] == chart.villages
  for tile in back.land.tiles().filter(tile => back.village_at(tile) is none) {
    expect back.land.tiles_joined_to(tile).size < 4 or back.villages.size == 8
  }
}

test "a bottle comes back from a save on the very track that it was on" (
  rocks: List<Tile>,
  level: Level,
) {
  set_time_limit(3m)
  var game = Game(level), chart = level.first_chart()
  run(edit game, 3)
  for rock in rocks {
    chart.raise(rock) catch _ { continue }
  }

  game.reshape(chart)
  game.settle()
  run(edit game, 4)
  back = reloaded(game)
  for number, bottle in game.ocean.bottles {
    expect back.ocean.bottles.get(number)?.track.fate == bottle.track.fate
  }

  expect back == game
}

test "a restored game goes on just as the one that was saved" {
  var game = Game(:open_sea)
  run(edit game, each(0.0, 15.0, 16.0, 17.0))
  var back = SavedGame(game).restored(:open_sea)
  for _ in 0..12 {
    expect back.ocean.ledger == game.ocean.ledger
    run(edit game, 1)
    run(edit back, 1)
  }
}

test "the post goes on from a save whose time is absurd" {
  var game =
    SavedGame { ..SavedGame(Game(:open_sea)), seconds: each(-1e300, 1e300) }.restored(:open_sea)
  run(edit game, 5)
  expect game.ocean.ledger.entries.size == 4
}

test "any save that can be read can be edited, played and saved again" (
  saved: SavedGame,
  level: Level,
) {
  set_time_limit(3m)
  var game = (json.try_decode<SavedGame>(json.encode(saved)) else return).restored(level)
  game.reshape(level.first_chart())
  run(edit game, 5)
  back = reloaded(game)
  expect back.ocean.waters.chart == level.first_chart() and back.ocean.ledger == game.ocean.ledger
}

test "extra beaches come back in order, even under a first beach or beside a second village" {
  var game = Game(:open_sea), chart = open_sea_with([at(17, 3), at(16, 7), at(13, 10), at(9, 9)])
  chart.turn_beach(at(16, 5))
  game.reshape(chart)
  use(edit game, :raise, block(7, 9, 2, 2))
  run(edit game, 7)
  back = reloaded(game)
  expect back == game
  expect extras(back.ocean.waters.chart)
    == [[at(17, 3), at(16, 7)], [], [at(13, 10), at(9, 9)], [], []]
}

test "a saved beach that's forbidden is dropped, and costs nothing else" {
  var game = Game(:open_sea)
  game.reshape(open_sea_with([at(17, 3), at(16, 7)]))
  run(edit game, 7)

  // Open water, land, a corner, Limone's shore, off the sea twice, the same tile again, and a
  // fourth.
  beaches = each(
    "[12,1],[17,3],[16,7]",
    "[17,3],[16,4],[16,7]",
    "[15,3],[17,3],[16,7]",
    "[4,9],[17,3],[16,7]",
    "[24,3],[17,-1],[17,3],[16,7]",
    "[17,3],[17,3],[16,7]",
    "[17,3],[16,7],[14,5]",
  )
  text = json.encode(SavedGame(game)).replace("[17,3],[16,7]", beaches)
  expect text.contains(beaches) and json.decode<SavedGame>(text).restored(:open_sea) == game
}

test "a puzzle that allows no extra beaches opens with none" {
  var saved = SavedGame(Game(:no_reply))
  saved.villages[0].extra_beaches.push((17, 7))
  expect saved.restored(:no_reply) == Game(:no_reply)
  expect extras(saved.chart(:open_sea)) == [[at(17, 7)], []]
}

test "Return of Post opens with two extra beaches at most, and none on a first beach's tile" {
  var saved = SavedGame(Game(:return_of_post))
  saved.villages[1].extra_beaches = [(2, 6), (21, 11), (5, 7)]
  saved.villages[2].extra_beaches = [(21, 10), (20, 12)]
  expect extras(saved.chart(:return_of_post)) == [[], [at(5, 7)], [at(21, 10)], []]
}

test "whatever is typed as a name comes back from a save, even if its village has gone" (
  typed: [Text; 4],
) {
  var game = Game(:open_sea)
  for i, village in Level.open_sea.first_chart().villages {
    game.rename(village.people, typed[i]) catch _ { continue }
  }

  game.reshape(Chart(Land.from_tiles([])))
  expect reloaded(game) == game
}

test "a saved name that couldn't have been given is dropped, and settlers don't get it" {
  var saved = SavedGame(Game(:open_sea))
  saved.land.extend(block(8, 2, 4, 1).map(tile => (tile.x, tile.y)))
  for (number, name) in [(0, "W".repeat(21)), (1, ""), (3, "Mum"), (4, "Nobody")] {
    saved.names[number] = name.into_bytes()
  }

  saved.names[2] = [0xff]
  game = saved.restored(:open_sea)
  expect game.ocean.waters.chart.villages.map(village => game.names.of(village.people))
    == ["Coralie", "Limone", "Iris Cay", "Mum", "Bluefjord"]
}
