// A game as it's kept between visits. Currents, tracks and friendships are worked out again from
// it.
import json { Json }
import ./chart { Chart }
import ./game { Game }
import ./grid { Column, Direction, Point, Row, Tile }
import ./land { Land }
import ./ledger { Entry }
import ./level { Level }
import ./limits { Limits }
import ./ocean { Ocean, Sighting }
import ./people { People }
import ./waters { Waters }

// About thirty years. Much later than this, a frame would be too short to move the clock.
const latest_time = 1e9

pub data SavedVillage is Json {
  people: Size,
  x: Column,
  y: Row,
  facing: Direction,
  // These are any numbers, so that a beach that's off the sea costs only itself.
  extra_beaches: List<(Int, Int)> = [],
}

pub type SavedBottle =
  | afloat(from: Size, x: F64, y: F64)
  | delivered(from: Size, to: Size)
  | lost(from: Size)

pub SavedBottle is Json

pub fn SavedBottle.entry(self) -> Entry {
  match self {
    :afloat(from, _, _) => Entry { from: People { number: from }, fate: :afloat }
    :delivered(from, to) => Entry {
      from: People { number: from },
      fate: :delivered(People { number: to }),
    }
    :lost(from) => Entry { from: People { number: from }, fate: :lost }
  }
}

pub data SavedGame {
  land: List<(Column, Row)>,
  villages: List<SavedVillage>,
  bottles: List<SavedBottle>,
  next_people: Int,
  seconds: F64 = 0.0,
  // When each bottle that's afloat was at its saved point. In older saves, they're there now.
  set_off_at: Map<Int, F64> = Map(),
  // As bytes, which JSON writes in base64. A damaged save is searched for braces and for the names
  // of seas, and a name that was written as it was typed could pass for either.
  names: Map<Size, List<u8>> = Map(),
}

pub SavedGame is Json { removed = ["edits", "restarts"] }

pub spec fn SavedGame.lists(self, entries: [Entry]) -> Bool {
  @bottles.size == entries.size and every i, bottle in @bottles { bottle.entry() == entries[i] }
}

pub spec fn SavedGame.gives(self, land: Land) -> Bool {
  every tile: Tile {
    land.has(tile) == (@land.has((tile.x, tile.y)) and not tile.is_on_rim())
  }
}

pub proof fn ledger_comes_back(game: Game) {
  claim if SavedGame(game) returns saved {
    if saved.restored(game.level) returns back {
      back.ocean.ledger.entries == game.ocean.ledger.entries
    }
  }
}

pub fn SavedGame.new(game: Game) -> SavedGame {
  claim result.lists(game.ocean.ledger.entries)
  claim every tile: Tile {
    result.land.has((tile.x, tile.y)) == game.ocean.waters.chart.land.has(tile)
  }

  chart = game.ocean.waters.chart
  SavedGame {
    land: chart.land.tiles().map(tile => (tile.x, tile.y)),
    villages: chart.villages.map(village => SavedVillage {
      people: village.people.number,
      x: village.home.x,
      y: village.home.y,
      facing: village.facing,
      extra_beaches: village.extra_beaches.map(tile => (Int(tile.x), Int(tile.y))),
    }),
    bottles: List.filled_by(
      game.ocean.ledger.entries.size,
      number => save_bottle(game.ocean, number),
    ),
    next_people: game.next_people,
    seconds: game.ocean.seconds,
    set_off_at: Map.of(
      game.ocean.bottles.map((number, bottle) => (number, bottle.set_off_at)),
      pair => pair,
    ),
    names: Map.of(
      game.names.given.map((people, name) => (people.number, name.into_bytes())),
      pair => pair,
    ),
  }
}

fn save_bottle(ocean: Ocean, number: Int) -> SavedBottle {
  claim result.entry() == ocean.ledger.entries.get(number)

  entry = ocean.ledger.entries[number]
  match entry.fate {
    :delivered(to) => :delivered(entry.from.number, to.number)
    :lost => :lost(entry.from.number)
    :afloat => {
      bottle = ocean.bottles.get(number) else panic("a bottle that's afloat is in the water")

      // A track only nearly follows its contour, so one begun from halfway could end elsewhere.
      point = bottle.track.waypoints[0].point
      :afloat(entry.from.number, point.x, point.y)
    }
  }
}

// A save may have been edited by hand, so this leaves out land on the rim, villages in the water
// and beaches that the level forbids.
pub fn SavedGame.chart(self, level: Level) -> Chart {
  claim @gives(result.land)

  tiles = @land.map(((x, y)) => Tile { x, y }).filter(tile => not tile.is_on_rim())
  var restored = Chart(Land.from_tiles(tiles)), beaches = List<(Tile, Tile)>()
  for village in @villages {
    (people, home) = (People { number: village.people }, Tile { x: village.x, y: village.y })
    is_vacant = restored.land.has(home) and restored.village_at(home) is none
    if is_vacant and restored.villages.all(other => other.people != people) {
      restored.add_village(people, home, village.facing)
      for (x, y) in village.extra_beaches { beaches.push((home, grid.tile_at(x, y) else continue)) }
    }
  }

  // The beaches come last, since a puzzle judges each by all of its villages.
  limits = Limits(level)
  for (home, tile) in beaches { limits.restore_beach(edit restored, home, tile) }
  restored
}

pub fn SavedGame.restored(self, level: Level) -> Game {
  claim @lists(result.ocean.ledger.entries)
  claim @gives(result.ocean.waters.chart.land)

  ocean = Ocean.restored(Waters(level.gyre, @chart(level)), @sightings(), @time())
  var game = Game.resumed(level, ocean, @next_people)

  // A name that couldn't have been given is left out, so none lies in wait for settlers.
  for number, name in @names {
    if number >= game.next_people { continue }
    game.rename(People { number }, name.utf8() else continue) catch _ { continue }
  }

  // It may have been saved in the middle of a stroke, before any settlers had come.
  game.settle()
  game
}

fn SavedGame.sightings(self) -> List<Sighting> {
  claim result.map(seen => seen.entry) == @bottles.map(bottle => bottle.entry())

  List.filled_by(@bottles.size, number => {
    entry = @bottles[number].entry()
    :afloat(_, x, y) = @bottles[number] else return Sighting { entry }
    set_off_at = (@set_off_at.get(number) else @time()).clamp(0.0, @time())
    Sighting { entry, start: Point { x, y }.kept_inside(0.0, 0.0), set_off_at }
  })
}

pub fn SavedGame.time(self) -> F64 { @seconds.clamp(0.0, latest_time) }
