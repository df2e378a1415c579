// A game as it's kept between visits. Currents, tracks and friendships are worked out again from
// it.
import json { Json }
import ./chart { Chart, Village }
import ./game { Game }
import ./grid { Column, Direction, Point, Row, Tile }
import ./land { Land }
import ./ledger { Entry }
import ./level { Level }
import ./ocean { Ocean }
import ./people { People }
import ./waters { Waters }

pub data SavedVillage is Json { people: Size, x: Column, y: Row, facing: Direction }

pub type SavedBottle =
  | afloat(from: Size, x: F64, y: F64)
  | delivered(from: Size, to: Size)
  | lost(from: Size)

pub SavedBottle is Json

pub fn SavedBottle.entry(self) -> Entry {
  match self {
    :afloat(from, _, _) => Entry { from: People { number: from }, fate: :afloat }
    :delivered(from, to) => Entry {
      from: People { number: from },
      fate: :delivered(People { number: to }),
    }
    :lost(from) => Entry { from: People { number: from }, fate: :lost }
  }
}

pub data SavedGame is Json {
  land: List<(Column, Row)>,
  villages: List<SavedVillage>,
  bottles: List<SavedBottle>,
  next_people: Int,
}

pub spec fn SavedGame.lists(self, entries: [Entry]) -> Bool {
  @bottles.size == entries.size and every i, bottle in @bottles { bottle.entry() == entries[i] }
}

pub proof fn ledger_comes_back(game: Game) {
  claim if SavedGame(game) returns saved {
    if saved.restored(game.level) returns back {
      back.ocean.ledger.entries == game.ocean.ledger.entries
    }
  }
}

pub fn SavedGame.new(game: Game) -> SavedGame {
  claim result.lists(game.ocean.ledger.entries)

  chart = game.ocean.waters.chart
  SavedGame {
    land: chart.land.tiles().map(tile => (tile.x, tile.y)),
    villages: chart.villages.map(village => SavedVillage {
      people: village.people.number,
      x: village.home.x,
      y: village.home.y,
      facing: village.facing,
    }),
    bottles: List.filled_by(
      game.ocean.ledger.entries.size,
      number => save_bottle(game.ocean, number),
    ),
    next_people: game.next_people,
  }
}

fn save_bottle(ocean: Ocean, number: Int) -> SavedBottle {
  claim result.entry() == ocean.ledger.entries.get(number)

  entry = ocean.ledger.entries[number]
  match entry.fate {
    :delivered(to) => :delivered(entry.from.number, to.number)
    :lost => :lost(entry.from.number)
    :afloat => {
      bottle = ocean.bottles.get(number) else panic("a bottle that's afloat is in the water")
      point = bottle.point_at(ocean.seconds)
      :afloat(entry.from.number, point.x, point.y)
    }
  }
}

// A save may have been edited by hand, so this leaves out land on the rim and villages in the
// water.
pub fn SavedGame.chart(self) -> Chart {
  tiles = @land.map(((x, y)) => Tile { x, y }).filter(tile => not tile.is_on_rim())
  var restored = Chart { land: Land.from_tiles(tiles) }
  for village in @villages {
    (people, home) = (People { number: village.people }, Tile { x: village.x, y: village.y })
    is_vacant = restored.land.has(home) and restored.village_at(home) is none
    if is_vacant and restored.villages.all(other => other.people != people) {
      restored.villages.push(Village { people, home, facing: village.facing })
    }
  }

  restored
}

pub fn SavedGame.restored(self, level: Level) -> Game {
  claim @lists(result.ocean.ledger.entries)

  var ocean = Ocean(Waters(level.gyre, @chart()))
  for done, bottle in @bottles {
    invariant ocean.ledger.entries.size == done
    invariant every i in 0..done { @bottles[i].entry() == ocean.ledger.entries[i] }

    match bottle {
      :afloat(from, x, y) =>
        _ = ocean.launch(People { number: from }, Point { x, y }.kept_inside(0.0, 0.0))
      :delivered(from, to) =>
        ocean.recall(People { number: from }, :delivered(People { number: to }))
      :lost(from) => ocean.recall(People { number: from }, :lost)
    }
  }

  Game.resumed(level, ocean, @next_people)
}
