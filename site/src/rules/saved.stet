// A game as it's kept between visits. Currents, tracks and friendships are worked out again from
// it.
import json { Json }
import ./chart { Chart, Village }
import ./game { Game }
import ./grid { Column, Direction, Point, Row, Tile }
import ./land { Land }
import ./level { Level }
import ./ocean { Ocean }
import ./people { People }
import ./waters { Waters }

pub data SavedVillage is Json { people: Size, x: Column, y: Row, facing: Direction }

pub type SavedBottle =
  | afloat(from: Size, x: F64, y: F64)
  | delivered(from: Size, to: Size)
  | lost(from: Size)

pub SavedBottle is Json

pub data SavedGame is Json {
  land: List<(Column, Row)>,
  villages: List<SavedVillage>,
  bottles: List<SavedBottle>,
  next_people: Int,
}

pub fn SavedGame.new(game: Game) -> SavedGame {
  chart = game.ocean.waters.chart
  SavedGame {
    land: chart.land.tiles().map(tile => (tile.x, tile.y)),
    villages: chart.villages.map(village => SavedVillage {
      people: village.people.number,
      x: village.home.x,
      y: village.home.y,
      facing: village.facing,
    }),
    bottles: List.filled_by(
      game.ocean.ledger.entries.size,
      number => save_bottle(game.ocean, number),
    ),
    next_people: game.next_people,
  }
}

fn save_bottle(ocean: Ocean, number: Int) -> SavedBottle {
  entry = ocean.ledger.entries[number]
  match entry.fate {
    :delivered(to) => :delivered(entry.from.number, to.number)
    :lost => :lost(entry.from.number)
    :afloat => {
      bottle = ocean.bottles.get(number) else panic("a bottle that's afloat is in the water")
      point = bottle.point_at(ocean.seconds)
      :afloat(entry.from.number, point.x, point.y)
    }
  }
}

// A save may have been edited by hand, so this leaves out land on the rim and villages in the
// water.
pub fn SavedGame.chart(self) -> Chart {
  tiles = @land.map(((x, y)) => Tile { x, y }).filter(tile => not tile.is_on_rim())
  var restored = Chart { land: Land.from_tiles(tiles) }
  for village in @villages {
    (people, home) = (People { number: village.people }, Tile { x: village.x, y: village.y })
    is_vacant = restored.land.has(home) and restored.village_at(home) is none
    if is_vacant and restored.villages.all(other => other.people != people) {
      restored.villages.push(Village { people, home, facing: village.facing })
    }
  }

  restored
}

pub fn SavedGame.restored(self, level: Level) -> Game {
  var ocean = Ocean(Waters(level.gyre, @chart()))
  for bottle in @bottles {
    match bottle {
      :afloat(from, x, y) =>
        _ = ocean.launch(People { number: from }, Point { x, y }.kept_inside(0.0, 0.0))
      :delivered(from, to) =>
        ocean.recall(People { number: from }, :delivered(People { number: to }))
      :lost(from) => ocean.recall(People { number: from }, :lost)
    }
  }

  Game.resumed(level, ocean, @next_people)
}
