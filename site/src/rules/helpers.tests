import ./chart { Chart }
import ./game { Game }
import ./grid { Column, Direction, Point, Row, Tile, all_tiles }
import ./land { Land }
import ./ledger { Fate, Ledger }
import ./level { Level }
import ./limits { Limits }
import ./ocean { Ocean }
import ./people { People }
import ./tools { Tool }
import ./track { Track }
import ./waters { Waters }

pub fn at(x: Column, y: Row) -> Tile { Tile { x, y } }

pub fn block(x: Int, y: Int, width: Int, height: Int) -> List<Tile> {
  all_tiles.filter(tile => x <= tile.x < x + width and y <= tile.y < y + height)
}

pub const coralie = People { number: 0 }
pub const limone = People { number: 1 }
pub const iris = People { number: 2 }

pub fn open_sea_with(beaches: [Tile]) -> Chart {
  var chart = Level.open_sea.first_chart()
  for tile in beaches { chart.add_beach(tile) }
  chart
}

// Each village's extra beaches.
pub fn extras(chart: Chart) -> List<List<Tile>> {
  chart.villages.map(village => village.extra_beaches)
}

// Two islands that mirror each other across the middle of the sea, and so lie on the same current.
pub fn neighbors(west_faces: Direction, east_faces: Direction) -> Chart {
  var chart = Chart(Land.from_tiles(block(5, 7, 2, 2) + block(17, 7, 2, 2)))
  chart.add_village(coralie, at(5, 7), west_faces)
  chart.add_village(limone, at(18, 8), east_faces)
  chart
}

// In fiftieths of a tile.
pub type Nudge = Int where -20 <= it <= 20

// The track from a point near the middle of a lagoon of one tile. A lagoon has laps of every size
// up to that, and near the rim it's open to the edge.
pub fn track_in_lagoon(pool: Tile, x: Nudge, y: Nudge) -> Track {
  rocks = block(pool.x - 1, pool.y - 1, 3, 3).filter(tile => tile != pool and not tile.is_on_rim())
  start = pool.center() + Point { x: F64(x), y: F64(y) } / 50.0
  Waters(:single, Chart(Land.from_tiles(rocks))).track(coralie, start)
}

pub fn send(edit ledger: Ledger, from: People, fate: Fate) {
  bottle = ledger.launch(from)
  ledger.record(bottle, fate)
}

// Each pair is the sender and the finder of a letter that has arrived.
pub fn ledger_of(arrived: [(People, People)]) -> Ledger {
  var ledger = Ledger()
  for (from, to) in arrived { send(edit ledger, from, :delivered(to)) }
  ledger
}

// Time passes in a whole game, or in an ocean alone.
pub trait Timed { take_step(edit self, seconds: F64) }

pub Game is Timed {
  fn take_step(edit self, seconds: F64) { _ = @advance(seconds) }
}

pub Ocean is Timed {
  fn take_step(edit self, seconds: F64) { _ = @advance(seconds) }
}

// Bottles are launched and land only at the end of a step, so a long one is quick but coarse.
pub fn run<T: Timed>(edit sea: T, seconds: F64, step: F64 = 1.0) {
  steps = (seconds / step).ceil().to_int() else panic("a step takes some time")
  for _ in 0..steps { sea.take_step(step) }
}

// One stroke of a tool, within the level's limits. It fails with a Refusal.
pub fn use(edit game: Game, tool: Tool, tiles: [Tile]) {
  limits = Limits(game.level)
  var chart = copy game.ocean.waters.chart
  for tile in tiles { chart = limits.edited(chart, tool, tile) }
  game.reshape(chart)
  game.settle()
}

// The page wrote this, without the line breaks, when tabs still merged their games. No Reply has
// its stamp, and a rock at 5,9.
pub const earlier_save = `
  {"last_played":"no_reply","stamps":["no_reply"],"games":[["open_sea",{"land":[[16,4],[17,4],[4,5],
  [5,5],[15,5],[16,5],[17,5],[18,5],[3,6],[4,6],[5,6],[6,6],[16,6],[17,6],[3,7],[4,7],[5,7],[4,8],
  [10,9],[11,9],[10,10],[11,10],[12,10],[19,11],[20,11],[18,12],[19,12],[20,12],[21,12],[19,13],
  [20,13]],"villages":[{"people":0,"x":16,"y":5,"facing":"east"},{"people":1,"x":4,"y":6,
  "facing":"east"},{"people":2,"x":11,"y":10,"facing":"north"},{"people":3,"x":19,"y":12,
  "facing":"east"}],"bottles":[{"afloat":[0,19.5,5.5]},{"delivered":[1,0]},{"afloat":[2,11.5,8.5]},
  {"lost":3},{"afloat":[0,19.5,5.5]},{"afloat":[1,7.5,6.5]},{"afloat":[2,11.5,8.5]},
  {"afloat":[3,22.5,12.5]}],"next_people":4,"seconds":8,"set_off_at":[[0,1],[7,6],[2,1],[4,6],[5,6],
  [6,6]],"edits":0,"restarts":0}],["no_reply",{"land":[[18,7],[19,7],[20,7],[18,8],[19,8],[20,8],
  [21,8],[5,9],[19,9],[3,10],[4,10],[3,11],[4,11],[5,11]],"villages":[{"people":9,"x":19,"y":8,
  "facing":"north"},{"people":10,"x":4,"y":11,"facing":"south"}],"bottles":[{"delivered":[9,10]},
  {"delivered":[10,9]},{"afloat":[9,19.5,6.5]},{"afloat":[10,4.5,12.5]},{"afloat":[9,19.5,6.5]},
  {"afloat":[10,4.5,12.5]},{"afloat":[9,19.5,6.5]},{"afloat":[10,4.5,12.5]},{"afloat":[9,19.5,6.5]},
  {"afloat":[10,4.5,12.5]}],"next_people":11,"seconds":21,"set_off_at":[[7,16.5],[6,16.5],[2,6],
  [3,6],[4,11.25],[5,11.25],[8,21],[9,21]],"edits":1,"restarts":0}]]}
  `
