import ./chart { Chart }
import ./grid { Column, Direction, Row, Tile, all_tiles }
import ./land { Land }
import ./level { Level }
import ./people { People }

pub fn at(x: Column, y: Row) -> Tile { Tile { x, y } }

pub fn block(x: Int, y: Int, width: Int, height: Int) -> List<Tile> {
  all_tiles.filter(tile => x <= tile.x < x + width and y <= tile.y < y + height)
}

pub const coralie = People { number: 0 }
pub const limone = People { number: 1 }
pub const iris = People { number: 2 }

pub fn open_sea_with(beaches: [Tile]) -> Chart {
  var chart = Level.open_sea.first_chart()
  for tile in beaches { chart.add_beach(tile) }
  chart
}

// Each village's extra beaches.
pub fn extras(chart: Chart) -> List<List<Tile>> {
  chart.villages.map(village => village.extra_beaches)
}

// Two islands that mirror each other across the middle of the sea, and so lie on the same current.
pub fn neighbors(west_faces: Direction, east_faces: Direction) -> Chart {
  var chart = Chart(Land.from_tiles(block(5, 7, 2, 2) + block(17, 7, 2, 2)))
  chart.add_village(coralie, at(5, 7), west_faces)
  chart.add_village(limone, at(18, 8), east_faces)
  chart
}

// The page wrote this, without the line breaks, when tabs still merged their games. No Reply has
// its stamp, and a rock at 5,9.
pub const earlier_save = `
  {"last_played":"no_reply","stamps":["no_reply"],"games":[["open_sea",{"land":[[16,4],[17,4],[4,5],
  [5,5],[15,5],[16,5],[17,5],[18,5],[3,6],[4,6],[5,6],[6,6],[16,6],[17,6],[3,7],[4,7],[5,7],[4,8],
  [10,9],[11,9],[10,10],[11,10],[12,10],[19,11],[20,11],[18,12],[19,12],[20,12],[21,12],[19,13],
  [20,13]],"villages":[{"people":0,"x":16,"y":5,"facing":"east"},{"people":1,"x":4,"y":6,
  "facing":"east"},{"people":2,"x":11,"y":10,"facing":"north"},{"people":3,"x":19,"y":12,
  "facing":"east"}],"bottles":[{"afloat":[0,19.5,5.5]},{"delivered":[1,0]},{"afloat":[2,11.5,8.5]},
  {"lost":3},{"afloat":[0,19.5,5.5]},{"afloat":[1,7.5,6.5]},{"afloat":[2,11.5,8.5]},
  {"afloat":[3,22.5,12.5]}],"next_people":4,"seconds":8,"set_off_at":[[0,1],[7,6],[2,1],[4,6],[5,6],
  [6,6]],"edits":0,"restarts":0}],["no_reply",{"land":[[18,7],[19,7],[20,7],[18,8],[19,8],[20,8],
  [21,8],[5,9],[19,9],[3,10],[4,10],[3,11],[4,11],[5,11]],"villages":[{"people":9,"x":19,"y":8,
  "facing":"north"},{"people":10,"x":4,"y":11,"facing":"south"}],"bottles":[{"delivered":[9,10]},
  {"delivered":[10,9]},{"afloat":[9,19.5,6.5]},{"afloat":[10,4.5,12.5]},{"afloat":[9,19.5,6.5]},
  {"afloat":[10,4.5,12.5]},{"afloat":[9,19.5,6.5]},{"afloat":[10,4.5,12.5]},{"afloat":[9,19.5,6.5]},
  {"afloat":[10,4.5,12.5]}],"next_people":11,"seconds":21,"set_off_at":[[7,16.5],[6,16.5],[2,6],
  [3,6],[4,11.25],[5,11.25],[8,21],[9,21]],"edits":1,"restarts":0}]]}
  `
