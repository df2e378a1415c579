import ./chart { Chart, Village }
import ./grid { Column, Direction, Row, Tile, all_tiles }
import ./land { Land }
import ./people { People }

pub fn at(x: Column, y: Row) -> Tile { Tile { x, y } }

pub fn block(x: Int, y: Int, width: Int, height: Int) -> List<Tile> {
  all_tiles.filter(tile => x <= tile.x < x + width and y <= tile.y < y + height)
}

pub const coralie = People { number: 0 }
pub const limone = People { number: 1 }
pub const iris = People { number: 2 }

// Two islands that mirror each other across the middle of the sea, and so lie on the same current.
pub fn neighbors(west_faces: Direction, east_faces: Direction) -> Chart {
  Chart {
    land: Land.from_tiles(block(5, 7, 2, 2) + block(17, 7, 2, 2)),
    villages: [
      Village { people: coralie, home: at(5, 7), facing: west_faces },
      Village { people: limone, home: at(18, 8), facing: east_faces },
    ],
  }
}
