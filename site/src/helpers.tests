import ./grid { Column, Row, Tile, all_tiles }
import ./people { People }

pub fn at(x: Column, y: Row) -> Tile { Tile { x, y } }

pub fn block(x: Int, y: Int, width: Int, height: Int) -> List<Tile> {
  all_tiles.filter(tile => x <= tile.x < x + width and y <= tile.y < y + height)
}

pub const coralie = People { number: 0 }
pub const limone = People { number: 1 }
pub const iris = People { number: 2 }
