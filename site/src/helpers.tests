import ./grid { Column, Row, Tile, all_tiles }

pub fn at(x: Column, y: Row) -> Tile { Tile { x, y } }

pub fn block(x: Int, y: Int, width: Int, height: Int) -> List<Tile> {
  all_tiles.filter(tile => x <= tile.x < x + width and y <= tile.y < y + height)
}
