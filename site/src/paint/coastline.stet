// Finds the outlines of islands, so that they can be drawn with curves and not as squares.
import ../rules/grid { Direction, Point, Tile }
import ../rules/land { Land }

// A side of a land tile that faces the water.
pub data Shore { tile: Tile, side: Direction }

// Each coastline goes clockwise round an island, or the other way round a lagoon.
pub fn coastlines(land: Land) -> List<List<Shore>> {
  var found = List<List<Shore>>(), seen = Set<Shore>()
  for tile in land.tiles() {
    for side in Direction.all {
      if land_toward(land, tile, side) is not none { continue }
      var coast = List<Shore>(), shore = Shore { tile, side }
      while not seen.has(shore) {
        seen.add(shore)
        coast.push(shore)
        shore = shore.next(land)
      }

      if not coast.is_empty() { found.push(coast) }
    }
  }

  found
}

fn Shore.next(self, land: Land) -> Shore {
  along = @side.turned()
  if @tile.toward(along) is some(ahead) {
    if land_toward(land, ahead, @side) is some(tile) {
      return Shore { tile, side: along.opposite() }
    }

    if land.has(ahead) { return Shore { tile: ahead, side: @side } }
  }

  Shore { tile: @tile, side: along }
}

fn land_toward(land: Land, tile: Tile, side: Direction) -> Tile? {
  next = try tile.toward(side)
  if land.has(next) { next } else { none }
}

// The corner between this shore and the next, moved inland by `inset`.
pub fn Shore.corner(self, next: Shore, inset: F64) -> Point {
  outward = if next.side == @side { @side.step() } else { @side.step() + next.side.step() }
  @tile.center() + (@side.step() + @side.turned().step()) * 0.5 - outward * inset
}
