// What the player can do to a chart.
import ./chart { Chart, is_offshore, lives_in }
import ./grid { Point, Tile }

pub type Tool = raise | dig | turn_beach | add_beach

pub fn Tool.used_on(self, take chart: Chart, tile: Tile) -> Chart {
  claim if succeeds {
    every other: Tile {
      other == tile or result.land.has(other) == (old chart).land.has(other)
    }
  }

  // A village lasts until its island's last tile is dug up.
  claim if succeeds {
    every village in (old chart).villages {
      lives_in(result.villages, village.people)
        or (self is :dig and every other: Tile {
          other == tile or not (old chart).land.joins(village.home, other)
        })
    }
  }

  // Digging leaves an island's village on a piece of it that's at least as large as any other.
  claim if succeeds and self is :dig {
    every was in (old chart).villages {
      every other: Tile {
        if other != tile
            and (old chart).land.joins(tile, was.home)
            and (old chart).land.joins(tile, other) {
          any village in result.villages {
            village.people == was.people
              and (old chart).land.joins(tile, village.home)
              and result.land.tiles_joined_to(village.home).size
                >= result.land.tiles_joined_to(other).size
          }
        }
      }
    }
  }

  // While a village lasts, it loses an extra beach only by Add beach, or by its being stranded.
  claim if succeeds {
    every was in (old chart).villages {
      (any village in result.villages {
        village.people == was.people and every beach in was.extra_beaches {
          village.extra_beaches.has(beach)
            or (self is :add_beach and beach == tile)
            or not is_offshore(result.land, village.home, beach)
        }
      })
        or (self is :dig
          and every other: Tile { other == tile or not (old chart).land.joins(was.home, other) })
    }
  }

  // The shores stay as they were, so no bottle that's afloat changes its track.
  claim if succeeds and self is :add_beach { result.has_shores_of(old chart) }

  match self {
    :raise => chart.raise(tile)
    :dig => chart.dig(tile)
    :turn_beach => chart.turn_beach(tile)
    :add_beach if chart.has_extra_beach(tile) => chart.remove_beach(tile)
    :add_beach => chart.add_beach(tile)
  }

  chart
}

// The tiles that a drag enters, in order, since a quick one skips many between two events.
pub fn tiles_entered(from: Point, to: Point) -> List<Tile> {
  steps = (from.distance_to(to) * 4.0).ceil().to_int_clamped(1, 1000)
  var tiles = List<Tile>()
  for step in 1..=steps {
    tile = from.toward(to, F64(step) / F64(steps)).tile() else continue
    if tile != from.tile() and tile != tiles.last() { tiles.push(tile) }
  }

  tiles
}
