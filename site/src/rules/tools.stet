// What the player can do to a chart.
import ./chart { Chart, Village, is_offshore, lives_in }
import ./grid { Point, Tile }

pub type Tool = raise | dig | turn_beach | add_beach

pub fn Tool.used_on(self, take chart: Chart, tile: Tile) -> Chart {
  spec before = old chart
  claim if succeeds { changes_no_other_land(before, result, tile) }

  // A village lasts until its island's last tile is dug up.
  claim if succeeds {
    every was in before.villages {
      lives_in(result.villages, was.people) or @digs_last_tile(before, was, tile)
    }
  }

  // Until then, it keeps every extra beach that the player hasn't taken away or stranded.
  claim if succeeds {
    every was in before.villages {
      @spares_beaches(was, result, tile) or @digs_last_tile(before, was, tile)
    }
  }

  claim if succeeds and self is :dig {
    every was in before.villages { keeps_a_largest_piece(was, before, result, tile) }
  }

  // The shores stay as they were, so no bottle that's afloat changes its track.
  claim if succeeds and self is :add_beach { result.has_shores_of(before) }

  match self {
    :raise => chart.raise(tile)
    :dig => chart.dig(tile)
    :turn_beach => chart.turn_beach(tile)
    :add_beach if chart.has_extra_beach(tile) => chart.remove_beach(tile)
    :add_beach => chart.add_beach(tile)
  }

  chart
}

spec fn changes_no_other_land(before: Chart, after: Chart, tile: Tile) -> Bool {
  every other: Tile {
    other == tile or after.land.has(other) == before.land.has(other)
  }
}

// Whether the tool is Dig, and the village's island has no tile but this one.
spec fn Tool.digs_last_tile(self, before: Chart, village: Village, tile: Tile) -> Bool {
  self is :dig and every other: Tile { other == tile or not before.land.joins(village.home, other) }
}

// The village is still there, and has lost an extra beach only by Add beach, or by its being
// stranded.
spec fn Tool.spares_beaches(self, was: Village, after: Chart, tile: Tile) -> Bool {
  any village in after.villages {
    village.people == was.people and every beach in was.extra_beaches {
      village.extra_beaches.has(beach)
        or (self is :add_beach and beach == tile)
        or not is_offshore(after.land, village.home, beach)
    }
  }
}

// If the tile was dug from the village's island, the village is on a piece of that island that's at
// least as large as any other.
spec fn keeps_a_largest_piece(was: Village, before: Chart, after: Chart, dug: Tile) -> Bool {
  every other: Tile {
    if other != dug and before.land.joins(dug, was.home) and before.land.joins(dug, other) {
      any village in after.villages {
        village.people == was.people
          and before.land.joins(dug, village.home)
          and after.land.tiles_joined_to(village.home).size
            >= after.land.tiles_joined_to(other).size
      }
    }
  }
}

// The tiles that a drag enters, in order, since a quick one skips many between two events.
pub fn tiles_entered(from: Point, to: Point) -> List<Tile> {
  steps = (from.distance_to(to) * 4.0).ceil().to_int_clamped(1, 1000)
  var tiles = List<Tile>()
  for step in 1..=steps {
    tile = from.toward(to, F64(step) / F64(steps)).tile() else continue
    if tile != from.tile() and tile != tiles.last() { tiles.push(tile) }
  }

  tiles
}
