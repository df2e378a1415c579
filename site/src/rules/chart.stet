// The map that the player edits: the land, and the villages that stand on it.
import ./grid { Direction, Point, Tile, nearest_to }
import ./land { Land }
import ./people { Culture, People }

// Anything smaller stays a bare rock, which steers bottles and doesn't catch them.
pub const tiles_to_settle = 4

const most_extra_beaches = 2

// Its first beach is on the coast that it faces. Each extra one is a tile of water, oldest first.
pub data Village { people: People, home: Tile, facing: Direction, extra_beaches: List<Tile> = [] }

pub type Beach = first | extra(Tile)

pub fn Village.beaches(self) -> List<Beach> {
  claim result.size == 1 + @extra_beaches.size and result[0] == :first
  claim every i, tile in @extra_beaches { result[i + 1] == :extra(tile) }

  [Beach.first] + @extra_beaches.map(tile => Beach.extra(tile))
}

// The tile of land that the first beach launches from.
fn Village.first_shore(self, land: Land) -> Tile { land.coast_toward(@home, @facing) }

// The way from a tile of water to the village's island. This is none unless they share a side.
pub fn Village.shore_from(self, land: Land, tile: Tile) -> Direction? {
  claim (result is not none) == is_offshore(land, @home, tile)

  if land.has(tile) { return none }
  Direction.all.first_where(side => tile.toward(side) is some(shore) and land.joins(shore, @home))
}

pub spec fn is_offshore(land: Land, home: Tile, tile: Tile) -> Bool {
  not land.has(tile) and any shore: Tile { shore.is_beside(tile) and land.joins(shore, home) }
}

// The village without the extra beaches that a change to the land has stranded.
fn Village.left_by(self, land: Land) -> Village {
  claim every tile: Tile {
    result.extra_beaches.has(tile) == (@extra_beaches.has(tile) and is_offshore(land, @home, tile))
  }

  extra_beaches = @extra_beaches.filter(tile => @shore_from(land, tile) is not none)
  Village { ..self, extra_beaches }
}

pub spec fn lives_in(villages: [Village], people: People) -> Bool {
  any village in villages { village.people == people }
}

pub table Refusal | reason: Str {
  on_rim          | "That's too near the edge of the world to build on."
  bridge          | "That would join two villages, and then who would write?"
  out_of_land     | "You're out of land. Dig some up to use it again."
  no_land         | "This puzzle allows no new land."
  bedrock         | "That land was here before you, and can't be dug up."
  old_beach       | "That village likes its beach where it is."
  no_village      | "Pick an island with a village to move its beach."
  no_beaches      | "This puzzle allows no extra beaches."
  out_of_beaches  | "You're out of beaches. Remove one to use it again."
  dry_land        | "That's land. A beach goes on the water beside it."
  first_beach     | "A village's first beach already launches from there."
  no_shore        | "A beach needs water that shares a side with a village's island."
  shared_shore    | "That water is beside more than one village, and they won't share a beach."
  three_beaches   | "That village has three beaches, which is all that it can keep."
}

pub type Chart { pub readonly land: Land, pub readonly villages: List<Village> = [] }
  // This is true of every chart, so no edit, Undo or reload can break it.
  claim every village in @villages {
    village.extra_beaches.size <= 2
      and every tile in village.extra_beaches { is_offshore(@land, village.home, tile) }
  }

pub fn Chart.new(take land: Land) -> Chart { Chart { land } }

pub fn Chart.add_village(edit self, people: People, home: Tile, facing: Direction) {
  @villages.push(Village { people, home, facing })
}

// The village on the island that this tile is part of.
pub fn Chart.village_at(self, tile: Tile) -> Village? {
  @villages.first_where(village => @land.joins(tile, village.home))
}

// Whether the two charts differ in nothing but their beaches.
pub fn Chart.has_shores_of(self, other: Chart) -> Bool {
  @land == other.land and @homes() == other.homes()
}

fn Chart.homes(self) -> List<(People, Tile)> {
  @villages.map(village => (village.people, village.home))
}

// Every beach, in the order that they write.
pub fn Chart.beaches(self) -> List<(Village, Beach)> {
  claim every pair in result { @villages.has(pair.0) and pair.0.beaches().has(pair.1) }
  claim every village in @villages {
    every beach in village.beaches() { result.has((village, beach)) }
  }

  @villages.flat_map(village => village.beaches().map(beach => (village, beach)))
}

// Where a beach's bottles are dropped in the water.
pub fn Chart.launch_point(self, village: Village, beach: Beach) -> Point {
  match beach {
    :first => village.first_shore(@land).center() + village.facing.step()
    :extra(tile) => tile.center()
  }
}

pub fn Chart.raise(edit self, tile: Tile) {
  claim if fails { identical(self, old self) } else { @land.has(tile) }

  if tile.is_on_rim() { fail Refusal.on_rim }
  var raised = @land
  raised.raise(tile)
  if @villages.count(village => raised.joins(tile, village.home)) > 1 { fail Refusal.bridge }
  @villages = @villages.map(village => village.left_by(raised))
  @land = raised
}

// The island's village keeps a largest piece of what's left. It moves to the nearest tile of one
// unless it's on one already, and leaves with the last tile.
pub fn Chart.dig(edit self, tile: Tile) {
  island = @land.tiles_joined_to(tile)
  @land = @land.without(tile)
  kept = @land.on_largest_islands(island.filter(other => other != tile))
  @villages = @villages.filter_map(village => {
    must_move = island.has(village.home) and not kept.has(village.home)
    home = if must_move { try nearest_to(village.home.center(), kept) } else { village.home }
    some(Village { ..village, home }.left_by(@land))
  })
}

pub fn Chart.turn_beach(edit self, tile: Tile) {
  claim @has_shores_of(old self)

  index =
    @villages.find_where(village => @land.joins(tile, village.home)) else fail Refusal.no_village
  @villages[index].facing = @villages[index].facing.turned()
}

pub fn Chart.has_extra_beach(self, tile: Tile) -> Bool {
  @villages.any(village => village.extra_beaches.has(tile))
}

pub fn Chart.owner_of_extra_beach(self, tile: Tile) -> People? {
  @villages.first_where(village => village.extra_beaches.has(tile))?.people
}

pub fn Chart.add_beach(edit self, tile: Tile) {
  claim @has_shores_of(old self)
  claim if fails { identical(self, old self) } else { @has_extra_beach(tile) }

  if @land.has(tile) { fail Refusal.dry_land }
  index = @villages.find_where(village => village.shore_from(@land, tile) is not none)
    else fail Refusal.no_shore
  if @villages.count(village => village.shore_from(@land, tile) is not none) > 1 {
    fail Refusal.shared_shore
  }

  if @villages.any(village => village.first_shore(@land).toward(village.facing) == tile) {
    fail Refusal.first_beach
  }

  if @villages[index].extra_beaches.size >= most_extra_beaches { fail Refusal.three_beaches }
  @villages[index].extra_beaches.push(tile)
}

// Gives the village at `home` back a beach, if it has room for one and the tile is free water
// beside its island. That's all that a beach needs to last, and less than a new one needs.
pub fn Chart.restore_beach(edit self, home: Tile, tile: Tile) {
  claim @has_shores_of(old self)

  index = @villages.find_where(village => village.home == home) else return
  is_free = @villages[index].shore_from(@land, tile) is not none and not @has_extra_beach(tile)
  if is_free and @villages[index].extra_beaches.size < most_extra_beaches {
    @villages[index].extra_beaches.push(tile)
  }
}

pub fn Chart.remove_beach(edit self, tile: Tile) {
  claim @has_shores_of(old self) and not @has_extra_beach(tile)

  @villages = @villages.map(village => Village {
    ..village,
    extra_beaches: village.extra_beaches.filter(other => other != tile),
  })
}

// A sea has room for one village of each culture.
pub fn Chart.is_full(self) -> Bool { @villages.size >= Culture.all.size }

// Founds a village on each empty island that's large enough, until the sea is full. The
// newcomers are numbered from `next_number` on.
pub fn Chart.settle(edit self, edit next_number: Int) {
  claim next_number >= old next_number and @land == old @land
  claim every village in @villages {
    (old @villages).has(village) or old next_number <= village.people.number < next_number
  }

  for tile in @land.tiles() {
    if @is_full() or @village_at(tile) is not none { continue }
    island = @land.tiles_joined_to(tile)
    if island.size < tiles_to_settle { continue }

    settlers = @first_newcomers(next_number) else return
    @villages.push(found_village(settlers, island))
    next_number = Int(settlers.number) + 1
  }
}

// This is none if the numbers have run out, which takes a save that was edited by hand.
fn Chart.first_newcomers(self, from: Int) -> People? {
  for skipped in 0..Culture.all.size {
    people = People { number: try Size.of(from + skipped) }
    if not @has_culture(people.culture()) { return people }
  }

  none
}

fn Chart.has_culture(self, culture: Culture) -> Bool {
  @villages.any(village => village.people.culture() == culture)
}

// Settlers build in the middle of their island, and face the middle of the sea.
fn found_village(people: People, island: [Tile]) -> Village {
  var middle = Point {}
  for tile in island { middle += tile.center() / F64(island.size) }
  home = nearest_to(middle, island) else panic("an island has land")
  facing = Direction.all.min_by(way => (home.center() + way.step()).distance_to(grid.middle))
  Village { people, home, facing: facing else panic("there are four directions") }
}
