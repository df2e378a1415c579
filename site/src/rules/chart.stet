// The map that the player edits: the land, and the villages that stand on it.
import ./grid { Direction, Point, Tile, nearest_to }
import ./land { Land }
import ./people { Culture, People }

// Anything smaller stays a bare rock, which steers bottles and doesn't catch them.
pub const tiles_to_settle = 4

pub data Village { people: People, home: Tile, facing: Direction }

pub spec fn lives_in(villages: [Village], people: People) -> Bool {
  any village in villages { village.people == people }
}

pub table Refusal | reason: Str {
  on_rim          | "That's too near the edge of the world to build on."
  bridge          | "That would join two villages, and then who would write?"
  out_of_land     | "You're out of land. Dig some up to use it again."
  bedrock         | "That land was here before you, and can't be dug up."
  old_beach       | "That village likes its beach where it is."
  no_village      | "Pick an island with a village to move its beach."
}

pub data Chart { land: Land, villages: List<Village> = [] }

// The village on the island that this tile is part of.
pub fn Chart.village_at(self, tile: Tile) -> Village? {
  @villages.first_where(village => @land.joins(tile, village.home))
}

// Whether the two charts differ in nothing but their beaches.
pub fn Chart.has_shores_of(self, other: Chart) -> Bool {
  @land == other.land and @homes() == other.homes()
}

fn Chart.homes(self) -> List<(People, Tile)> {
  @villages.map(village => (village.people, village.home))
}

// A beach is the island's last tile in the direction that its village faces.
pub fn Chart.beach(self, village: Village) -> Tile {
  var beach = village.home, tile = village.home
  while tile.toward(village.facing) is some(next) {
    if @land.joins(next, village.home) { beach = next }
    tile = next
  }

  beach
}

// Where a village's bottles are dropped in the water.
pub fn Chart.launch_point(self, village: Village) -> Point {
  @beach(village).center() + village.facing.step()
}

pub fn Chart.raise(edit self, tile: Tile) {
  claim if fails { identical(self, old self) } else { @land.has(tile) }

  if tile.is_on_rim() { fail Refusal.on_rim }
  var raised = @land
  raised.raise(tile)
  if @villages.count(village => raised.joins(tile, village.home)) > 1 { fail Refusal.bridge }
  @land = raised
}

// A village whose ground is dug up moves to the nearest tile of its island, or leaves with the
// last.
pub fn Chart.dig(edit self, tile: Tile) {
  rest = @land.tiles_joined_to(tile).filter(other => other != tile)
  @land = @land.without(tile)
  @villages = @villages.filter_map(village => {
    if village.home != tile { return some(village) }
    some(Village { ..village, home: try nearest_to(tile.center(), rest) })
  })
}

pub fn Chart.turn_beach(edit self, tile: Tile) {
  claim @has_shores_of(old self)

  index =
    @villages.find_where(village => @land.joins(tile, village.home)) else fail Refusal.no_village
  @villages[index].facing = @villages[index].facing.turned()
}

// A sea has room for one village of each culture.
pub fn Chart.is_full(self) -> Bool { @villages.size >= Culture.all.size }

// Founds a village on each empty island that's large enough, until the sea is full. The
// newcomers are numbered from `next_number` on.
pub fn Chart.settle(edit self, edit next_number: Int) {
  claim next_number >= old next_number and @land == old @land
  claim every village in @villages {
    (old @villages).has(village) or old next_number <= village.people.number < next_number
  }

  for tile in @land.tiles() {
    if @is_full() or @village_at(tile) is not none { continue }
    island = @land.tiles_joined_to(tile)
    if island.size < tiles_to_settle { continue }

    settlers = @first_newcomers(next_number) else return
    @villages.push(found_village(settlers, island))
    next_number = Int(settlers.number) + 1
  }
}

// This is none if the numbers have run out, which takes a save that was edited by hand.
fn Chart.first_newcomers(self, from: Int) -> People? {
  for skipped in 0..Culture.all.size {
    people = People { number: try Size.of(from + skipped) }
    if not @has_culture(people.culture()) { return people }
  }

  none
}

fn Chart.has_culture(self, culture: Culture) -> Bool {
  @villages.any(village => village.people.culture() == culture)
}

// Settlers build in the middle of their island, and face the middle of the sea.
fn found_village(people: People, island: [Tile]) -> Village {
  var middle = Point {}
  for tile in island { middle += tile.center() / F64(island.size) }
  home = nearest_to(middle, island) else panic("an island has land")
  facing = Direction.all.min_by(way => (home.center() + way.step()).distance_to(grid.middle))
  Village { people, home, facing: facing else panic("there are four directions") }
}
