// What a level lets the player do. A puzzle allows only so much new land and so many extra beaches.
// The land that it began with can't be dug, and Move beach won't turn the beaches that it began
// with, though they follow their coasts when land is raised there.
import ./chart { Chart, Refusal, Village, tiles_to_settle }
import ./grid { Tile }
import ./level { Level, Puzzle }
import ./tools { Tool }

// `given` is the chart that the level began with.
pub data Limits { given: Chart, puzzle: Puzzle? }

pub fn Limits.new(level: Level) -> Limits {
  Limits { given: level.first_chart(), puzzle: level.puzzle }
}

// The most that can be made of the land that a level allows. Rocks are too small for settlers.
pub type NewLand = nothing | rocks | islands

pub fn Limits.new_land(self) -> NewLand {
  limit = @puzzle?.tile_limit else return :islands
  if limit == 0 { :nothing } else if limit < tiles_to_settle { :rocks } else { :islands }
}

pub fn Limits.allows_land(self) -> Bool { @new_land() is not :nothing }

pub fn Limits.allows_beaches(self) -> Bool { @puzzle?.beach_limit != 0 }

// This is none outside a puzzle.
pub fn Limits.land_left(self, chart: Chart) -> Int? {
  (try @puzzle).tile_limit + @given.land.tiles().size - chart.land.tiles().size
}

// This is none outside a puzzle.
pub fn Limits.beaches_left(self, chart: Chart) -> Int? {
  (try @puzzle).beach_limit - chart.villages.sum(village => Int(village.extra_beaches.size))
}

// The tiles that the player has spent in a puzzle, and can dig up to use again.
pub fn Limits.spent_tiles(self, chart: Chart) -> List<Tile> {
  if @puzzle is none { return [] }
  chart.land.tiles().filter(tile => not @given.land.has(tile))
}

// The chart as it would be after the tool was used. It fails with a Refusal.
pub fn Limits.edited(self, chart: Chart, tool: Tool, tile: Tile) -> Chart {
  claim if succeeds and @land_left(result) is some(left) { left >= 0 }
  claim if succeeds and @puzzle is some(puzzle) {
    result.land.tiles().size <= @given.land.tiles().size + puzzle.tile_limit
  }

  claim if succeeds and @puzzle is some(puzzle) {
    result.villages.sum(village => Int(village.extra_beaches.size)) <= puzzle.beach_limit
  }

  if @refusal_of(chart, tool, tile) is some(refusal) { fail refusal }
  changed = tool.used_on(copy chart, tile)
  if @land_left(changed) is some(spare) and spare < 0 { fail Refusal.out_of_land }
  if @beaches_left(changed) is some(spare) and spare < 0 { fail Refusal.out_of_beaches }
  changed
}

// What a puzzle forbids, however much the player has left to spend.
fn Limits.refusal_of(self, chart: Chart, tool: Tool, tile: Tile) -> Refusal? {
  if @puzzle is none { return none }
  match tool {
    :raise if not @allows_land() => :no_land
    :add_beach if not @allows_beaches() => :no_beaches
    :dig if @given.land.has(tile) => :bedrock
    :turn_beach if @began_with(try chart.village_at(tile)) => :old_beach
    else => none
  }
}

fn Limits.began_with(self, village: Village) -> Bool {
  @given.villages.any(first => first.people == village.people)
}

// Whether Add beach would put a new beach on this tile.
pub fn Limits.accepts_beach(self, chart: Chart, tile: Tile) -> Bool {
  edited = @edited(chart, :add_beach, tile) catch _ { return false }
  edited.has_extra_beach(tile)
}

// A site is a tile that would accept a beach.
pub fn Limits.beach_sites(self, chart: Chart) -> List<Tile> {
  grid.all_tiles.filter(tile => @accepts_beach(chart, tile))
}

// Gives the village at `home` back a beach from a save, if play could have left it there.
pub fn Limits.restore_beach(self, edit chart: Chart, home: Tile, tile: Tile) {
  claim chart.has_shores_of(old chart)

  // On the open sea, a beach can last on a tile that would now refuse one, since another island may
  // come alongside or a first beach move onto it. In a puzzle that allows beaches, the land and the
  // first beaches never change, so a tile that refuses a beach has never had one.
  if @puzzle is not none and not @accepts_beach(chart, tile) { return }
  chart.restore_beach(home, tile)
}
