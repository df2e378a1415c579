// The player's hand: the tool that it holds, where it points, and the stroke that it's making.
import extra/undo
import ./play
import ./rules/chart { Chart, Refusal }
import ./rules/grid { Direction, Point, Tile }
import ./rules/tools { Tool }
import ./rules/waters { Forecast }
import ./words

// A stroke keeps the tool and the pointer that began it, and is undone as one step.
data Stroke { tool: Tool, pointer: Int, reached: Point, before: Chart }

const keyboard_pointer = -1

pub var tool = Tool.raise
pub var cursor: Tile? = none
var stroke: Stroke? = none
var refusal: Refusal? = none
var history = undo.History<Chart>.new(max_steps: 200)

// The tile of a beach that has just been added, until the player moves on.
var new_beach: Tile? = none

pub live can_undo = @history.can_undo()
pub live can_redo = @history.can_redo()
pub live was_refused = @refusal is not none

// Fingers can't point, so with Add beach a press only aims, and the tool is used on letting go.
live is_aiming = @stroke?.tool == :add_beach
live is_drawing = @stroke is not none and not @is_aiming

// The tracks as they'd be if the tool were used at the cursor.
live tried = try_at_cursor()
pub live preview = @tried else List<Forecast>()

live builder = play.chart.villages.first_where(village => {
  @new_beach is some(tile) and village.extra_beaches.has(tile)
})?.people

pub live remark: Text = @refusal?.reason
  else @builder.map(people => words.new_beach(people, play.names))
  else words.changes(play.forecasts, @tried else play.forecasts, play.names)

// The tiles to mark, which are those that would accept a beach.
pub live beach_sites = grid.all_tiles.filter(tile => {
  @tool is :add_beach and play.limits.accepts_beach(play.chart, tile)
})

fn try_at_cursor() -> List<Forecast>? {
  if @is_drawing { return none }
  used = if @is_aiming { Tool.add_beach } else { @tool }
  edited = play.limits.edited(play.chart, used, try @cursor) catch _ { return none }
  if edited == play.chart { none } else { play.forecasts_for(edited) }
}

// Call this before another game takes this one's place.
pub fn reset() {
  finish_stroke()
  @history.clear()
  choose(:raise)
}

pub fn choose(chosen: Tool) {
  @tool = chosen
  @refusal = none
  move_on()
}

// Call this when the player does anything but point.
pub fn move_on() { @new_beach = none }

pub fn point_at(tile: Tile?) {
  if tile != @cursor and tile is not none and @stroke is none { @refusal = none }
  if tile != @new_beach and tile is not none { move_on() }
  @cursor = tile
}

// A second finger that leaves the sea mustn't spoil the first one's aim.
pub fn look_away() {
  if not @is_aiming { point_at(none) }
}

pub fn press(used: Tool, pointer: Int, point: Point) {
  if @stroke is some(other) and other.pointer != pointer { return }
  finish_stroke()
  @refusal = none
  move_on()
  @stroke = Stroke { tool: used, pointer, reached: point, before: play.chart }
  if @is_aiming { point_at(point.tile()) } else { apply(used, [point.tile() else return]) }
}

pub fn move(pointer: Int, point: Point) {
  held = @stroke else return point_at(point.tile())
  if held.pointer != pointer { return }
  point_at(point.tile())
  if held.tool is :raise | :dig { apply(held.tool, tools.tiles_entered(held.reached, point)) }
  @stroke = Stroke { ..held, reached: point }
}

// The tile is none if the pointer was let go off the sea, or its touch was cancelled.
pub fn release(pointer: Int, tile: Tile?) {
  if @stroke?.pointer != pointer { return }
  if @is_aiming and tile is some(chosen) {
    apply(:add_beach, [chosen])
    if play.chart.has_extra_beach(chosen) { @new_beach = chosen }
  }

  finish_stroke()
}

// Settlers wait for the end of a stroke, so that they build in the middle of the finished island.
fn finish_stroke() {
  held = @stroke.take() else return
  if held.before == play.chart { return }
  play.settle()
  @history.record(held.before)
}

fn apply(used: Tool, tiles: [Tile]) {
  var edited = play.chart
  for tile in tiles {
    edited = play.limits.edited(edited, used, tile) catch reason {
      @refusal = reason
      continue
    }
  }

  if edited != play.chart { play.reshape(edited) }
}

pub fn move_cursor(direction: Direction) {
  tile = @cursor else return point_at(grid.middle.tile())
  point_at(tile.toward(direction) else tile)
}

pub fn use_at_cursor() {
  press(@tool, keyboard_pointer, (@cursor else return).center())
  release(keyboard_pointer, @cursor)
}

pub fn step_back() { travel(chart => @history.undo(edit chart)) }

pub fn step_forward() { travel(chart => @history.redo(edit chart)) }

fn travel(step: fn(edit Chart) -> Bool) {
  finish_stroke()
  @refusal = none
  var chart = copy play.chart
  if step(edit chart) { play.reshape(chart) }
}
