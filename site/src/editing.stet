// The player's hand: the tool that it holds, where it points, and the stroke that it's making.
import extra/undo
import ./play
import ./rules/chart { Chart, Refusal }
import ./rules/grid { Direction, Point, Tile }
import ./rules/tools { Tool }
import ./rules/waters { Forecast }
import ./words

// A stroke keeps the tool and the pointer that began it, and is undone as one step.
data Stroke { tool: Tool, pointer: Int, reached: Point, before: Chart }

const keyboard_pointer = -1

pub var tool = Tool.raise
pub var cursor: Tile? = none
var stroke: Stroke? = none
var refusal: Refusal? = none
var history = undo.History<Chart>.new(max_steps: 200)

pub live can_undo = @history.can_undo()
pub live can_redo = @history.can_redo()
pub live was_refused = @refusal is not none

// The tracks as they'd be if the tool were used at the cursor.
pub live preview = try_at_cursor() else List<Forecast>()

pub live remark: Text = @refusal?.reason else words.changes(play.forecasts, @preview)

fn try_at_cursor() -> List<Forecast>? {
  if @stroke is not none { return none }
  edited = play.limits.edited(play.chart, @tool, try @cursor) catch _ { return none }
  if edited == play.chart { none } else { play.forecasts_for(edited) }
}

// Call this before another game takes this one's place.
pub fn reset() {
  finish_stroke()
  @history.clear()
  choose(:raise)
}

pub fn choose(chosen: Tool) {
  @tool = chosen
  @refusal = none
}

pub fn point_at(tile: Tile?) {
  if tile != @cursor and tile is not none and @stroke is none { @refusal = none }
  @cursor = tile
}

pub fn press(used: Tool, pointer: Int, point: Point) {
  if @stroke is some(other) and other.pointer != pointer { return }
  finish_stroke()
  @refusal = none
  @stroke = Stroke { tool: used, pointer, reached: point, before: play.chart }
  apply(used, [point.tile() else return])
}

pub fn move(pointer: Int, point: Point) {
  held = @stroke else return point_at(point.tile())
  if held.pointer != pointer { return }
  point_at(point.tile())
  if held.tool is not :turn_beach { apply(held.tool, tools.tiles_entered(held.reached, point)) }
  @stroke = Stroke { ..held, reached: point }
}

pub fn release(pointer: Int) {
  if @stroke?.pointer == pointer { finish_stroke() }
}

// Settlers wait for the end of a stroke, so that they build in the middle of the finished island.
fn finish_stroke() {
  held = @stroke.take() else return
  if held.before == play.chart { return }
  play.settle()
  @history.record(held.before)
}

fn apply(used: Tool, tiles: [Tile]) {
  var edited = play.chart
  for tile in tiles {
    edited = play.limits.edited(edited, used, tile) catch reason {
      @refusal = reason
      continue
    }
  }

  if edited != play.chart { play.reshape(edited) }
}

pub fn move_cursor(direction: Direction) {
  tile = @cursor else return point_at(grid.middle.tile())
  point_at(tile.toward(direction) else tile)
}

pub fn use_at_cursor() {
  press(@tool, keyboard_pointer, (@cursor else return).center())
  release(keyboard_pointer)
}

pub fn step_back() { travel(chart => @history.undo(edit chart)) }

pub fn step_forward() { travel(chart => @history.redo(edit chart)) }

fn travel(step: fn(edit Chart) -> Bool) {
  finish_stroke()
  @refusal = none
  var chart = copy play.chart
  if step(edit chart) { play.reshape(chart) }
}
