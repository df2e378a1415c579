// The player's hand: the tool that it holds, where it points, and the stroke that it's making.
import extra/undo
import ./notice
import ./play
import ./rules/chart { Chart }
import ./rules/grid { Direction, Point, Tile }
import ./rules/tools { Tool }
import ./rules/waters { Forecast }

// A stroke keeps the tool and the pointer that began it, and is undone as one step.
data Stroke { tool: Tool, pointer_id: Int, reached: Point, before: Chart }

// Enter and the space bar make strokes too, under an id that no mouse or finger has.
const keyboard_id = -1

pub var tool = Tool.raise
pub var cursor: Tile? = none
var stroke: Stroke? = none
var history = undo.History<Chart>.new(max_steps: 200)

pub live can_undo = @history.can_undo()
pub live can_redo = @history.can_redo()

// Fingers can't point, so with Add beach a press only aims, and the tool is used on letting go.
live is_aiming = @stroke?.tool == :add_beach
live is_drawing = @stroke is not none and not @is_aiming

// The tracks as they'd be if the tool were used at the cursor, or none if that would change
// nothing.
pub live preview = try_at_cursor()

// The sites that the sea shows, which is none of them unless Add beach is picked.
pub live beach_sites = if @tool is :add_beach {
  play.limits.beach_sites(play.chart)
} else {
  List<Tile>()
}

fn try_at_cursor() -> List<Forecast>? {
  if @is_drawing { return none }
  used = if @is_aiming { Tool.add_beach } else { @tool }
  edited = play.limits.edited(play.chart, used, try @cursor) catch _ { return none }
  if edited == play.chart { none } else { play.forecasts_for(edited) }
}

// Call this before another game takes this one's place.
pub fn reset() {
  finish_stroke()
  @history.clear()
  choose(:raise)
}

pub fn choose(chosen: Tool) {
  @tool = chosen
  notice.dismiss_on(:pick_tool)
}

pub fn point_at(tile: Tile?) {
  if tile is some(next) and @stroke is none { notice.dismiss_on(:point(@cursor, next)) }
  @cursor = tile
}

// A second finger that leaves the sea mustn't spoil the first one's aim.
pub fn look_away() {
  if not @is_aiming { point_at(none) }
}

pub fn press(used: Tool, pointer_id: Int, point: Point) {
  if @stroke is some(other) and other.pointer_id != pointer_id { return }
  finish_stroke()
  notice.dismiss_on(:press_on_sea)
  @stroke = Stroke { tool: used, pointer_id, reached: point, before: play.chart }
  if @is_aiming { point_at(point.tile()) } else { apply(used, [point.tile() else return]) }
}

pub fn move(pointer_id: Int, point: Point) {
  held = @stroke else return point_at(point.tile())
  if held.pointer_id != pointer_id { return }
  point_at(point.tile())
  if held.tool is :raise | :dig { apply(held.tool, tools.tiles_entered(held.reached, point)) }
  @stroke = Stroke { ..held, reached: point }
}

// The tile is none if the pointer was let go off the sea, or its touch was cancelled.
pub fn release(pointer_id: Int, tile: Tile?) {
  if @stroke?.pointer_id != pointer_id { return }
  if @is_aiming and tile is some(chosen) {
    apply(:add_beach, [chosen])
    if play.chart.owner_of_extra_beach(chosen) is some(owner) {
      notice.show(:new_beach(owner, chosen))
    }
  }

  finish_stroke()
}

// Settlers wait for the end of a stroke, so that they build in the middle of the finished island.
fn finish_stroke() {
  held = @stroke.take() else return
  if held.before == play.chart { return }
  play.settle()
  @history.record(held.before)
}

fn apply(used: Tool, tiles: [Tile]) {
  var edited = play.chart
  for tile in tiles {
    edited = play.limits.edited(edited, used, tile) catch reason {
      notice.show(:refusal(reason))
      continue
    }
  }

  if edited != play.chart { play.reshape(edited) }
}

pub fn move_cursor(direction: Direction) {
  tile = @cursor else return point_at(grid.middle.tile())
  point_at(tile.toward(direction) else tile)
}

pub fn use_at_cursor() {
  press(@tool, keyboard_id, (@cursor else return).center())
  release(keyboard_id, @cursor)
}

pub fn step_back() { travel(chart => @history.undo(edit chart)) }

pub fn step_forward() { travel(chart => @history.redo(edit chart)) }

fn travel(step: fn(edit Chart) -> Bool) {
  finish_stroke()
  notice.dismiss_on(:undo_or_redo)
  var chart = copy play.chart
  if step(edit chart) { play.reshape(chart) }
}
