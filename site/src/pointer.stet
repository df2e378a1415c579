// Which point of the sea a mouse or a finger means, even if the sea moves under it.
import browser
import ./rules/grid { Point }

// Where a press began, in tiles and in the window, and how many tiles there were to a pixel.
data Click { on_sea: Point, in_window: Point, scale: F64 }

// By pointer, the presses that haven't yet been let go or dragged off their first tile.
var clicks = Map<Int, Click>()

fn scale_of(event: PointerEvent) -> F64 { F64(grid.columns) / event.width }

fn on_sea(event: PointerEvent) -> Point { Point { x: event.x, y: event.y } * scale_of(event) }

fn in_window(event: PointerEvent) -> Point { Point { x: event.client_x, y: event.client_y } }

// These three take the sea's events, and say which point of it is meant.
pub fn press(event: PointerEvent) -> Point {
  @clicks[event.id] = Click {
    on_sea: on_sea(event),
    in_window: in_window(event),
    scale: scale_of(event),
  }

  on_sea(event)
}

// An edit can scroll the page while the button is down, which mustn't turn a click into a drag.
pub fn follow(event: PointerEvent) -> Point {
  click = @clicks.get(event.id) else return on_sea(event)
  on_unmoved_sea = click.on_sea + (in_window(event) - click.in_window) * click.scale
  if on_unmoved_sea.tile() == click.on_sea.tile() { return on_unmoved_sea }
  forget(event)
  on_sea(event)
}

pub fn release(event: PointerEvent) -> Point {
  point = follow(event)
  forget(event)
  point
}

pub fn forget(event: PointerEvent) { _ = @clicks.swap_remove(event.id) }
