// Knows the second half of a double click on a button that has gone, which mustn't reach the sea.
import browser
import ./rules/grid { Point }

// A press this soon after a click, and this near it, is the rest of a double click.
const longest_gap_ms = 500.0
const furthest_pixels = 10.0

data ButtonClick { button: Element, in_window: Point, time_stamp: F64 }

var last_button_click: ButtonClick? = none

// This hears every button, including those of Stet's dialogs and toasts, before it can be removed.
pub fn watch_buttons() {
  document.on_click(event => {
    button = event.target_element?.closest("button") else return

    // A click that's made with a key has no place.
    if event.detail == 0 { return }
    point = Point { x: event.client_x, y: event.client_y }
    @last_button_click = ButtonClick {
      button,
      in_window: point,
      time_stamp: window.performance.now(),
    }
  }, capture: true)
}

pub fn was_meant_for_a_button(event: PointerEvent) -> Bool {
  click = @last_button_click else return false
  point = Point { x: event.client_x, y: event.client_y }
  event.time_stamp - click.time_stamp <= longest_gap_ms
    and point.distance_to(click.in_window) <= furthest_pixels
    and not click.button.check_visibility()
}
