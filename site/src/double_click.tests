import test_tabs { BrowserTab, css, wait }
import ./helpers { drag, is_water, open_paused, point_at, remark, saved_sea }
import ./rules/saved { SavedVillage }

with test_tabs

fn bring_up(tab: BrowserTab, button: Str) {
  match button {
    "Back to the sea" => tab.click("How to play")
    "Play here" => {
      helpers.open_sea().close()
      wait(500ms)
    }
    "Dismiss" => {
      // The message about a damaged save stays up, and in a small window it's over the sea.
      tab.resize(600, 600)
      tab.store(:local, helpers.save_key, "damaged", is_heard: false)
      tab.reload()
    }
    else => tab.click("Start over")
  }

  wait(500ms)
}

fn click_again(tab: BrowserTab) {
  tab.pointer_down()
  tab.pointer_up()
}

test "a double click on a button over the sea raises no land, and a click a second later does" {
  set_time_limit(3m)
  tab = open_paused()
  tab.resize(1920, 1080)
  untouched = saved_sea(tab).land
  button = each("Wash it away", "Back to the sea", "Play here")
  bring_up(tab, button)
  tab.click(button)
  wait(250ms)
  click_again(tab)
  expect saved_sea(tab).land == untouched and tab.is_disabled("Undo")
  wait(1s)
  click_again(tab)
  expect saved_sea(tab).land != untouched
}

// The point is in the window.
fn press_at(tab: BrowserTab, target: Str, x: F64, y: F64, is_finger: Bool) {
  box = tab.bounding_box(target)
  if is_finger {
    tab.finger_down(target, x - box.x, y - box.y)
    tab.finger_up()
  } else {
    tab.point_at(target, x - box.x, y - box.y)
    click_again(tab)
  }
}

test "after any button has gone, just the presses within half a second and 10 pixels use no tool" {
  set_time_limit(5m)
  tab = open_paused()
  tab.resize(1920, 1080)
  button = each("Wash it away", "Cancel", "Back to the sea", "Play here", "Dismiss")
  is_finger = each(false, true)
  for (delay, across, down) in [
    (0ms, 6.0, -8.0),
    (480ms, -9.0, 0.0),
    (520ms, 0.0, 0.0),
    (0ms, 8.0, 8.0),
  ] {
    bring_up(tab, button)
    box = tab.bounding_box(button)
    (x, y) = ((box.x + box.width / 2.0).round(), (box.y + box.height / 2.0).round())
    press_at(tab, button, x, y, is_finger)
    wait(delay)

    // Wherever Move beach is used, it either turns a beach or is refused.
    tab.press("3")
    press_at(tab, css(".sea"), x + across, y + down, is_finger)
    was_used = tab.is_enabled("Undo") or tab.count(css(".refused")) > 0
    expect was_used == (delay > 500ms or across * across + down * down > 100.0)
    tab.press("ctrl+z")
  }
}

test "a press on the sea uses its tool, just after a click on a button beside it that stays" {
  tab = open_paused()
  tab.resize(360, 740)
  (button, sea) = (tab.bounding_box("Start over"), tab.bounding_box(css(".sea")))
  (x, y) = (button.x + 20.0, button.y + button.height - 2.0)
  expect sea.y + 1.0 - y < 9.0
  press_at(tab, "Start over", x, y, false)
  tab.press("escape")
  press_at(tab, css(".sea"), x, sea.y + 1.0, false)
  expect remark(tab) == "That's too near the edge of the world to build on."
}

test "a click far from a button that has just gone raises its tile" {
  tab = open_paused()
  bring_up(tab, "Wash it away")
  tab.click("Wash it away")
  drag(tab, [(2, 2)])
  expect not is_water(tab, 2, 2)
}

test "a double click with Move beach turns a beach twice" {
  tab = open_paused()
  tab.click("Move beach")
  point_at(tab, 16, 5)
  tab.double_click(css(".sea"))
  expect saved_sea(tab).villages[0] == SavedVillage { people: 0, x: 16, y: 5, facing: :west }
}
