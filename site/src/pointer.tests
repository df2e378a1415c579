import random
import test_tabs { BrowserTab, css, wait }
import ./helpers { add_beaches, drag, is_water, open_paused, pixels, point_at, saved_sea }
import ./rules/grid { Column, Row }
import ./rules/saved { SavedVillage }

with test_tabs

// No hand is quite still, so this moves the pointer a pixel from where it went down in the window.
fn click_while(tab: BrowserTab, x: Int, y: Int, upset: fn()) {
  point_at(tab, x, y)
  (before, across, down) = (tab.bounding_box(css(".sea")), pixels(tab, x), pixels(tab, y))
  tab.pointer_down()
  upset()
  wait(250ms)
  after = tab.bounding_box(css(".sea"))
  expect after != before
  tab.point_at(css(".sea"), before.x + across - after.x + 1.0, before.y + down - after.y)
  tab.pointer_up()
}

test "a click that shortens the island list, and so scrolls the page, raises just its own tile" {
  tab = open_paused()
  add_beaches(tab, [(17, 3)])
  tab.press("1")
  tab.resize(600, 1120)
  tab.scroll_by(css(".sea"), 0.0, 1000.0)
  click_while(tab, 17, 3, () => {})
  expect not is_water(tab, 17, 3) and is_water(tab, 17, 2)
}

fn saved_chart(tab: BrowserTab) -> (List<(Column, Row)>, List<SavedVillage>) {
  sea = saved_sea(tab)
  (sea.land, sea.villages)
}

test "however the sea moves while the button is down, a click does what it does on a still sea" {
  set_time_limit(3m)
  var dice = random.new(each(1, 2, 3))
  tab = open_paused()
  for (key, x, y) in [("1", 9, 2), ("2", 4, 6), ("4", 5, 4)] {
    tab.resize(1280, 800)
    tab.press(key)
    drag(tab, [(x, y)])
    wanted = saved_chart(tab)
    tab.press("ctrl+z")
    expect saved_chart(tab) != wanted
    (width, height) = (700 + dice.below(1200), 500 + dice.below(280))
    click_while(tab, x, y, () => tab.resize(width, height))
    expect saved_chart(tab) == wanted
  }
}
