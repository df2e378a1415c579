import test_tabs { BrowserTab, css, wait }
import ./helpers { drag, open_with_beaches, saved_text }

with test_tabs

fn saved_land(tab: BrowserTab) -> Text { saved_text(tab).cut_text(`"villages"`).0 }

fn bring_up(tab: BrowserTab, button: Str) {
  match button {
    "Back to the sea" => tab.click("How to play")
    "Play here" => {
      helpers.open_sea().close()
      wait(500ms)
    }
    else => tab.click("Start over")
  }

  wait(500ms)
}

fn click_again(tab: BrowserTab) {
  tab.pointer_down()
  tab.pointer_up()
}

test "a double click on a button over the sea raises no land, and a click a second later does" {
  set_time_limit(3m)
  tab = open_with_beaches([])
  tab.press("1")
  tab.resize(1920, 1080)
  untouched = saved_land(tab)
  button = each("Wash it away", "Back to the sea", "Play here")
  bring_up(tab, button)
  tab.click(button)
  wait(250ms)
  click_again(tab)
  expect saved_land(tab) == untouched and tab.is_disabled("Undo")
  wait(1s)
  click_again(tab)
  expect saved_land(tab) != untouched
}

test "a click far from a button that has just gone raises its tile" {
  tab = open_with_beaches([])
  bring_up(tab, "Wash it away")
  tab.click("Wash it away")
  drag(tab, [(2, 2)])
  expect not helpers.is_water(tab, 2, 2)
}

test "a double click with Move beach turns a beach twice" {
  tab = open_with_beaches([])
  tab.click("Move beach")
  helpers.point_at(tab, 16, 5)
  tab.double_click(css(".sea"))
  expect saved_text(tab).contains(`"people":0,"x":16,"y":5,"facing":"west"`)
}
