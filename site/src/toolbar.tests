import test_tabs { BrowserTab }
import ./helpers { is_on, open_paused, open_sea, remark }

with test_tabs

// One for each tool, in the toolbar's order.
fn hints(tab: BrowserTab) -> List<Text> {
  ["1", "2", "3", "4"].map(key => {
    tab.press(key)
    remark(tab)
  })
}

test "each tool's hint suits what its sea allows" {
  set_time_limit(2m)
  tab = open_paused()
  (dig, no_beaches) =
    ("Click or drag over land to give it back to the sea.", "This puzzle allows no extra beaches.")
  usual = hints(tab)
  expect usual == [
    "A lone rock steers the current. Four tiles together draw settlers.",
    dig,
    "Click an island to move its beach to the next side.",
    "Pick a marked tile to add a beach, or an extra beach to remove it.",
  ]

  tab.click("No Reply")
  expect hints(tab) == [
    "A rock beside a track pushes it away. A tile on a coast reaches out to catch it.",
    dig,
    "These villages like their beaches where they are. Move the current instead.",
    no_beaches,
  ]

  tab.click("Return of Post")
  stay_put = "The land and the first beaches stay put here. Pick “Add beach”."
  expect hints(tab) == [stay_put, stay_put, stay_put, usual[3]]
  tab.click("Anybody There?")
  expect hints(tab) == [usual[0], usual[1], usual[2], no_beaches]
}

test "Pause replaces Fast forward, and outlasts a change of game, which picks Raise land" {
  set_time_limit(2m)
  tab = open_sea()
  for key in ["f", "p"] { tab.press(key) }
  expect is_on(tab, "Pause") and not is_on(tab, "Fast forward")
  tab.press("p")
  expect not is_on(tab, "Pause") and not is_on(tab, "Fast forward")

  for key in ["p", "2"] { tab.press(key) }
  tab.click("No Reply")
  expect is_on(tab, "Pause") and is_on(tab, "Raise land")
  tab.press("2")
  expect is_on(tab, "Dig")
  for button in ["Start over", "Wash it away"] { tab.click(button) }
  expect is_on(tab, "Pause") and is_on(tab, "Raise land")
}
