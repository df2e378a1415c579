// What becomes of a village when its island is cut in two, or dug away.
import test_tabs { BrowserTab, css, wait }
import ./helpers {
  add_beaches, drag, forecasts, island_names, is_water, open_paused, open_sea, point_at, remark,
  rename, roof_at, saved_beaches, saved_sea,
}

with test_tabs

// The number of each village's people, and the column and row of its home.
fn saved_homes(tab: BrowserTab) -> List<(Int, Int, Int)> {
  saved_sea(tab).villages.map(village => (Int(village.people), Int(village.x), Int(village.y)))
}

test "a village that's cut off by a channel moves to the larger piece, with its name and pen pal" {
  set_time_limit(3m)
  tab = open_sea()
  wait(15500ms)
  tab.click("Pause")
  rename(tab, "Coralie", "Mum")
  tab.click("Dig")
  ending = each("reload", "drag on", "undo")
  drag(tab, if ending == "drag on" { [(16, 4), (16, 6), (15, 5)] } else { [(16, 4), (16, 6)] })
  if ending == "reload" { tab.reload() }
  if ending == "undo" { tab.click("Undo") }

  expect island_names(tab) == ["Mum", "Limone", "Iris Cay", "Rosehip"]
  expect tab.texts(css(".pen-pal b")) == ["Pen pal: Limone", "Pen pal: Mum"]
  expect saved_homes(tab)[0] == if ending == "undo" { (0, 16, 5) } else { (0, 17, 5) }
  expect roof_at(tab, 17, 5) == :coral
  expect [(17, 4), (18, 5), (17, 6)].all(((x, y)) => not is_water(tab, x, y))
  expect [4, 5, 6].all(y => is_water(tab, 16, y) == (ending != "undo"))
  expect is_water(tab, 15, 5) == (ending == "drag on")
}

test "a village that moves to the larger piece keeps the beaches there, as the preview says" {
  tab = open_paused()
  add_beaches(tab, [(14, 5), (18, 4)])
  tab.press("2")
  for y in [4, 5] { drag(tab, [(16, y)]) }
  point_at(tab, 16, 6)
  expect forecasts(tab)[2] != "Beach 3: letters wash up on Limone"
  expect remark(tab)
    == "Coralie would lose beach 2. Coralie's letters from beach 3 would wash up on Limone."
  drag(tab, [(16, 6)])
  expect saved_beaches(tab) == [[(18, 4)], [], [], []]
  expect forecasts(tab)[1] == "Beach 2: letters wash up on Limone"
}

test "a village stays on a piece that ties for largest, and settlers take the one that it doesn't" {
  (west_end, bluefjord, emberly) = each((6, 12, 7), (5, 9, 12))
  tab = open_paused()
  drag(tab, [(11, 2), (14, 2)])
  expect saved_homes(tab)[4] == (4, 12, 2)
  drag(tab, [(10, 2), (west_end, 2)])
  tab.press("2")
  drag(tab, [(10, 2)])
  expect island_names(tab)[4..] == ["Bluefjord", "Emberly"]
  expect saved_homes(tab)[4..] == [(4, bluefjord, 2), (5, emberly, 2)]
}

test "pointing Dig at a village's last tile says that it would leave, and at other land doesn't" {
  set_time_limit(2m)
  tab = open_paused()
  drag(tab, [(9, 2)])
  tab.press("2")
  for tile in [(10, 9), (11, 9), (10, 10), (11, 10)] { drag(tab, [tile]) }
  point_at(tab, 12, 10)
  expect remark(tab).starts_with("Iris Cay would leave the sea.")
  for (x, y) in [(4, 8), (9, 2)] {
    point_at(tab, x, y)
    expect not remark(tab).contains("leave")
  }
}
