import test_tabs { open_tab, wait }
import ./helpers { color_at, is_water, roof_at }

with test_tabs

test "land is painted where the chart has it" {
  tab = open_tab("/")
  wait(100ms)
  expect [2, 3, 6, 7, 15, 16, 17, 18].filter(x => not is_water(tab, x, 6)) == [3, 6, 16, 17]
}

test "fast water is paler than the still eye of the sea" {
  tab = open_tab("/")
  wait(100ms)
  expect color_at(tab, "#scenery", 12.0, 2.0).g > color_at(tab, "#scenery", 12.0, 7.8).g + 30
}

test "each village has roofs of its own color" {
  tab = open_tab("/")
  wait(100ms)
  expect roof_at(tab, 16, 5) == :coral and roof_at(tab, 17, 5) == :coral
  expect roof_at(tab, 4, 6) == :amber and roof_at(tab, 4, 5) == :amber
}
