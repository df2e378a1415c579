import test_tabs { wait }
import ./helpers { color_at, culture_of, has_dots, open_sea, is_water, roof_at }

with test_tabs

test "land is painted where the chart has it" {
  tab = open_sea()
  expect [15, 16, 17, 18].filter(x => not is_water(tab, x, 6)) == [16, 17]
  expect [2, 3, 5, 6].filter(x => not is_water(tab, x, 7)) == [3, 5]
}

test "fast water is paler than the still eye of the sea" {
  tab = open_sea()
  expect color_at(tab, "#scenery", 12.0, 2.0).g > color_at(tab, "#scenery", 12.0, 7.8).g + 30
}

test "each village has roofs of its own color" {
  tab = open_sea()
  expect roof_at(tab, 16, 5) == :coral and roof_at(tab, 17, 5) == :coral
  expect roof_at(tab, 4, 6) == :amber and roof_at(tab, 4, 5) == :amber
}

test "each beach has a dotted track in its village's color" {
  tab = open_sea()
  expect has_dots(tab, :amber, 10.9, 3.3) and has_dots(tab, :coral, 17.4, 10.0)
  expect not has_dots(tab, :coral, 10.9, 3.3)
}

test "roofs are borrowed once a letter has arrived each way, and not before" {
  tab = open_sea()

  // Limone's first letter arrives after 7.2 seconds, and Coralie's after 12.8.
  wait(12s)
  expect roof_at(tab, 16, 4) == :coral and roof_at(tab, 4, 5) == :amber
  wait(1s)
  expect roof_at(tab, 16, 4) == :amber and roof_at(tab, 4, 5) == :coral
  expect roof_at(tab, 17, 4) == :coral and roof_at(tab, 10, 9) == :violet
}
