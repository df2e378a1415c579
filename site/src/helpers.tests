import test_tabs { BrowserTab, TestColor, css }

// Places on the sea are given in tiles.
pub fn color_at(tab: BrowserTab, canvas: Str, x: F64, y: F64) -> TestColor {
  scale = tab.bounding_box(css(".sea")).width / 24.0
  tab.color_at(css(canvas), x * scale, y * scale)
}

pub fn is_water(tab: BrowserTab, x: Int, y: Int) -> Bool {
  color = color_at(tab, "#scenery", F64(x) + 0.5, F64(y) + 0.5)
  color.b > color.r + 40 and color.g > color.r + 20
}
