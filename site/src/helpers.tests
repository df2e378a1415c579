import test_tabs { BrowserTab, TestColor, css }
import ./rules/people { Culture }

// Places on the sea are given in tiles.
pub fn color_at(tab: BrowserTab, canvas: Str, x: F64, y: F64) -> TestColor {
  scale = tab.bounding_box(css(".sea")).width / 24.0
  tab.color_at(css(canvas), x * scale, y * scale)
}

pub fn is_water(tab: BrowserTab, x: Int, y: Int) -> Bool {
  color = color_at(tab, "#scenery", F64(x) + 0.5, F64(y) + 0.5)
  color.b > color.r + 40 and color.g > color.r + 20
}

// Whose color this is. Painting a color over itself can round a channel by one.
pub fn culture_of(color: TestColor) -> Culture? {
  Culture.all.first_where(culture => {
    rgb = culture.color[1..].parse_digits(16) else panic("a culture's color is in hex")
    misses = [color.r - rgb / 65536, color.g - rgb / 256 % 256, color.b - rgb % 256]
    misses.all(miss => miss.abs() <= 1)
  })
}

pub fn roof_at(tab: BrowserTab, x: Int, y: Int) -> Culture? {
  culture_of(color_at(tab, "#scenery", F64(x) + 0.5, F64(y) + 0.43))
}
