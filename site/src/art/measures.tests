// Measures the arm on the stage, for the tests of several modules.
import test_tabs { BrowserTab, css }
import ./colors

pub fn badge_line(load: Int) -> Text { css(".stage .arm path[stroke='{colors.of_load(load)}']") }

// How far from the pin the line from a load's badge ends, in millimeters.
pub fn line_end(tab: BrowserTab, load: Int) -> F64 {
  path = tab.attribute(badge_line(load), "d") else panic("no line")
  [x, y] = path.cut('L').0[1..].words().list().filter_map(word => word.to_float())
    else panic("not a straight line")
  x.hypot(y).round_to(6)
}
