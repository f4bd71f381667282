// A row that lists more than the one before it may be a slip, so no mark ends there.
import test_tabs { BrowserTab, css, open_tab }

with test_tabs

fn reaches(tab: BrowserTab) -> List<Text> { tab.texts(css(".reach")) }

fn check_warnings(tab: BrowserTab, places: Str) {
  warning = "The capacity goes up {places}. No mark ends there. Check it against your chart."
  expect tab.texts(css(".rise")) == [warning]
  tab.set_printing(true)
  expect tab.texts(css(".printout .arm .tag text")).join(" ").contains(warning)
  tab.set_printing(false)
}

test "an extra digit in the chart gives no extra reach, and is named on the printed arm" {
  tab = open_tab("/")
  tab.click("Chart")
  tab.type("Capacity 5", "55,550")
  expect reaches(tab) == ["8 m", "12 m", "18 m", "No mark"]
  check_warnings(tab, "at 10 m")

  tab.type("Capacity 6", "60,000")
  expect reaches(tab) == ["8 m", "8 m", "18 m", "No mark"]
  check_warnings(tab, "at 10 m and at 12 m")
}
