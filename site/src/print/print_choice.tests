import test_tabs { BrowserTab, css, open_tab }
import ../form/draft { Draft }
import ../support/driving { choose, open_job }
import ../support/the_day { day, full, half, long }

with test_tabs

// All the words on each sheet of the printout.
fn sheets(tab: BrowserTab) -> List<Text> {
  tab.set_printing(true)
  found = tab.texts(css(".printout .sheet"))
  tab.set_printing(false)
  found
}

fn before_comparison(tab: BrowserTab) -> List<Text> {
  var found = sheets(tab)
  expect (found.pop() else "").starts_with("The comparison")
  found
}

fn printed_alone(index: Int) -> List<Text> {
  sheets(open_job(Draft { ..day, setups: [day.setups[index]] }))
}

test "the chosen setup, or each in turn, prints just as it would alone in the job" {
  set_time_limit(2m)
  alone = [0, 1, 2].map(printed_alone)
  tab = open_job(day)
  choose(tab, 1)
  expect sheets(tab) == alone[1]
  tab.click("All setups")
  expected = alone[0] + alone[1] + alone[2]
  expect before_comparison(tab) == expected and tab.count(css(".left-out")) == 0
  tab.click("Print {expected.size + 1} sheets")
  tab.click("This setup")
  expect sheets(tab) == alone[1]
}

test "a setup with a mistake gets no pieces, and she's told before she prints" {
  set_time_limit(2m)
  expected = printed_alone(0) + printed_alone(2)
  tab = open_job(day)
  choose(tab, 1)
  tab.click("Chart")
  tab.type("Capacity 3", "")
  expect tab.count(css(".result .primary, .printout .sheet")) == 0
  tab.click("All setups")
  expect tab.texts(css(".left-out"))
    == ["“{half}” needs mending, so its pieces are left out of the print."]
  expect tab.is_visible("Not folded yet") and tab.is_visible("Print {expected.size + 1} sheets")
  expect before_comparison(tab) == expected

  tab.click("Drawing")
  tab.type("Scale", "5000")
  expect tab.count(css(".left-out")) == 3
    and tab.count(css(".result .primary, .printout .sheet")) == 0
}

test "the preview leafs through all that will print" {
  tab = open_job(day)
  for name in ["See the sheets", "A3", "All setups"] { tab.click(name) }

  var headings = tab.texts(css(".preview .heading text:first-child"))
  while tab.is_enabled("Next sheet") {
    tab.click("Next sheet")
    headings += tab.texts(css(".preview .heading text:first-child"))
  }

  expect headings == [full, half, long, "The comparison"]
}

test "with one setup there's nothing to pick" {
  tab = open_tab("/")
  for name in ["Add a setup", "All setups", "Remove this setup"] { tab.click(name) }

  expect not tab.is_visible("All setups") and tab.is_visible("Print 1 sheet")
}
