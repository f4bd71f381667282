import test_tabs { BrowserTab, css, open_tab }
import ./art/measures { line_end }
import ./support/driving { fictional_warnings, reaches }

with test_tabs

fn fill(tab: BrowserTab, entries: [(Str, Str)]) {
  for (label, text) in entries { tab.type(label, text) }
}

test "an operator makes her own crane from a blank form" {
  tab = open_tab("/")
  expect fictional_warnings(tab) == 3
  tab.click("Start my own crane")
  expect tab.is_visible("Not folded yet") and tab.is_focused("Scale")
  tab.click("1:250")
  tab.click("Next: Crane")
  fill(tab, [("Setup name", "Unit 7"), ("Outrigger spread", "7"), ("Pad size", "1")])
  fill(tab, [("Pin to front pads", "4"), ("Pin to rear pads", "3,5")])
  fill(tab, [("Tail swing radius", "4.25"), ("Hook block", "300")])
  tab.click("Next: Chart")
  fill(tab, [("Radius 1", "15"), ("Capacity 1", "4,000")])
  tab.press("enter")
  expect tab.is_focused("Radius 2")
  fill(tab, [("Radius 2", "7.5"), ("Capacity 2", "12 000")])
  tab.click("Next: Loads")
  fill(tab, [("Load 1 name", "Beam"), ("Load 1 weight", "3600"), ("Load 1 rigging", "101")])
  tab.reload()

  expect reaches(tab) == ["only at 7.5 m"]
  expect line_end(tab, 0) == 30.0
  expect tab.attribute(css(".stage .tail-swing"), "r") == "17"
  expect fictional_warnings(tab) == 0
}

test "random use doesn't break the page" {
  set_time_limit(120s)
  open_tab("/").run_random_steps(80)
}

test "every step and view fits a small phone" {
  tab = open_tab("/")
  tab.resize(360, 740)
  for name in ["Drawing", "Crane", "Chart", "Loads", "See the sheets"] {
    tab.click(name)
    expect not tab.overflows_horizontally(css("html, [role=tablist], .reaches"))
  }
}
