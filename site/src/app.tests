import test_tabs { BrowserTab, css, open_blank_tab, open_tab }
import ./art/measures { line_end }
import ./support/driving { reaches }

with test_tabs

fn fill(tab: BrowserTab, entries: [(Str, Str)]) {
  for (label, text) in entries { tab.type(label, text) }
}

fn fictional_warnings(tab: BrowserTab) -> Int {
  tab.count(css(".stage .tag", showing: "FICTIONAL CHART")) + tab.count(css(".fictional"))
}

test "an operator makes her own crane from a blank form" {
  tab = open_tab("/")
  expect fictional_warnings(tab) == 3
  tab.click("Start my own crane")
  expect tab.is_visible("Not folded yet") and tab.is_focused("Scale")
  tab.click("1:250")
  tab.click("Next: Crane")
  fill(tab, [("Setup name", "Unit 7"), ("Outrigger spread", "7"), ("Pad size", "1")])
  fill(tab, [("Pin to front pads", "4"), ("Pin to rear pads", "3,5")])
  fill(tab, [("Tail swing radius", "4.25"), ("Hook block", "300")])
  tab.click("Next: Chart")
  fill(tab, [("Radius 1", "15"), ("Capacity 1", "4,000")])
  tab.press("enter")
  expect tab.is_focused("Radius 2")
  fill(tab, [("Radius 2", "7.5"), ("Capacity 2", "12 000")])
  tab.click("Next: Loads")
  fill(tab, [("Load 1 name", "Beam"), ("Load 1 weight", "3600"), ("Load 1 rigging", "101")])
  tab.reload()

  expect reaches(tab) == ["only at 7.5 m"]
  expect line_end(tab, 0) == 30.0
  expect tab.attribute(css(".stage .tail-swing"), "r") == "17"
  expect fictional_warnings(tab) == 0
}

test "an operator who starts her own crane and then picks feet gets a blank form" {
  tab = open_tab("/")
  for name in ["Start my own crane", "ft · lb", "Crane"] { tab.click(name) }

  expect tab.value("Tail swing radius") == ""
}

test "starting her own crane leaves no sample in either units, and keeps her other job" {
  (here, there) = each(("m · kg", "ft · lb"), ("ft · lb", "m · kg"))
  (scale_here, scale_there) = (each("", "950"), each("", "960"))
  tab = open_tab("/")
  for (units, scale) in [(there, scale_there), (here, scale_here)] {
    tab.click(units)
    if scale != "" { tab.type("Scale", scale) }
  }

  tab.click("Start my own crane")
  if scale_here != "" { tab.click("Replace") }
  expect tab.value("Scale") == ""
  tab.click(there)
  expect tab.value("Scale") == scale_there
}

test "renaming the sample doesn't make its chart real" {
  tab = open_tab("/")
  tab.click("Crane")
  tab.type("Setup name", "Unit 7")
  expect fictional_warnings(tab) == 3
}

test "her work is only replaced if she agrees, and can still be brought back" {
  tab = open_tab("/")
  tab.type("Scale", "333")
  tab.click("Sample")
  tab.click("Cancel")
  expect tab.value("Scale") == "333"
  tab.click("Sample")
  tab.click("Replace")
  expect tab.value("Scale") == "200"
  tab.click("Undo")
  expect tab.value("Scale") == "333"
}

test "a tab that missed a change of units doesn't put meters in the job in feet" {
  tab = open_tab("/")
  tab.click("ft · lb")
  in_feet = tab.stored(:unsent, "jobs")
  tab.click("m · kg")
  tab.store(:unsent, "jobs", in_feet, is_heard: false)
  tab.click("1:500")
  tab.click("ft · lb")
  expect tab.value("Scale") == "240"
}

test "the sample in meters isn't read as feet if another tab switches while she's asked" {
  tab = open_tab("/")
  tab.type("Scale", "333")
  tab.click("Sample")
  open_tab("/").click("ft · lb")
  tab.click("Replace")
  expect reaches(tab) == ["8 m", "12 m", "18 m", "No mark"]
  expect fictional_warnings(tab) == 3
}

test "whatever another tab does meanwhile, only the job that she was asked about is replaced" {
  set_time_limit(3m)
  (asked, other, sample_scale) = each(("m · kg", "ft · lb", "200"), ("ft · lb", "m · kg", "240"))
  (button, fresh_scale) = each(("Sample", sample_scale), ("Start my own crane", ""))
  tab = open_tab("/")
  for (units, scale) in [(other, "111"), (asked, "333")] {
    tab.click(units)
    tab.type("Scale", scale)
  }

  tab.click(button)
  second = open_tab("/")
  latest_scale = each("333", "444")
  second.type("Scale", latest_scale)
  second.click(each(asked, other))
  tab.click("Replace")

  expect tab.attribute(asked, "aria-pressed") == "true" and tab.value("Scale") == fresh_scale
  tab.click("Undo")
  expect tab.value("Scale") == latest_scale
  tab.click(other)
  expect tab.value("Scale") == "111"
}

test "the jobs that an earlier version saved are kept" {
  tab = open_blank_tab()
  tab.store(:local, "jobs", `{"is_metric":false,"metric":{"ratio":"333"},"us":{"ratio":"444"}}`)
  tab.visit("/")
  expect tab.value("Scale") == "444"
  tab.type("Scale", "555")
  tab.reload()
  expect tab.value("Scale") == "555"
  tab.click("m · kg")
  expect tab.value("Scale") == "333"
}

test "a job that was saved at 1:2500 opens with a problem at the scale, and all its figures" {
  draft = """
    \{"ratio":"2500","setup":"Unit 7","spread":"7","front":"4","rear":"3.5","pad":"1",
    "tail_swing":"4.25","hook":"300","limit":"90","chart":[\{"radius":"5","capacity":"9000"\},
    \{"radius":"8","capacity":"5000"\}],"loads":[\{"name":"Beam","weight":"3600","rigging":"100"\}]\}
    """
  tab = open_tab("/")
  tab.store(:unsent, "jobs", `{"us":{},"metric":` + draft + "\}")
  tab.reload()
  expect tab.value("Scale") == "2500" and tab.texts(css(".waiting button")) == ["Scale"]
  expect tab.has_text(css("#ratio-advice"), "use a more detailed drawing")

  tab.click("1:500")
  expect tab.texts(css(".reach, .sum")) == ["8 m", "3,600 + 100 + 300 = 4,000 kg"]
  expect tab.texts(css(".stage .base .setup, .stage .fact"))[..4] == [
    "Unit 7",
    "Outriggers 7 m wide, 7.5 m long",
    "Tail swing 4.25 m · Scale 1:500",
    "Scale 1:500 · Hook 300 kg · Up to 90% of chart",
  ]
}

test "random use doesn't break the page" {
  set_time_limit(120s)
  open_tab("/").run_random_steps(80)
}

test "the marks follow the form even when nothing can be saved" {
  tab = open_tab("/")
  tab.set_storage_full(true)
  tab.click("Loads")
  tab.type("Load 3 weight", "9000")
  expect tab.value("Load 3 weight") == "9000" and reaches(tab)[2] == "6 m"
}

test "every step and view fits a small phone" {
  tab = open_tab("/")
  tab.resize(360, 740)
  for name in ["Drawing", "Crane", "Chart", "Loads", "See the sheets"] {
    tab.click(name)
    expect not tab.overflows_horizontally(css("html, [role=tablist], .reaches"))
  }
}
