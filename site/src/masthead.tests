// Starting over, with the sample or with her own crane.
import test_tabs { css, open_tab }
import ./support/driving { fictional_warnings, titles }

with test_tabs

test "an operator who starts her own crane and then picks feet gets a blank form" {
  tab = open_tab("/")
  for name in ["Start my own crane", "ft · lb", "Crane"] { tab.click(name) }

  expect tab.value("Tail swing radius") == ""
}

test "starting her own crane leaves no sample in either units, and keeps her other job" {
  (here, there) = each(("m · kg", "ft · lb"), ("ft · lb", "m · kg"))
  (scale_here, scale_there) = (each("", "950"), each("", "960"))
  tab = open_tab("/")
  for (units, scale) in [(there, scale_there), (here, scale_here)] {
    tab.click(units)
    if scale != "" { tab.type("Scale", scale) }
  }

  tab.click("Start my own crane")
  if scale_here != "" { tab.click("Replace") }
  expect tab.value("Scale") == ""
  tab.click(there)
  expect tab.value("Scale") == scale_there
}

test "her work is only replaced if she agrees, and can still be brought back" {
  tab = open_tab("/")
  tab.type("Scale", "333")
  tab.click("Sample")
  tab.click("Cancel")
  expect tab.value("Scale") == "333"
  tab.click("Sample")
  tab.click("Replace")
  expect tab.value("Scale") == "200"
  tab.click("Undo")
  expect tab.value("Scale") == "333"
}

test "a box that was typed in and emptied again isn't work to ask about" {
  tab = open_tab("/")
  for name in ["Start my own crane", "Crane"] { tab.click(name) }

  for text in ["5", ""] { tab.type("Pad size", text) }

  tab.click("Sample")
  expect tab.value("Scale") == "200"
}

test "confirming one of the sample's figures is work to ask about, until it's undone" {
  tab = open_tab("/")
  for name in ["Crane", "Pad size: it's mine too", "Sample"] { tab.click(name) }

  expect tab.has_text(css("dialog"), "Replace this job?")
  tab.click("Cancel")
  expect tab.count(css(".made-up")) == 5
  for name in ["Undo", "Start my own crane"] { tab.click(name) }

  expect not tab.is_visible("Replace") and tab.value("Scale") == ""
  tab.press("ctrl+z")
  tab.click("Crane")
  expect fictional_warnings(tab) == 3 and tab.count(css(".made-up")) == 6
  for name in ["Drawing", "ft · lb"] { tab.click(name) }

  expect tab.value("Scale") == "" and titles(tab) == ["Setup 1 (no name yet)"]
}
