import test_tabs { css, open_tab }

with test_tabs

test "a scale can be picked or typed, and is spelled out" {
  tab = open_tab("/")
  tab.click("Drawing")
  tab.click("1:500")
  expect tab.value("Scale") == "500" and tab.texts(css(".meaning")) == ["1 cm = 5 m"]
  tab.type("Scale", "125")
  expect tab.texts(css(".meaning")) == ["1 cm = 1.25 m"]
  tab.click("ft · lb")
  tab.click("1/8 in = 1 ft")
  expect tab.value("Scale") == "96" and tab.texts(css(".meaning")) == ["1 in = 8 ft"]
  tab.click("1 in = 30 ft")
  expect tab.value("Scale") == "360"
}

test "a figure in meters is never read as feet" {
  tab = open_tab("/")
  tab.click("Crane")
  tab.type("Outrigger spread", "7.25")
  for (units, spread) in [("ft · lb", "22"), ("m · kg", "7.25")] {
    tab.click("Drawing")
    tab.click(units)
    tab.click("Crane")
    expect tab.value("Outrigger spread") == spread
  }
}

test "a mistake is explained, and is still there to mend after a reload" {
  tab = open_tab("/")
  tab.click("Crane")
  tab.type("Hook block", "0.25")
  tab.reload()
  tab.click("Crane")
  expect tab.value("Hook block") == "0.25"
  expect tab.texts(css(".advice")) == ["Enter a whole number of kg, such as 1,250."]
  tab.type("Hook block", "250")
  expect tab.count(css(".advice")) == 0
}

test "two tabs keep each other's changes" {
  (first, second) = (open_tab("/"), open_tab("/"))
  first.click("Crane")
  second.click("Crane")
  first.type("Pad size", "2")
  second.type("Hook block", "300")
  expect first.value("Hook block") == "300" and second.value("Pad size") == "2"
}
