import test_tabs { css, open_tab }
import ./support/driving { reaches }

with test_tabs

test "the sample's reaches come with their arithmetic" {
  tab = open_tab("/")
  expect reaches(tab) == ["8 m", "12 m", "18 m", "No mark"]
  expect tab.texts(css(".sum")) == [
    "6,200 + 180 + 250 = 6,630 kg",
    "3,100 + 220 + 250 = 3,570 kg",
    "1,500 + 90 + 250 = 1,840 kg",
    "22,000 + 400 + 250 = 22,650 kg",
  ]
  expect tab.texts(css(".reason")) == [
    "Chart allows 7,777 kg there",
    "Chart allows 4,444 kg there",
    "Chart allows 2,222 kg there",
    "Too heavy: chart allows 22,222 kg at 3 m",
  ]
}

test "the sample in feet and pounds has its own answers" {
  tab = open_tab("/")
  tab.click("ft · lb")
  expect reaches(tab) == ["30 ft", "40 ft", "60 ft", "No mark"]
  expect tab.texts(css(".sum"))[0] == "13,700 + 400 + 550 = 14,650 lb"
}

test "one kilogram of hook or rigging can cost a whole row" {
  tab = open_tab("/")
  tab.click("Next: Crane")
  tab.type("Hook block", "187")  // 1,500 + 90 + 187 is just what the chart lists at 20 m.
  expect reaches(tab)[2] == "20 m"
  tab.click("Loads")
  tab.type("Load 3 rigging", "91")
  expect reaches(tab)[2] == "18 m"
}

test "planning to 75% of the chart pulls the loads in" {
  tab = open_tab("/")
  tab.click("Chart")
  tab.type("Plan up to", "75")
  expect reaches(tab) == ["6 m", "10 m", "16 m", "No mark"]
  expect tab.texts(css(".reason"))[0] == "Chart allows 8,333 kg (75%) there"
}

test "a load has no mark until its rigging is given" {
  tab = open_tab("/")
  tab.click("Loads")
  tab.click("Add a load")
  expect reaches(tab).size == 4
  tab.type("Load 5 weight", "900")
  expect reaches(tab)[4] == "No mark" and tab.texts(css(".sum"))[4] == "900 + ? + 250 = ?"
  tab.type("Load 5 rigging", "0")
  expect reaches(tab)[4] == "20 m"
}

test "a day with no loads says what to do" {
  tab = open_tab("/")
  tab.click("Loads")
  for _ in 0..4 { tab.click("Remove load 1") }

  expect reaches(tab).is_empty() and tab.is_visible("Add a load to mark its reach on the arm.")
}

test "a half-filled chart row takes the answers away, and the page leads back to it" {
  tab = open_tab("/")
  tab.click("Chart")
  tab.click("Add a radius")
  tab.type("Radius 11", "9")
  tab.click("Drawing")
  expect reaches(tab).is_empty()
  tab.click("Go to Capacity 11")
  expect tab.is_focused("Capacity 11")
  tab.type("Capacity 11", "6,630")
  expect reaches(tab) == ["9 m", "12 m", "18 m", "No mark"]
}
