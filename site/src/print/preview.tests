import test_tabs { css, open_tab }
import ../support/driving { reaches }

with test_tabs

test "the sample fits one sheet, with distances to check and its working" {
  tab = open_tab("/")
  tab.click("See the sheets")
  expect tab.texts(css(".sheet-number")) == ["1 of 1"]
  expect tab.texts(css(".preview .part-name")) == ["Base", "Arm", "The working"]
  expect tab.texts(css(".preview .remark"))[..2] == [
    "On paper, the pads' centers are 32.0 mm apart across the truck, and 37.0 mm along it.",
    "On paper, it's 100.0 mm from the pin to the end of the boom.",
  ]
  lines = tab.texts(css(".preview .working-line text")).chunks(4).map(line => line.join(" | "))
  expect lines[1]
    == "2. Rooftop chiller | Out to 12 m | 3,100 + 220 + 250 = 3,570 kg | Chart allows 4,444 kg there"
  expect lines[3].starts_with("4. Bronze whale | NO MARK | ")
  expect tab.texts(css(".preview .chart-copy"))[0]
    .replace("\u{a0}", " ")
    .starts_with("Chart as entered: 22,222 kg at 3 m · 17,777 kg at 4 m · ")
}

test "a larger scale takes more sheets, and larger paper fewer" {
  tab = open_tab("/")
  tab.click("See the sheets")
  tab.click("1:100")
  expect tab.texts(css(".preview .part-name")) == ["Base"]
  tab.click("Next sheet")
  expect tab.texts(css(".preview .part-name")) == ["Arm 1 of 2", "Arm 2 of 2"]
  expect tab.texts(css(".preview .flap-name")) == ["Glue Arm 2 here"]
  tab.click("Next sheet")
  expect tab.texts(css(".preview .part-name")) == ["The working"]
  tab.click("A3")
  expect tab.texts(css(".sheet-number")) == ["1 of 1"]
  expect tab.texts(css(".preview .part-name")) == ["Base", "Arm", "The working"]
}

test "the working gives each needed radius with its answer, and no mark moves" {
  tab = open_tab("/")
  for name in ["See the sheets", "Loads"] { tab.click(name) }

  expect tab.count(css(".working-need, .working-tally")) == 0
  for (load, radius) in [(1, "7"), (3, "19"), (4, "5")] {
    tab.type("Load {load} needed radius", radius)
  }

  expect reaches(tab) == ["8 m", "12 m", "18 m", "No mark"]
  while tab.is_enabled("Next sheet") { tab.click("Next sheet") }

  expect tab.texts(css(".preview :is(.working-need text, .working-tally)")) == [
    "Needs 7 m",
    "Makes it, 86% of chart",
    "Needs 19 m",
    "Short by 1 m, 104% of chart",
    "Needs 5 m",
    "Too heavy",
    "Makes 1 of 4 lifts",
  ]
  expect tab.texts(css(".preview .working-flag")) == ["FICTIONAL CHART · no real crane"]
}
