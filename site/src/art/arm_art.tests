import test_tabs { BrowserTab, css, open_tab }
import ../support/driving { choose, open_job, reaches }
import ../support/the_day { day }
import ./measures { line_end }

with test_tabs

// The radius in millimeters of each of the sample's four marks, or "none".
fn marks(tab: BrowserTab) -> List<Text> {
  [1, 2, 3, 4].map(number => {
    mark = css(".stage .mark-{number}")
    if tab.count(mark) == 0 { "none" } else { tab.attribute(mark, "r") else "no radius" }
  })
}

test "each mark is at its load's reach, whatever the scale" {
  tab = open_tab("/")
  expect marks(tab) == ["40", "60", "90", "none"]
  tab.click("1:500")
  expect marks(tab) == ["16", "24", "36", "none"]
  tab.click("ft · lb")
  expect marks(tab) == ["38.1", "50.8", "76.2", "none"]
}

test "the boom is labeled with its loads and the chart's radii" {
  tab = open_tab("/")
  expect tab.texts(css(".stage .band-label text"))
    == ["Roof trusses", "18 m", "Rooftop chiller", "12 m", "Precast stair", "8 m"]
  expect tab.texts(css(".stage .mark-badge text")) == ["1", "2", "3"]
  expect tab.texts(css(".stage .tick")).join(" ") == "3 4 6 8 10 12 14 16 18 20"
  expect tab.texts(css(".stage .arm .fact"))[0] == "Scale 1:200 · Hook 250 kg · Up to 100% of chart"
}

test "the tag gives the percentage that the marks were worked out for" {
  tab = open_tab("/")
  tab.click("Chart")
  tab.type("Plan up to", "75")
  expect marks(tab) == ["30", "50", "80", "none"]
  expect tab.texts(css(".stage .arm .fact"))[0] == "Scale 1:200 · Hook 250 kg · Up to 75% of chart"
}

test "the key lists every load, in its mark's color or with a warning" {
  tab = open_tab("/")
  tab.click("Loads")
  tab.type("Load 1 rigging", "")
  expect marks(tab) == ["none", "60", "90", "none"]
  expect tab.texts(css(".stage .key-line > text")).chunks(3).map(line => line.join(" | ")) == [
    "Precast stair | ? | NO WEIGHT",
    "Rooftop chiller | 3,570 kg | to 12 m",
    "Roof trusses | 1,840 kg | to 18 m",
    "Bronze whale | 22,650 kg | TOO HEAVY",
  ]
  expect tab.attribute(css(".stage .mark-2"), "fill")
    == tab.attribute(css(".stage .key-line:nth-child(2) circle"), "fill")
}

test "two loads with one reach get half of the boom each" {
  tab = open_tab("/")
  tab.click("Loads")
  tab.type("Load 1 weight", "3,000")
  expect marks(tab) == ["60", "60", "90", "none"]
  expect tab.attribute(css(".stage svg:has(> .mark-1)"), "viewBox") == "0 -5.7 100 5.7"
  expect tab.attribute(css(".stage svg:has(> .mark-2)"), "viewBox") == "0 0 100 5.7"
}

test "loads that share a reach are each named on their stripe, where the name fits" {
  tab = open_tab("/")
  tab.click("Loads")
  tab.type("Load 1 weight", "3,000")
  expect tab.texts(css(".stage .band-label text"))[2..]
    == ["Precast stair", "12 m", "Rooftop chiller", "12 m"]
  tab.type("Load 1 name", "W".repeat(20))
  expect tab.texts(css(".stage .band-label text"))[2..] == ["12 m", "Rooftop chiller", "12 m"]
}

test "two loads on a band of 60 mm are both named, with their reach" {
  tab = open_job(day)
  choose(tab, 2)
  tab.click("Loads")
  tab.type("Load 4 weight", "3,900")
  tab.type("Load 4 rigging", "250")
  expect tab.texts(css(".stage .band-label text")) == ["Chiller", "18 m", "Steel", "18 m"]
}

test "a badge's line ends on its mark, even where that's inside the boom's width" {
  (scale, on_paper) = each(("500", 6.0), ("1250", 2.4))
  tab = open_tab("/")
  tab.type("Scale", scale)
  tab.click("Loads")
  tab.type("Load 4 weight", "20,000")
  expect line_end(tab, 3) == on_paper
}

test "a load that can't leave the first radius has a badge and no band" {
  tab = open_tab("/")
  tab.click("1:500")
  tab.click("Loads")
  tab.type("Load 4 weight", "20,000")
  expect marks(tab) == ["16", "24", "36", "none"]
  expect tab.attribute(css(".stage .arm svg > circle[fill='{crane_yellow}']"), "r") == "6"
  expect tab.texts(css(".stage .mark-badge text")) == ["4", "1", "2", "3"]
  expect tab.texts(css(".stage .key-line > text"))[10..] == ["20,650 kg", "only at 3 m"]
  expect reaches(tab) == ["8 m", "12 m", "18 m", "only at 3 m"]
  tab.click("See the sheets")
  expect tab.texts(css(".preview .working-line text"))[12..14] == ["4. Bronze whale", "only at 3 m"]
}
