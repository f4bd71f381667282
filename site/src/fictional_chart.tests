// A chart is flagged while any of its capacities is one of the sample's.
import test_tabs { BrowserTab, css, open_tab }
import ./form/draft { ChartLine }
import ./support/driving { fictional_warnings, open_job, reaches }
import ./support/the_day { day }

with test_tabs

const everywhere: List<Text> = [".fictional", ".base", ".arm", ".comparison", ".working-flag"]

fn flagged(tab: BrowserTab) -> List<Text> {
  tab.click("See the sheets")
  everywhere.filter(place => {
    tab.count(
      css(place),
      showing: if place == ".fictional" { "Fictional" } else { "FICTIONAL CHART" },
    ) > 0
  })
}

// Her own crane, typed over the sample, apart from its last capacity of 1,777 kg.
fn type_over_sample() -> BrowserTab {
  tab = open_tab("/")
  tab.click("Crane")
  tab.type("Setup name", "Unit 7")
  for _ in 0..6 { tab.click(css(".entry:nth-child(1 of .made-up) button")) }

  tab.click("Chart")
  rows = [
    (3, 20_000), (4, 15_000), (5, 11_000), (6, 8000), (7, 6000), (8, 4800), (10, 3300), (12, 2400),
    (14, 1800),
  ]
  for i, row in rows {
    tab.type("Radius {i + 1}", "{row.0}")
    tab.type("Capacity {i + 1}", row.1.with_commas())
  }

  tab.type("Radius 10", "16")
  tab.click("Loads")
  tab.type("Load 3 weight", "1,350")
  tab.click("Chart")
  tab
}

test "a capacity that's left from the sample is flagged, though its radius has changed" {
  set_time_limit(2m)
  tab = type_over_sample()
  for _ in 0..2 {
    expect reaches(tab)[2] == "16 m" and flagged(tab) == everywhere
    tab.reload()
  }

  tab.click("Chart")
  tab.type("Capacity 10", "1,400")
  expect reaches(tab)[2] == "14 m"
  expect not tab.screen().lower_ascii().contains("fictional")
}

test "the sample's capacity is flagged even if she typed it, or it has no radius" {
  set_time_limit(2m)
  tab = type_over_sample()
  for capacity in ["1,400", "1777"] { tab.type("Capacity 10", capacity) }

  expect flagged(tab) == everywhere
  tab.type("Radius 10", "")
  expect tab.texts(css(".across .setup-heading > *"))
    == ["Unit 7", "Needs mending", "FICTIONAL CHART · no real crane"]

  tab.type("Radius 10", "16")
  tab.type("Capacity 10", "1,776")
  expect flagged(tab) == []
  tab.type("Capacity 3", "9,999")
  expect flagged(tab) == []
}

test "a saved job in feet is flagged for the sample's capacities in pounds, and not in kilograms" {
  (capacity, places) = each(("9,999", everywhere), ("7,777", []))
  var hers = day
  hers.setups.truncate(1)
  hers.setup().chart = [ChartLine { radius: `12' 6"`, capacity }]
  tab = open_job(hers, is_metric: false)
  expect tab.is_visible(css(".stage")) and flagged(tab) == places
}

test "renaming the sample doesn't make its chart real" {
  tab = open_tab("/")
  tab.click("Crane")
  tab.type("Setup name", "Unit 7")
  expect fictional_warnings(tab) == 3
}

// Whether each setup's heading, base, arm and working say so. Each setup has one sheet.
fn flagged_by_setup(tab: BrowserTab) -> List<List<Bool>> {
  headings = tab.texts(css(".across .setup-heading"))
  tab.set_printing(true)
  found = [0, 1].map(setup => {
    sheet = ".printout .paper:nth-child({setup + 1})"
    expect tab.has_text(css(sheet), "a FICTIONAL hook")
    on_paper = [".base", ".arm", ".working-flag"].map(place => {
      tab.count(css("{sheet} {place}"), showing: "FICTIONAL CHART") == 1
    })

    [headings[setup].contains("FICTIONAL CHART")] + on_paper
  })

  tab.set_printing(false)
  found
}

test "each setup has flags of its own, which its heading keeps while it needs mending" {
  set_time_limit(2m)
  tab = open_tab("/")
  tab.click("Add a setup")
  tab.type("Setup name", "Mine")
  tab.click("Chart")
  capacities = ["22000", "17000", "11000", "7 777", "5500", "4400", "3300", "2600", "2200", "1700"]
  for i, capacity in capacities { tab.type("Capacity {i + 1}", capacity) }

  for name in ["See the sheets", "A3", "All setups"] { tab.click(name) }

  (all, not_any) = (List.filled(4, true), List.filled(4, false))
  expect flagged_by_setup(tab) == [all, all]
  tab.type("Capacity 4", "7700")
  expect flagged_by_setup(tab) == [all, not_any]

  tab.click("Drawing")
  tab.type("Scale", "5000")
  six = "FICTIONAL: outrigger spread, front distance, rear distance, pad size, tail swing, hook"
  expect [2, 3].map(at => tab.texts(css(".across th:nth-child({at}) :is(.tally, small)")))
    == [["Needs mending", "FICTIONAL CHART · no real crane", six], ["Needs mending", six]]
}
