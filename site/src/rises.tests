// A row that lists more than the one before it may be a slip, so no mark ends there.
import test_tabs { BrowserTab, css, open_tab }
import ./form/draft { ChartLine, Draft, LoadLine, Setup }
import ./support/driving { cell, open_job, reaches }
import ./support/the_day { day }

with test_tabs

fn check_warnings(tab: BrowserTab, places: Str) {
  warning = "The capacity goes up {places}. No mark ends there. Check it against your chart."
  expect tab.texts(css(".rise")) == [warning]
  tab.set_printing(true)
  expect tab.texts(css(".printout .arm .tag text")).join(" ").contains(warning)
  tab.set_printing(false)
}

test "a capacity that goes up is questioned" {
  tab = open_tab("/")
  tab.click("Chart")
  expect tab.count(css(".rise")) == 0
  tab.type("Capacity 5", "55,550")
  expect tab.texts(css(".rise"))
    == ["The capacity goes up at 10 m. No mark ends there. Check it against your chart."]
}

test "it's questioned even if the chart was typed before the rest of the form" {
  tab = open_tab("/")
  tab.type("Scale", "")
  tab.click("Chart")
  tab.type("Capacity 5", "55,550")
  tab.click("Drawing")
  tab.type("Scale", "200")
  expect reaches(tab)[0] == "8 m"
  expect tab.texts(css(".rise"))
    == ["The capacity goes up at 10 m. No mark ends there. Check it against your chart."]
}

test "one rise doesn't hide another" {
  tab = open_tab("/")
  tab.click("Chart")
  tab.type("Capacity 2", "23,000")
  tab.type("Capacity 5", "55,550")
  expect tab.texts(css(".rise"))
    == ["The capacity goes up at 4 m and at 10 m. No mark ends there. Check it against your chart."]
}

test "an extra digit in the chart gives no extra reach, and is named on the printed arm" {
  tab = open_tab("/")
  tab.click("Chart")
  tab.type("Capacity 5", "55,550")
  expect reaches(tab) == ["8 m", "12 m", "18 m", "No mark"]
  check_warnings(tab, "at 10 m")

  tab.type("Capacity 6", "60,000")
  expect reaches(tab) == ["8 m", "8 m", "18 m", "No mark"]
  check_warnings(tab, "at 10 m and at 12 m")
}

test "on a chart that really rises, a load passes the rise or else steps back from it" {
  chart = [("6", "18,500"), ("7", "19,200"), ("8", "19,200"), ("9", "17,000")].map(
    ((radius, capacity)) => ChartLine { radius, capacity }
  )
  tab = open_job(Draft {
    ratio: "200",
    limit: "80",
    setups: [Setup { ..day.setup(), hook: "450", chart }],
    loads: [
      LoadLine { name: "Beam", weight: "13,500", rigging: "300" },
      LoadLine { name: "Slab", weight: "14,300", rigging: "300" },
    ],
  })

  expect reaches(tab) == ["8 m", "No mark"]
  expect tab.texts(css(".reason"))[1] == "Too heavy: chart allows 14,800 kg (80%) at 6 m"
  tab.click("Chart")
  tab.type("Capacity 3", "17,500")
  expect reaches(tab) == ["only at 6 m", "No mark"]
  check_warnings(tab, "at 7 m")
}

test "a last row that lists a kilogram more than the one before rises, and an equal one doesn't" {
  tab = open_tab("/")
  tab.click("Loads")
  tab.type("Load 3 needed radius", "19")
  tab.click("Chart")
  tab.type("Capacity 10", "2,223")
  expect tab.has_text(css(".rise"), "The capacity goes up at 20 m.")
  expect reaches(tab)[2] == "18 m" and cell(tab, ".across", 2, 0) == "18 m, Short by 1 m"

  tab.type("Capacity 10", "2,222")
  expect tab.count(css(".rise")) == 0
  expect reaches(tab)[2] == "20 m" and cell(tab, ".across", 2, 0) == "20 m, Makes it, 83%"
}
