import test_tabs { BrowserTab, css, open_tab }
import ../support/driving { choose, chosen, open_job, reaches, titles }
import ../support/the_day { day, full, half, long }

with test_tabs

// What each of three setups is waiting for, which is nothing just if it has a crane.
fn obstacles(tab: BrowserTab) -> List<Text> {
  [0, 1, 2].map(index => {
    choose(tab, index)
    boxes = tab.texts(css(".waiting li button"))
    expect (tab.count(css(".stage .arm")) == 1) == boxes.is_empty()
    boxes.join(", ")
  })
}

test "the chosen setup is in the boxes and on the stage, and is still chosen after a reload" {
  tab = open_job(day)
  expect titles(tab) == [full, half, long] and chosen(tab) == full
  choose(tab, 1)
  expect tab.is_disabled("Undo")
  tab.reload()
  tab.click("Crane")
  expect chosen(tab) == half and tab.value("Hook block") == "300"
  expect tab.texts(css(".chosen-setup strong, .stage .setup")) == List.filled(4, Text(half))
  expect reaches(tab) == ["6 m", "10 m", "only at 4 m", "18 m"]
}

test "a new setup has the chosen one's measures, radii and flags, and no name or capacities" {
  tab = open_tab("/")
  for name in ["Crane", "Pad size: it's mine too", "Add a setup"] { tab.click(name) }

  expect titles(tab).size == 2 and chosen(tab) == "Setup 2 (no name yet)"
  expect tab.is_focused("Setup name") and tab.value("Setup name") == ""
  expect tab.count(css(".base, .arm")) == 0 and tab.count(css(".made-up")) == 5
  tab.type("Setup name", "Mine")
  tab.type("Hook block", "450")
  tab.click("Chart")
  expect tab.count(css(".chart-line input")) == 20
  for i, capacity in [22_000, 17_000, 11_000, 6700, 5500, 4400, 3300, 2600, 2200, 1700] {
    expect tab.value("Radius {i + 1}") == "{[3, 4, 6, 8, 10, 12, 14, 16, 18, 20][i]}"
    expect tab.value("Capacity {i + 1}") == ""
    tab.type("Capacity {i + 1}", capacity.with_commas())
  }

  tab.reload()
  four = "FICTIONAL: outrigger spread, front distance, rear distance, tail swing"
  expect chosen(tab) == "Mine" and reaches(tab)[0] == "6 m"
  expect tab.texts(css(".stage .doubt")).join(" ") == "{four} {four}"
  expect tab.texts(css(".across th:nth-child(3) .setup-heading > *")) == ["Mine", four]

  choose(tab, 0)
  five = "FICTIONAL CHART · no real crane {four}, hook"
  expect tab.texts(css(".across th:nth-child(2) .setup-heading > *"))[1..].join(" ") == five
  expect reaches(tab)[0] == "8 m" and tab.texts(css(".stage .doubt")).join(" ") == "{five} {five}"
}

test "a job has one to six setups, and starting over replaces them all once she agrees" {
  tab = open_job(day)
  for _ in 0..3 { tab.click("Add a setup") }

  expect titles(tab).size == 6 and tab.is_disabled("Add a setup")
  tab.click("Start my own crane")
  expect tab.has_text(css("dialog"), "All 6 setups and the loads") and titles(tab).size == 6
  tab.click("Replace")
  expect titles(tab) == ["Setup 1 (no name yet)"] and tab.is_disabled("Remove this setup")
  tab.click("Undo")
  expect titles(tab).size == 6 and chosen(tab) == "Setup 6 (no name yet)"
}

test "a mistake takes away only its own setup's crane, unless it's in what they share" {
  tab = open_job(day)
  choose(tab, 1)
  tab.click("Chart")
  tab.type("Capacity 3", "")
  expect obstacles(tab) == ["", "Capacity 3", ""]
  for name in ["Undo", "Crane"] { tab.click(name) }

  tab.type("Setup name", "full  OUTRIGGERS")
  expect tab.texts(css("#setup-advice")) == ["Another setup has this name. Give each its own."]
  expect obstacles(tab) == ["Setup name", "Setup name", ""]
  for name in ["Undo", "Drawing"] { tab.click(name) }

  tab.type("Scale", "5000")
  expect obstacles(tab) == ["Scale", "Scale", "Scale"]
}

test "a name that's too long is cut short in its title, and isn't also said to clash" {
  tab = open_tab("/")
  tab.click("Crane")
  tab.type("Setup name", "A".repeat(91))
  title = "{"A".repeat(90)}…"
  expect tab.texts(css("#setup-advice")) == ["Keep it to 90 letters."] and titles(tab) == [title]
  expect tab.texts(css(".across :is(.setup-choice, .tally)")) == [title, "Needs mending"]

  tab.click("Add a setup")
  tab.type("Setup name", "a".repeat(91))
  expect tab.texts(css("#setup-advice")) == ["Keep it to 90 letters."]
  expect not tab.has_text(css("body"), "Another setup")
}
