// Lengths in feet and inches. The yard's answers were worked out by hand.
import test_tabs { BrowserTab, css, open_tab }
import ./support/driving { cell, reaches }
import ./support/the_yard { open_yard }

with test_tabs

fn answers(tab: BrowserTab) -> List<Text> { [0, 1, 2].map(load => cell(tab, ".across", load, 0)) }
fn facts(tab: BrowserTab) -> List<Text> { tab.texts(css(".stage .base .fact")) }

test "the yard makes one of its three lifts" {
  tab = open_yard()
  expect tab.texts(css(".across .tally")) == ["Makes 1 of 3 lifts"]
  expect answers(tab)
    == ["30.75 ft, Makes it, 94%", "20 ft, Short by 0.5 ft, 182%", "45.25 ft, Too near"]
  expect facts(tab)[0] == "Outriggers 23.5 ft wide, 26 ft long"
}

test "the tail swing is the same however it's typed, and its box keeps what she typed" {
  set_time_limit(2m)
  text =
    each(`13'9"`, `13'-9"`, "13' 9", "13 FT 9 IN", "13’ 9”", "13′ 9\u{2033}", `165"`, "13.75 ft")
  tab = open_yard([(:tail_swing, "5")])
  tab.click("Crane")
  tab.type("Tail swing radius", text)
  expect facts(tab)[1] == "Tail swing 13.75 ft · Scale 1:120"
  tab.reload()
  tab.click("Crane")
  expect tab.value("Tail swing radius") == text
  tab.click("Add a setup")
  expect tab.value("Setup name") == "" and tab.value("Tail swing radius") == text
  tab.click("Chart")
  expect tab.value("Radius 5") == `45'-3"`
}

test "any other tail swing is a problem at its box, and leaves no crane" {
  set_time_limit(2m)
  tab = open_yard()
  tab.click("Crane")
  tab.type(
    "Tail swing radius",
    each(`13' 12"`, `13.5' 3"`, `13' 9.5"`, "13 9", "13-9", `9" 13'`, `0' 0"`, "1000'"),
  )
  expect tab.has_text(css("#tail-swing-advice"), `such as 13' 9"`)
  expect tab.texts(css(".waiting li button")) == ["Tail swing radius"]
  expect tab.count(css(".base, .arm")) == 0
}

test "a needed radius with twelve inches is a problem at its box, and moves no mark" {
  tab = open_yard()
  tab.click("Loads")
  tab.type("Load 1 needed radius", `30' 12"`)
  expect tab.has_text(css("#needed-0-advice"), `such as 13' 9"`)
  expect reaches(tab) == ["30.75 ft", "20 ft", "45.25 ft"]
  expect tab.texts(css(".across .tally")) == ["Makes 0 of 3 lifts"]
}

test "a radius can't be listed in both spellings, and the scale takes no mark" {
  tab = open_yard()
  for name in ["Chart", "Add a radius"] { tab.click(name) }

  tab.type("Radius 6", "12.5")
  tab.type("Capacity 6", "47,000")
  expect tab.has_text(css("#radius-5-advice"), "already listed")
  expect tab.count(css(".base, .arm")) == 0
  for name in ["Remove row 6", "Drawing"] { tab.click(name) }

  expect tab.count(css(".stage .arm")) == 1
  tab.type("Scale", "120'")
  expect tab.texts(css(".waiting li button")) == ["Scale"]
}

test "typing feet and inches makes just that figure hers, in just that setup" {
  five = "FICTIONAL: outrigger spread, front distance, rear distance, pad size, hook"
  six = "FICTIONAL: outrigger spread, front distance, rear distance, pad size, tail swing, hook"
  tab = open_tab("/")
  for name in ["ft · lb", "Add a setup"] { tab.click(name) }

  tab.type("Tail swing radius", `13' 9"`)
  expect tab.texts(css(".across th:nth-child(2) small")) == ["FICTIONAL CHART · no real crane", six]
  expect tab.texts(css(".across th:nth-child(3) small")) == [five]
  tab.click("Undo")
  expect tab.value("Tail swing radius") == "13" and tab.count(css(".made-up #tail-swing")) == 1
  expect tab.texts(css(".across th:nth-child(3) small")) == [six]
}

// 30 ft 8 in is 30.666… ft, and 10 ft 1 in is 10.083… ft.
test "inches that no decimal equals are never rounded, in an answer or in its words" {
  tab = open_yard([
    (:radius(0), `10' 1"`), (:radius(3), `30' 8"`), (:front, `15' 4"`), (:needed(0), "30.67"),
    (:needed(1), `241"`), (:needed(2), "10.08"),
  ])
  expect answers(tab)
    == [`30' 8", Short by 0' 0.04", 188%`, `20 ft, Short by 0' 1", 182%`, "45.25 ft, Too near"]
  expect facts(tab)[0] == `Outriggers 23.5 ft wide, 26' 1" long`

  // The first tick is too close to the second to have a label.
  expect tab.texts(css(".stage .tick")) == ["12.5", "20", `30' 8"`, "45.25"]
  expect tab.has_text(css(".stage .arm .tag"), `No load may go nearer than 10' 1"`)
  tab.click("Loads")
  tab.type("Load 1 needed radius", `368"`)
  tab.type("Load 3 needed radius", "10 ft 1 in")
  expect tab.texts(css(".across .tally")) == ["Makes 2 of 3 lifts"]
}
