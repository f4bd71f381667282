import codec
import test_tabs { BrowserTab, css, open_tab }
import ../form/draft { Draft }
import ../support/driving { cell, choose, chosen, open_job }
import ../support/the_day { crowded_day, day, day_answers, full, half, long }
import ../support/the_yard { open_yard }

with test_tabs

const rise = "The capacity goes up at 8 m. No mark ends there. Check it against your chart."

fn column(tab: BrowserTab, setup: Int) -> List<Text> {
  [0, 1, 2, 3].map(load => cell(tab, ".across", load, setup))
}

fn row(tab: BrowserTab, load: Int) -> List<Text> {
  [0, 1, 2].map(setup => cell(tab, ".across", load, setup))
}

fn tallies(tab: BrowserTab) -> List<Text> { tab.texts(css(".across .tally")) }

test "the day's loads are each set against each setup" {
  tab = open_job(day)
  expect [0, 1, 2].map(setup => column(tab, setup)) == day_answers
  expect tab.texts(css(".across .setup-heading > *"))
    == [full, "Makes 2 of 4 lifts", half, "Makes 0 of 4 lifts", long, "Makes 2 of 4 lifts", rise]
  expect tab.texts(css(".across .need"))
    == ["Needs 10 m", "Needs 14.5 m", "Needs 5 m", "Needs 24 m"]
  expect tab.has_text(css(".comparison"), "at up to 80% of each chart")
  expect tab.texts(css(".across .answer .success")) == List.filled(4, Text("Makes it"))
}

test "a kilogram more of hook changes only its own setup, and the percentage changes them all" {
  tab = open_job(day)
  tab.click("Crane")
  tab.type("Hook block", "451")
  expect column(tab, 0)[0] == "8 m, Short by 2 m, 81%"
  expect [column(tab, 1), column(tab, 2)] == day_answers[1..]
  tab.click(css(".across .setup-choice", text: long))
  expect chosen(tab) == long and tab.value("Hook block") == "200"
  tab.click("Undo")
  expect chosen(tab) == full and tab.value("Hook block") == "450"
  tab.click("Chart")
  tab.type("Plan up to", "85")
  expect tallies(tab) == [3, 1, 3].map(count => "Makes {count} of 4 lifts")
}

test "a needed radius changes its load's answers, and moves no mark" {
  tab = open_job(day)
  tab.click("Loads")
  cases: List<(Str, List<Str>)> = [
    ("3.99", [", Too near", ", Too near", ", Too near"]),
    ("4", [", Makes it, 7%", ", Makes it, 8%", ", Too near"]),
    ("7", [", Makes it, 13%", ", Makes it, 19%", ", Makes it, 17%"]),
    ("28.01", [", Short by 6.01 m", ", Short by 10.01 m", ", Short by 0.01 m"]),
    ("x", ["", "", ""]),
  ]
  for (needed, ends) in cases {
    tab.type("Load 4 needed radius", needed)
    expect row(tab, 3) == ["22 m{ends[0]}", "18 m{ends[1]}", "28 m{ends[2]}"]
    expect tab.attribute(css(".stage .mark-4"), "r") == "110"
    expect tab.count(css("#needed-3-advice")) == (if needed == "x" { 1 } else { 0 })
  }

  expect tallies(tab)[2] == "Makes 1 of 4 lifts"
}

test "a setup with a mistake needs mending, and the others keep their answers" {
  tab = open_job(day)
  choose(tab, 1)
  tab.click("Chart")
  tab.type("Capacity 3", "")
  expect tallies(tab) == ["Makes 2 of 4 lifts", "Needs mending", "Makes 2 of 4 lifts"]
  expect [0, 1, 2].map(setup => column(tab, setup))
    == [day_answers[0], ["", "", "", ""], day_answers[2]]
  tab.click("Remove this setup")
  expect [column(tab, 0), column(tab, 1)] == [day_answers[0], day_answers[2]]
  tab.click("Drawing")
  tab.type("Scale", "5000")
  expect tallies(tab) == ["Needs mending", "Needs mending"] and tab.count(css(".answer")) == 0
  expect tab.count(css(".across .load-name")) == 4
}

test "with no needed radius there are only reaches and warnings, and with no loads, only headings" {
  tab = open_tab("/")
  tab.click("Loads")
  tab.type("Load 2 rigging", "")
  expect column(tab, 0) == ["8 m", "No weight", "18 m", "Too heavy"] and tallies(tab).is_empty()
  for _ in 0..4 { tab.click("Remove load 1") }

  expect tab.is_visible("There are no loads to compare.")
  expect tab.texts(css(".across .setup-heading small"))[0] == "FICTIONAL CHART · no real crane"
}

test "on a phone each setup is a card with the same answers, and can be chosen" {
  tab = open_job(day)
  tab.resize(360, 740)
  expect not tab.is_visible(css(".across"))
  expect [0, 1, 2].map(setup => [0, 1, 2, 3].map(load => cell(tab, ".by-setup", setup, load)))
    == day_answers
  expect tab.texts(css(".by-setup tr:nth-child(3) .setup-heading > *"))
    == [long, "Makes 2 of 4 lifts", rise]
  tab.click(css(".by-setup .setup-choice", text: half))
  expect chosen(tab) == half
}

test "six setups and ten loads fit any screen" {
  set_time_limit(2m)
  tab = open_job(crowded_day)
  tab.click("Crane")
  tab.type("Setup name", "")
  tab.paste("Setup name", "W".repeat(90))
  for width in [320, 700, 1024, 1280] {
    tab.resize(width, 740)
    expect tab.texts(css(".answer")).size == 50 and tab.texts(css(".setup-heading")).size == 6
    expect not tab.overflows_horizontally(
      css("html, .setups, .across, .by-setup, .answer, .setup-heading")
    )
  }
}

// The table lays out a card in another way once it has many cells.
test "on a card, each load's name has room beside its answer, however many loads there are" {
  set_time_limit(2m)
  count = each(1, 4, 10)
  tab = open_job(Draft { ..day, loads: crowded_day.loads[..count] })
  for width in [320, 600] {
    tab.resize(width, 740)
    names = tab.bounding_boxes(css(".by-setup .load-name"))
    answers = tab.bounding_boxes(css(".by-setup .answer"))
    expect names.size == 3 * count
    for i, name in names {
      expect name.x < 40.0 and name.width > 120.0 and name.x + name.width <= answers[i].x
    }
  }
}

test "on a phone's card, two loads with one name have their own numbers, in their marks' colors" {
  tab = open_yard([(:load_name(1), "Chiller")])
  tab.resize(360, 740)
  expect tab.texts(css(".by-setup .load-number")) == ["1", "2", "3"]
  expect tab.texts(css(".by-setup .load-name > :last-child"))
    == ["Chiller Needs 30.75 ft", "Chiller Needs 20.5 ft", "Steel Needs 9.75 ft"]
  for number in 1..=3 {
    color = tab.attribute(css(".stage .mark-{number}"), "fill") else panic("no mark")
    style = tab.attribute(css(".by-setup td:nth-child({number + 1}) .load-number"), "style")
    levels = (codec.from_hex(color[1..]) else panic("not a color")).map(level => "{level}")
    expect style == "background-color: rgb({levels.join(", ")});"
  }

  // A setup that needs mending has no answers for them to stand beside.
  tab.click("Add a setup")
  expect tab.count(css(".by-setup tbody tr")) == 2 and tab.count(css(".by-setup .load-name")) == 3
}

test "a line with only a needed radius is a load once that can be read" {
  tab = open_tab("/")
  for name in ["See the sheets", "Loads", "Add a load"] { tab.click(name) }

  tab.type("Load 5 needed radius", "x")
  expect tab.count(css(".advice")) == 1 and tab.count(css("#needed-4-advice")) == 1
  expect tab.count(css(".across .load-name")) == 4 and tallies(tab).is_empty()

  tab.type("Load 5 needed radius", "12")
  expect tab.count(css(".advice")) == 2
  expect tab.count(css("#weight-4-advice, #rigging-4-advice")) == 2
  expect tab.texts(css(".across .load-name > :last-child"))[4] == "Load 5 Needs 12 m"
  expect cell(tab, ".across", 4, 0) == "No weight" and tallies(tab) == ["Makes 0 of 5 lifts"]
  while tab.is_enabled("Next sheet") { tab.click("Next sheet") }

  expect tab.texts(css(".preview .working-need text")) == ["Needs 12 m", "No weight"]
}
