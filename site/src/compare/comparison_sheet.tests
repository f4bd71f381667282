import test_tabs { BoundingBox, BrowserTab, css }
import ../form/draft { ChartLine, Draft }
import ../support/driving { open_job }
import ../support/the_day { crowded_day, day, day_answers, full, half, long }

with test_tabs

fn print_all(draft: Draft, paper: Str = "A4") -> BrowserTab {
  tab = open_job(draft)
  for name in ["See the sheets", paper, "All setups"] { tab.click(name) }

  tab.set_printing(true)
  tab
}

fn column(tab: BrowserTab, number: Int) -> Text {
  tab.texts(css(".printout .cell-{number} text")).join(" ").replace("% of chart", "%")
}

test "the last sheet has each setup's heading and answers, and says it's only a planning aid" {
  var draft = day
  draft.setups[1].chart[2].capacity = ""
  tab = print_all(draft)
  expect tab.texts(css(".paper:last-child .heading text")) == [
    "The comparison",
    "Only a planning aid. The crane's own chart and the lift plan decide every lift.",
    "Sheet 1 of 1 · A4",
    "How far out each load may go, at up to 80% of each chart.",
  ]
  rise = "The capacity goes up at 8 m. No mark ends there. Check it against your chart."
  answers = day_answers.map(cells => cells.join(" ").replace(",", ""))
  expect [0, 1, 2, 3].map(number => column(tab, number)) == [
    "1. Generator Needs 10 m 2. Chiller Needs 14.5 m 3. Stair Needs 5 m 4. Steel Needs 24 m",
    "{full} Makes 2 of 4 lifts {answers[0]}",
    "{half} Needs mending",
    "{long} Makes 2 of 4 lifts {rise} {answers[2]}",
  ]
}

// No text of the comparison lies over another, or runs off its sheet.
fn check_room(tab: BrowserTab) {
  sheets = tab.bounding_boxes(css(".printout .sheet:has(.strip)"))

  // Chromium rounds a text's box out to 4 mm, where its letters take less than 3 mm, or 11 pixels.
  boxes = tab.bounding_boxes(css(".printout .strip text"))
    .map(box => BoundingBox { ..box, y: box.y + 2.0, height: box.height - 4.0 })
  for i, box in boxes {
    expect not boxes[..i].any(other => other.overlaps(box))
    expect sheets.any(sheet => {
      sheet.y < box.y
        and box.y + box.height < sheet.y + sheet.height
        and box.x + box.width < sheet.x + sheet.width
    })
  }
}

test "six setups with long names and ten loads fit one sheet, with their flags" {
  set_time_limit(2m)
  tab = print_all(crowded_day, paper: each("A4", "Letter"))
  expect tab.count(css(".printout .sheet:has(.strip)")) == 1
  expect column(tab, 2).starts_with(
    "{crowded_day.setups[1].name} Makes 0 of 10 lifts FICTIONAL CHART · no real crane FICTIONAL: outrigger spread,"
  )
  expect column(tab, 3).contains("at 8 m. No mark ends there. Check it against your chart.")
  check_room(tab)
}

test "a comparison that runs on loses nothing, and has the headings on each sheet" {
  set_time_limit(2m)
  var draft = crowded_day
  draft.setups[0].name = "W".repeat(90)
  draft.setups[4].name = "Far too long ".repeat(500)
  draft.setups[5].chart =
    List.filled_by(100, i => ChartLine { radius: "{i + 1}", capacity: "{20_000 + i}" })
  tab = print_all(draft)
  count = tab.count(css(".printout .sheet:has(.strip)"))
  expect count > 1 and column(tab, 4).split_text(draft.setups[3].name).list().size == count + 1
  expect every radius in 2..=100 { column(tab, 6).contains("at {radius} m") }
  expect tab.count(css(".printout .cell-6 text", text: "only at 1 m")) == 10
  check_room(tab)
}
