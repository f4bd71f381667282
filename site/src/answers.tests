// Reads back every figure that the page gives for a made-up job, and compares it with the model's.
import test_tabs { BrowserTab, css }
import ./art/measures { badge_line, line_end }
import ./made_up_jobs { Job, Lift, decimal, open_setups }
import ./support/driving { cell }

with test_tabs

fn sum(job: Job, lift: Lift) -> Text {
  (weight, rigging) = (lift.weight?.with_commas() else "?", lift.rigging?.with_commas() else "?")
  "{weight} + {rigging} + {job.hook.with_commas()} = {job.weight(job.gross(lift))}"
}

fn reason(job: Job, lift: Lift) -> Text {
  if job.gross(lift) is none { return "A weight is missing or can't be read" }
  share = if job.limit == 100 { "" } else { " ({job.limit}%)" }
  if job.last_row(lift) is some(row) {
    return "Chart allows {job.weight(job.allows(row.1))}{share} there"
  }

  (radius, capacity) = job.chart.sorted()[0]
  "Too heavy: chart allows {job.weight(job.allows(capacity))}{share} at {job.length(radius)}"
}

fn reach(job: Job, lift: Lift, lead: Str) -> Text? {
  radius = job.length((try job.last_row(lift)).0)
  if job.is_held_at_first(lift) { "only at {radius}" } else { "{lead}{radius}" }
}

fn check_words(tab: BrowserTab, job: Job) {
  var in_table = List<Text>(), in_key = List<Text>(), in_working = List<Text>()
  for i, lift in job.lifts {
    warning = if job.gross(lift) is none { "NO WEIGHT" } else { "TOO HEAVY" }
    in_table.append([reach(job, lift, "") else "No mark", sum(job, lift), reason(job, lift)])
    in_key.append([lift.name, job.weight(job.gross(lift)), reach(job, lift, "to ") else warning])
    in_working.append(["{i + 1}. {lift.name}", reach(job, lift, "Out to ") else "NO MARK"])
    in_working.append([sum(job, lift), reason(job, lift)])
  }

  expect tab.texts(css(".reach, .sum, .reason")) == in_table
  expect tab.texts(css(".stage .key-line > text")) == in_key
  tab.click("See the sheets")
  while tab.is_enabled("Next sheet") { tab.click("Next sheet") }

  expect tab.texts(css(".preview .working-line text")) == in_working
  needs = job.lifts.flat_map(lift => {
    if lift.needed is some(needed) {
      ["Needs {job.length(needed)}", job.answer(lift) else ""]
    } else {
      []
    }
  })

  expect tab.texts(css(".preview .working-need text")) == needs
  expect tab.texts(css(".preview .working-tally")).first() == job.tally()
  expect tab.texts(css(".preview .working-flag")) == job.flags()
  expect tab.has_text(
    css(".preview"),
    "A load may go from {job.length(job.chart.sorted()[0].0)} out",
  )
  rows = job.chart.sorted().map(row => "{job.weight(row.1)} at {job.length(row.0)}")
  expect tab.texts(css(".preview .chart-copy")).join(" ").replace("\u{a0}", " ")
    == "Chart as entered: {rows.join(" · ")}"
}

fn rise_warning(job: Job) -> Text {
  places = job.rises().map(radius => "at {job.length(radius)}").join(" and ")
  if places.is_empty() { return "" }
  "The capacity goes up {places}. No mark ends there. Check it against your chart."
}

fn check_rises(tab: BrowserTab, job: Job) {
  expect tab.texts(css(".rise")).join(" ") == rise_warning(job)
  expect tab.texts(css(".stage .arm .doubt")).join(" ")
    == (job.flags() + [rise_warning(job)]).join(" ").trim()
}

fn check_tags(tab: BrowserTab, job: Job) {
  (banner, scale) = ("PLANNING AID ONLY · not a lift plan", "Scale 1:{decimal(job.ratio)}")
  expect tab.texts(css(".stage .arm .tag text:not(.doubt)")) == [
    banner,
    "Unit 7",
    "{scale} · Hook {job.weight(job.hook)} · Up to {job.limit}% of chart",
    "Weights include the hook and rigging",
    "No load may go nearer than {job.length(job.chart.sorted()[0].0)}",
  ]
  expect tab.texts(css(".stage .base .tag text"))
    == [
      banner,
      "Unit 7",
      "Outriggers {job.length(job.spread)} wide, {job.length(job.front + job.rear)} long",
      "Tail swing {job.length(job.tail_swing)} · {scale}",
    ] + job.flags()
  expect tab.count(css(".fictional")) == job.flags().size
}

// How much larger a circle is drawn than its true size, in micrometers.
fn excess(tab: BrowserTab, circle: Str, true_radius: F64) -> F64 {
  radius = tab.attribute(circle, "r")?.to_float() else panic("no radius")
  ((radius - true_radius) * 1000.0).round_to(6)
}

fn check_circles(tab: BrowserTab, job: Job) {
  expect 0.0 <= excess(tab, css(".stage .tail-swing"), job.on_paper(job.tail_swing)) < 1.0
  var colors = Set<Text?>()
  for i, lift in job.lifts {
    (mark, in_key) = (css(".stage .mark-{i + 1}"), ".stage .key-line:nth-child({i + 1})")
    if job.last_row(lift) is some(row) {
      color = tab.attribute(badge_line(i), "stroke")
      if job.is_held_at_first(lift) {
        expect tab.count(mark) == 0
      } else {
        expect -1.0 < excess(tab, mark, job.on_paper(row.0)) <= 0.0
        expect tab.attribute(mark, "fill") == color
      }

      expect color == tab.attribute(css("{in_key} circle"), "fill") and not colors.has(color)
      colors.add(color)
    } else {
      expect tab.count(mark) == 0 and tab.count(css("{in_key} circle")) == 0
    }
  }
}

fn check_badge_lines(tab: BrowserTab, job: Job) {
  for i, lift in job.lifts {
    if job.last_row(lift) is some(row) {
      expect -0.001 <= (line_end(tab, i) - job.on_paper(row.0)).round_to(6) <= 0.0
    } else {
      expect tab.count(badge_line(i)) == 0
    }
  }
}

test "the marks, the tags, the table, the key and the working agree with a plain model" (
  seed: u32,
) {
  set_time_limit(5m)
  job = Job(seed)
  tab = job.open()
  check_circles(tab, job)
  check_badge_lines(tab, job)
  check_rises(tab, job)
  check_tags(tab, job)
  check_words(tab, job)
}

test "each setup's column, and the chosen one's marks, are those of that setup alone" (seed: u32) {
  set_time_limit(5m)
  first = Job(seed)
  jobs = List.filled_by(Int(seed) % 6 + 1, i => if i == 0 {
    first
  } else {
    first.variant(seed +% u32(i))
  })

  chosen = Int(seed) / 6 % jobs.size
  tab = open_setups(jobs, chosen)
  check_circles(tab, jobs[chosen])
  for setup, job in jobs {
    heading = ".across th:nth-child({setup + 2})"
    expect tab.texts(css("{heading} button")) == ["Unit {setup + 7}"]
    expect tab.texts(css("{heading} .tally")).first() == job.tally()
    expect tab.texts(css("{heading} small")).join(" ")
      == ([rise_warning(job)] + job.flags()).join(" ").trim()
    for load, lift in job.lifts {
      words = [reach(job, lift, ""), job.answer(lift)].filter_map(it => it).join(", ")
      expect cell(tab, ".across", load, setup) == words.replace("% of chart", "%")
    }
  }
}
