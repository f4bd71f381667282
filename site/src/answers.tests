// Reads back every figure that the page gives for a made-up job, and compares it with the model's.
import test_tabs { BrowserTab, css }
import ./art/measures { badge_line, line_end }
import ./support/driving { cell }
import ./support/made_up_jobs { Job, decimal }
import ./support/model
import ./support/typed_jobs { open_alone, open_setups }

with test_tabs

fn check_words(tab: BrowserTab, job: Job) {
  var in_table = List<Text>(), in_key = List<Text>(), in_working = List<Text>()
  for i, lift in job.lifts {
    warning = if model.gross_of(job, lift) is none { "NO WEIGHT" } else { "TOO HEAVY" }
    in_table.append([
      model.reach(job, lift, "") else "No mark",
      model.sum(job, lift),
      model.reason(job, lift),
    ])
    in_key.append([
      lift.name,
      model.weight_text(job, model.gross_of(job, lift)),
      model.reach(job, lift, "to ") else warning,
    ])
    in_working.append(["{i + 1}. {lift.name}", model.reach(job, lift, "Out to ") else "NO MARK"])
    in_working.append([model.sum(job, lift), model.reason(job, lift)])
  }

  expect tab.texts(css(".reach, .sum, .reason")) == in_table
  expect tab.texts(css(".stage .key-line > text")) == in_key
  tab.click("See the sheets")
  while tab.is_enabled("Next sheet") { tab.click("Next sheet") }

  expect tab.texts(css(".preview .working-line text")) == in_working
  needs = job.lifts.flat_map(lift => {
    if lift.needed is some(needed) {
      ["Needs {model.length_text(job, needed)}", model.answer(job, lift) else ""]
    } else {
      []
    }
  })

  expect tab.texts(css(".preview .working-need text")) == needs
  expect tab.texts(css(".preview .working-tally")).first() == model.tally(job)
  expect tab.texts(css(".preview .working-flag")) == model.flags(job)
  expect tab.has_text(
    css(".preview"),
    "A load may go from {model.length_text(job, job.chart.sorted()[0].0)} out",
  )
  rows = job.chart.sorted()
    .map(row => "{model.weight_text(job, row.1)} at {model.length_text(job, row.0)}")
  expect tab.texts(css(".preview .chart-copy")).join(" ").replace("\u{a0}", " ")
    == "Chart as entered: {rows.join(" · ")}"
}

fn check_rises(tab: BrowserTab, job: Job) {
  expect tab.texts(css(".rise")).join(" ") == model.rise_warning(job)
  expect tab.texts(css(".stage .arm .doubt")).join(" ")
    == (model.flags(job) + [model.rise_warning(job)]).join(" ").trim()
}

fn check_tags(tab: BrowserTab, job: Job) {
  (banner, scale) = ("PLANNING AID ONLY · not a lift plan", "Scale 1:{decimal(job.ratio)}")
  expect tab.texts(css(".stage .arm .tag text:not(.doubt)")) == [
    banner,
    "Unit 7",
    "{scale} · Hook {model.weight_text(job, job.hook)} · Up to {job.limit}% of chart",
    "Weights include the hook and rigging",
    "No load may go nearer than {model.length_text(job, job.chart.sorted()[0].0)}",
  ]
  expect tab.texts(css(".stage .base .tag text"))
    == [
      banner,
      "Unit 7",
      "Outriggers {model.length_text(job, job.spread)} wide, {model.length_text(job, job.front + job.rear)} long",
      "Tail swing {model.length_text(job, job.tail_swing)} · {scale}",
    ] + model.flags(job)
  expect tab.count(css(".fictional")) == model.flags(job).size
}

// How much larger a circle is drawn than its true size, in micrometers.
fn excess(tab: BrowserTab, circle: Str, true_radius: F64) -> F64 {
  radius = tab.attribute(circle, "r")?.to_float() else panic("no radius")
  ((radius - true_radius) * 1000.0).round_to(6)
}

fn check_circles(tab: BrowserTab, job: Job) {
  expect 0.0 <= excess(tab, css(".stage .tail-swing"), model.on_paper(job, job.tail_swing)) < 1.0
  var colors = Set<Text?>()
  for i, lift in job.lifts {
    (mark, in_key) = (css(".stage .mark-{i + 1}"), ".stage .key-line:nth-child({i + 1})")
    if model.last_row(job, lift) is some(row) {
      color = tab.attribute(badge_line(i), "stroke")
      if model.is_held_at_first(job, lift) {
        expect tab.count(mark) == 0
      } else {
        expect -1.0 < excess(tab, mark, model.on_paper(job, row.0)) <= 0.0
        expect tab.attribute(mark, "fill") == color
      }

      expect color == tab.attribute(css("{in_key} circle"), "fill") and not colors.has(color)
      colors.add(color)
    } else {
      expect tab.count(mark) == 0 and tab.count(css("{in_key} circle")) == 0
    }
  }
}

fn check_badge_lines(tab: BrowserTab, job: Job) {
  for i, lift in job.lifts {
    if model.last_row(job, lift) is some(row) {
      expect -0.001 <= (line_end(tab, i) - model.on_paper(job, row.0)).round_to(6) <= 0.0
    } else {
      expect tab.count(badge_line(i)) == 0
    }
  }
}

test "the marks, the tags, the table, the key and the working agree with a plain model" (
  seed: u32,
) {
  set_time_limit(5m)
  job = Job(seed)
  tab = open_alone(job)
  check_circles(tab, job)
  check_badge_lines(tab, job)
  check_rises(tab, job)
  check_tags(tab, job)
  check_words(tab, job)
}

test "each setup's column, and the chosen one's marks, are those of that setup alone" (seed: u32) {
  set_time_limit(5m)
  first = Job(seed)
  jobs = List.filled_by(Int(seed) % 6 + 1, i => if i == 0 {
    first
  } else {
    first.variant(seed +% u32(i))
  })

  chosen = Int(seed) / 6 % jobs.size
  tab = open_setups(jobs, chosen)
  check_circles(tab, jobs[chosen])
  for setup, job in jobs {
    heading = ".across th:nth-child({setup + 2})"
    expect tab.texts(css("{heading} button")) == ["Unit {setup + 7}"]
    expect tab.texts(css("{heading} .tally")).first() == model.tally(job)
    expect tab.texts(css("{heading} small")).join(" ")
      == ([model.rise_warning(job)] + model.flags(job)).join(" ").trim()
    for load, lift in job.lifts {
      words = [model.reach(job, lift, ""), model.answer(job, lift)].filter_map(it => it).join(", ")
      expect cell(tab, ".across", load, setup) == words.replace("% of chart", "%")
    }
  }
}
