// Jobs made up from a seed, and a plain model of their answers. The model is written from the spec,
// and has to stay clear of the code in rules/, or one slip would be in both.
import random
import test_tabs { BrowserTab }
import ./form/draft { ChartLine, Draft, LoadLine, Setup }
import ./rules/crane_figure { CraneFigure }
import ./support/driving { open_job }

pub data Lift { name: Text, weight: Int?, rigging: Int?, needed: Int? = none }

// Lengths are in 1,200ths of a meter or a foot.
const hundredth = 12
const inch = 100

const sample_kilograms = [22_222, 17_777, 11_111, 7777, 5555, 4444, 3333, 2666, 2222, 1777]
const sample_pounds = [55_555, 33_333, 24_444, 15_555, 9999, 6666, 4888, 3555]

// The ratio is in hundredths. The chart's pairs are a radius and a capacity, unsorted.
pub data Job {
  is_metric: Bool,
  ratio: Int,
  spread: Int,
  front: Int,
  rear: Int,
  pad: Int,
  tail_swing: Int,
  hook: Int,
  limit: Int,
  chart: List<(Int, Int)>,
  lifts: List<Lift>,
}

// What she could type that's nearest to this length, and no shorter. Half of those in feet are in
// whole inches.
fn at_least(length: Int, is_metric: Bool, edit rng: random.Rng) -> Int {
  step = if is_metric or rng.below(2) == 0 { hundredth } else { inch }
  length.ceil_div(step) * step
}

// The nearest length that she could type, on one side of this one.
fn beside(length: Int, side: Int, is_metric: Bool) -> Int {
  var next = length + side
  while next % hundredth != 0 and (is_metric or next % inch != 0) { next += side }

  next
}

// The chart mostly falls, with some dips. Each load is within a kilogram or a pound of what some
// row allows, and most need a radius within a step of some row's, since that's where a slip would
// show. A third of the charts have a capacity from one of the two samples.
pub fn Job.new(seed: u32, may_be_in_feet: Bool = true) -> Job {
  var rng = random.new(seed)
  is_metric = rng.below(2) == 0 or not may_be_in_feet
  (hook, limit) = (rng.below(1200), if rng.below(3) == 0 { 100 } else { 40 + rng.below(60) })
  var chart = List<(Int, Int)>(), radius = 200 * hundredth
  for _ in 0..=rng.below(7) {
    gap = [1, 600, 1200, 3660, 12_000][rng.below(5)]
    radius = at_least(radius + gap, is_metric, edit rng)
    chart.push((radius, 120_000_000 / radius + rng.below(6000)))
  }

  rng.shuffle(edit chart)
  if rng.below(3) == 0 {
    chart[0].1 = if rng.below(2) == 0 {
      sample_kilograms[rng.below(10)]
    } else {
      sample_pounds[rng.below(8)]
    }

    rng.shuffle(edit chart)
  }

  var lifts = List<Lift>()
  for number in 1..=rng.below(11) {
    (capacity, rigging) = (chart[rng.below(chart.size)].1, rng.below(4) * 350)
    weight = max(capacity * limit / 100 - hook - rigging + rng.below(3) - 1, 0)
    missing = rng.below(12)
    needed = beside(chart[rng.below(chart.size)].0, rng.below(3) - 1, is_metric)
    lifts.push(Lift {
      name: "Crate {number}",
      weight: if missing == 0 { none } else { weight },
      rigging: if missing == 1 { none } else { rigging },
      needed: if rng.below(4) == 0 { none } else { needed },
    })
  }

  Job {
    is_metric,
    ratio: [9600, 20_000, 28_284, 50_000, 125_000][rng.below(5)],
    spread: at_least(3600 + rng.below(7200), is_metric, edit rng),
    front: at_least(2400 + rng.below(4800), is_metric, edit rng),
    rear: at_least(2400 + rng.below(4800), is_metric, edit rng),
    pad: at_least(600 + rng.below(1800), is_metric, edit rng),
    tail_swing: at_least(2400 + rng.below(4800), is_metric, edit rng),
    hook,
    limit,
    chart,
    lifts,
  }
}

pub fn decimal(hundredths: Int) -> Text { "{F64(hundredths) / 100.0}" }

// One of the ways to type a length. Which one varies with the length and the job.
fn Job.typed(self, length: Int) -> Text {
  var ways = List<Text>()
  if length % hundredth == 0 {
    number = decimal(length / hundredth)
    if @is_metric { return number }
    ways.append([number, "{number}'", "{number} ft"])
  }

  if length % inch == 0 {
    (feet, inches) = (length / inch / 12, length / inch % 12)
    ways.append([
      "{feet}' {inches}\"",
      "{feet}’-{inches}",
      "{feet} FT {inches} in",
      "{length / inch}”",
    ])
  }

  ways[random.new(length + @hook).below(ways.size)]
}

pub fn Job.open(self) -> BrowserTab { open_setups([self], 0) }

// Opens jobs that differ only in their cranes, as the setups "Unit 7", "Unit 8" and so on.
pub fn open_setups(jobs: [Job], chosen: Int) -> BrowserTab {
  first = jobs[0]
  draft = Draft {
    ratio: decimal(first.ratio),
    limit: "{first.limit}",
    loads: first.lifts.map(lift => LoadLine {
      name: lift.name,
      weight: lift.weight?.with_commas() else "",
      rigging: lift.rigging?.with_commas() else "",
      needed: lift.needed.map(it => first.typed(it)) else "",
    }),
    setups: List.filled_by(jobs.size, i => jobs[i].setup("Unit {i + 7}")),
    chosen,
  }

  open_job(draft, is_metric: first.is_metric)
}

fn Job.setup(self, name: Str) -> Setup {
  Setup {
    name,
    spread: @typed(@spread),
    front: @typed(@front),
    rear: @typed(@rear),
    pad: @typed(@pad),
    tail_swing: @typed(@tail_swing),
    hook: "{@hook}",
    chart: @chart.map(row => ChartLine { radius: @typed(row.0), capacity: "{row.1}" }),
    own_figures: CraneFigure.all,
  }
}

// The same day with another crane. Its chart has most of the same rows, so the loads stay close.
pub fn Job.variant(self, seed: u32) -> Job {
  var rng = random.new(seed), chart = List<(Int, Int)>()
  for (radius, capacity) in @chart {
    if not chart.is_empty() and rng.below(5) == 0 { continue }
    chart.push(
      (
        radius,
        [capacity, capacity, capacity, capacity - 1, capacity * 2, capacity / 2, 0][rng.below(7)],
      )
    )
  }

  Job {
    ..self,
    spread: at_least(3600 + rng.below(7200), @is_metric, edit rng),
    hook: @hook + rng.below(2),
    chart,
  }
}

pub fn Job.length(self, length: Int) -> Text {
  if length % hundredth != 0 { return "{length / 1200}' {decimal(length % 1200)}\"" }
  decimal(length / hundredth) + (if @is_metric { " m" } else { " ft" })
}

pub fn Job.weight(self, weight: Int?) -> Text {
  known = weight else return "?"
  known.with_commas() + (if @is_metric { " kg" } else { " lb" })
}

// In millimeters, and not rounded.
pub fn Job.on_paper(self, length: Int) -> F64 {
  F64(length) / F64(hundredth) * (if @is_metric { 1000.0 } else { 304.8 }) / F64(@ratio)
}

pub fn Job.gross(self, lift: Lift) -> Int? { @hook + (try lift.rigging) + (try lift.weight) }
pub fn Job.allows(self, capacity: Int) -> Int { capacity * @limit / 100 }

pub fn Job.flags(self) -> List<Text> {
  made_up = if @is_metric { sample_kilograms[..] } else { sample_pounds[..] }
  if @chart.any(row => made_up.has(row.1)) { ["FICTIONAL CHART · no real crane"] } else { [] }
}

// The radii that list more than the row just before them, from the pin outward.
pub fn Job.rises(self) -> List<Int> {
  @chart.sorted().filter_map(row => {
    before = try @chart.filter(other => other.0 < row.0).max()
    if row.1 > before.1 { some(row.0) } else { none }
  })
}

// The farthest row that doesn't rise, of those that the load gets to without passing one that can't
// carry it.
pub fn Job.last_row(self, lift: Lift) -> (Int, Int)? {
  gross = try @gross(lift)
  covered = @chart.filter(row => @chart.all(other => other.0 > row.0 or gross <= @allows(other.1)))
  covered.filter(row => not @rises().has(row.0)).max()
}

pub fn Job.is_held_at_first(self, lift: Lift) -> Bool { @last_row(lift) == @chart.min() }

// What the lift uses of the chart, found by trying each percentage.
fn Job.share(self, gross: Int, needed: Int) -> Int? {
  end = try @chart.filter(row => row.0 >= needed and not @rises().has(row.0)).min()
  weakest = try @chart.filter(row => row.0 <= end.0).map(row => row.1).min()
  if weakest == 0 { return none }
  var percent = 0
  while weakest * percent < gross * 100 { percent += 1 }

  percent
}

// The answer for a load after its reach, such as "Short by 4 m, 135% of chart".
pub fn Job.answer(self, lift: Lift) -> Text? {
  gross = @gross(lift) else return "No weight"
  (mark, _) = @last_row(lift) else return "Too heavy"
  needed = try lift.needed
  if @chart.all(row => needed < row.0) { return "Too near" }
  share = @share(gross, needed).map(percent => ", {percent.with_commas()}% of chart") else ""
  if mark >= needed { "Makes it{share}" } else { "Short by {@length(needed - mark)}{share}" }
}

pub fn Job.tally(self) -> Text? {
  if @lifts.all(lift => lift.needed is none) { return none }
  made = @lifts.count(lift => (@answer(lift) else "").starts_with("Makes it"))
  "Makes {made} of {@lifts.size} lift" + (if @lifts.size == 1 { "" } else { "s" })
}
