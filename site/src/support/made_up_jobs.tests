// Jobs made up from a seed. typed_jobs.tests puts one on the page, and model.tests has its answers.
import random

pub data Lift { name: Text, weight: Int?, rigging: Int?, needed: Int? }

// Lengths are in 1,200ths of a meter or a foot.
pub const hundredth = 12
pub const inch = 100

pub const sample_kilograms = [22_222, 17_777, 11_111, 7777, 5555, 4444, 3333, 2666, 2222, 1777]
pub const sample_pounds = [55_555, 33_333, 24_444, 15_555, 9999, 6666, 4888, 3555]

// The ratio is in hundredths. The chart's pairs are a radius and a capacity, unsorted.
pub data Job {
  is_metric: Bool,
  ratio: Int,
  spread: Int,
  front: Int,
  rear: Int,
  pad: Int,
  tail_swing: Int,
  hook: Int,
  limit: Int,
  chart: List<(Int, Int)>,
  lifts: List<Lift>,
}

// What she could type that's nearest to this length, and no shorter. Half of those in feet are in
// whole inches.
fn at_least(length: Int, is_metric: Bool, edit rng: random.Rng) -> Int {
  step = if is_metric or rng.below(2) == 0 { hundredth } else { inch }
  length.ceil_div(step) * step
}

// The nearest length that she could type, on one side of this one.
fn beside(length: Int, side: Int, is_metric: Bool) -> Int {
  var next = length + side
  while next % hundredth != 0 and (is_metric or next % inch != 0) { next += side }

  next
}

// The chart mostly falls, with some dips. Each load is within a kilogram or a pound of what some
// row allows, and most need a radius within a step of some row's, since that's where a slip would
// show. A third of the charts have a capacity from one of the two samples.
pub fn Job.new(seed: u32) -> Job {
  var rng = random.new(seed)
  is_metric = rng.below(2) == 0
  (hook, limit) = (rng.below(1200), if rng.below(3) == 0 { 100 } else { 40 + rng.below(60) })
  var chart = List<(Int, Int)>(), radius = 200 * hundredth
  for _ in 0..=rng.below(7) {
    gap = [1, 600, 1200, 3660, 12_000][rng.below(5)]
    radius = at_least(radius + gap, is_metric, edit rng)
    chart.push((radius, 120_000_000 / radius + rng.below(6000)))
  }

  rng.shuffle(edit chart)
  if rng.below(3) == 0 {
    chart[0].1 = if rng.below(2) == 0 {
      sample_kilograms[rng.below(10)]
    } else {
      sample_pounds[rng.below(8)]
    }

    rng.shuffle(edit chart)
  }

  var lifts = List<Lift>()
  for number in 1..=rng.below(11) {
    (capacity, rigging) = (chart[rng.below(chart.size)].1, rng.below(4) * 350)
    weight = max(capacity * limit / 100 - hook - rigging + rng.below(3) - 1, 0)
    missing = rng.below(12)
    needed = beside(chart[rng.below(chart.size)].0, rng.below(3) - 1, is_metric)
    lifts.push(Lift {
      name: "Crate {number}",
      weight: if missing == 0 { none } else { weight },
      rigging: if missing == 1 { none } else { rigging },
      needed: if rng.below(4) == 0 { none } else { needed },
    })
  }

  Job {
    is_metric,
    ratio: [9600, 20_000, 28_284, 50_000, 125_000][rng.below(5)],
    spread: at_least(3600 + rng.below(7200), is_metric, edit rng),
    front: at_least(2400 + rng.below(4800), is_metric, edit rng),
    rear: at_least(2400 + rng.below(4800), is_metric, edit rng),
    pad: at_least(600 + rng.below(1800), is_metric, edit rng),
    tail_swing: at_least(2400 + rng.below(4800), is_metric, edit rng),
    hook,
    limit,
    chart,
    lifts,
  }
}

pub fn decimal(hundredths: Int) -> Text { "{F64(hundredths) / 100.0}" }

// The same day with another crane. Its chart has most of the same rows, so the loads stay close.
pub fn Job.variant(self, seed: u32) -> Job {
  var rng = random.new(seed), chart = List<(Int, Int)>()
  for (radius, capacity) in @chart {
    if not chart.is_empty() and rng.below(5) == 0 { continue }
    chart.push(
      (
        radius,
        [capacity, capacity, capacity, capacity - 1, capacity * 2, capacity / 2, 0][rng.below(7)],
      )
    )
  }

  Job {
    ..self,
    spread: at_least(3600 + rng.below(7200), @is_metric, edit rng),
    hook: @hook + rng.below(2),
    chart,
  }
}
