import ../rules/fixtures { chart_of, load_of, plan_with }
import ../rules/plan { max_loads }
import ../rules/scale { Ratio }
import ../rules/units { Weight }

test "each band ends at a reach, and loads with the same reach share one" {
  loads = [load_of(500, 0), load_of(20_000, 0), load_of(4000, 0), load_of(600, 0)]
  expect Arm(plan_with(loads)).bands == [
    Band { radius: 600, from: 15.0, to: 30.0, loads: [2] },
    Band { radius: 1000, from: 30.0, to: 50.0, loads: [0, 3] },
  ]
}

test "a load at the first radius gets a badge, and no band" {
  arm = Arm(plan_with([load_of(8000, 0)]))
  expect arm.bands.is_empty() and arm.badges == [Badge { load: 0, x: 15.0, rise: 0.0, mark: 15.0 }]
}

test "a load that can leave the first radius gets no color inside it, however short its band" {
  var plan = plan_with([load_of(4000, 0)], ratio: 100_000)
  plan.chart = chart_of([(150, 9000), (300, 5000)])
  expect Arm(plan).bands == [Band { radius: 300, from: 1.5, to: 3.0, loads: [0] }]
}

test "crowded ticks keep their places, and give up some labels" {
  plan = Plan { ..plan_with([], ratio: 50_000), chart: chart_of([(300, 9), (950, 8), (1000, 7)]) }
  ticks = Arm(plan).ticks
  expect ticks.map(tick => tick.at) == [6.0, 19.0, 20.0]
  expect ticks.filter_map(tick => tick.label) == ["3", "10"]
}

type DayOfWeights = List<u8> where it.size <= max_loads

test "every mark has a badge, never beyond it, and clear of the others" (
  weights: DayOfWeights,
  ratio: Ratio,
) {
  plan = plan_with(weights.map(weight => load_of(Int(weight) * 40, 0)), ratio: ratio)
  arm = Arm(plan)
  expect arm.badges.sorted_by(badge => badge.load).map(badge => (badge.load, badge.mark))
    == plan.marks().map(mark => (mark.load, in_mm(mark.on_paper)))
  for i, badge in arm.badges {
    expect arm.bounds().x + 2.0 < badge.x <= badge.mark < arm.tag_place().x - 4.0
    for other in arm.badges[..i] {
      expect (badge.x - other.x).hypot(badge.rise - other.rise) > 4.0
    }
  }
}

test "every tick's label is on the piece, and clear of the others" (
  gaps: List<u8>,
  tail_swing: u8,
  ratio: Ratio,
) {
  var rows: List<(Length, Weight)> = [(200, 9000)]
  for gap in gaps {
    radius = Length.of(rows[rows.size - 1].0 + Int(gap) + 1) else break
    rows.push((radius, 9000))
  }

  var plan = Plan { ..plan_with([], ratio: ratio), chart: chart_of(rows) }
  plan.footprint.tail_swing = 100 + Int(tail_swing) * 5
  arm = Arm(plan)
  var free_from = arm.strip().x
  for tick in arm.ticks {
    half = lettering.width(tick.label else continue, tick_label_size) / 2.0
    expect free_from < tick.x - half and tick.x + half < arm.tag_place().x
    free_from = tick.x + half
  }
}
