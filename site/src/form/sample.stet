// A crane that doesn't exist. Its capacities are runs of one digit, as no real chart's are.
// Saved jobs are compared with these figures, so changing one would drop its flag from them.
import ../rules/crane_figure { CraneFigure }
import ../rules/fictional { Fictional }
import ../rules/units { Units }
import ./draft { ChartLine, Draft, LoadLine, Setup }
import ./numbers

const metric = Draft {
  ratio: "200",
  setups: [
    Setup {
      name: "Origami OC-1000 (fictional), 24 m boom, outriggers fully out",
      spread: "6.4",
      front: "4.4",
      rear: "3",
      pad: "1.2",
      tail_swing: "3.8",
      hook: "250",
      chart: chart_lines([
        ("3", "22,222"), ("4", "17,777"), ("6", "11,111"), ("8", "7,777"), ("10", "5,555"),
        ("12", "4,444"), ("14", "3,333"), ("16", "2,666"), ("18", "2,222"), ("20", "1,777"),
      ]),
    },
  ],
  loads: [
    LoadLine { name: "Precast stair", weight: "6,200", rigging: "180" },
    LoadLine { name: "Rooftop chiller", weight: "3,100", rigging: "220" },
    LoadLine { name: "Roof trusses", weight: "1,500", rigging: "90" },
    LoadLine { name: "Bronze whale", weight: "22,000", rigging: "400" },
  ],
}

const us = Draft {
  ratio: "240",
  setups: [
    Setup {
      name: "Origami OC-1000 (fictional), 80 ft boom, outriggers fully out",
      spread: "22",
      front: "15",
      rear: "10",
      pad: "4",
      tail_swing: "13",
      hook: "550",
      chart: chart_lines([
        ("10", "55,555"), ("15", "33,333"), ("20", "24,444"), ("30", "15,555"), ("40", "9,999"),
        ("50", "6,666"), ("60", "4,888"), ("70", "3,555"),
      ]),
    },
  ],
  loads: [
    LoadLine { name: "Precast stair", weight: "13,700", rigging: "400" },
    LoadLine { name: "Rooftop chiller", weight: "6,200", rigging: "480" },
    LoadLine { name: "Roof trusses", weight: "3,300", rigging: "200" },
    LoadLine { name: "Bronze whale", weight: "55,000", rigging: "900" },
  ],
}

fn chart_lines(pairs: [(Str, Str)]) -> List<ChartLine> {
  pairs.map(((radius, capacity)) => ChartLine { radius, capacity })
}

pub fn draft(units: Units) -> Draft {
  if units == :metric { metric } else { us }
}

// The claims have a list of their own, so that they don't share the code's way of recognizing one.
pub spec fn is_made_up(capacity: Int, units: Units) -> Bool {
  match units {
    :metric => capacity is 22_222 | 17_777 | 11_111 | 7777 | 5555 | 4444 | 3333 | 2666 | 2222 | 1777
    :us => capacity is 55_555 | 33_333 | 24_444 | 15_555 | 9999 | 6666 | 4888 | 3555
  }
}

fn capacities_of(setup: Setup) -> List<Int> {
  setup.chart.filter_map(line => numbers.whole(line.capacity))
}

const metric_capacities = capacities_of(metric.setup())
const us_capacities = capacities_of(us.setup())

// Someone who types her own chart over the sample's may leave a capacity behind, beside any radius.
fn is_sample_capacity(capacity: Int, units: Units) -> Bool {
  claim result == is_made_up(capacity, units)

  if units == :metric { metric_capacities.has(capacity) } else { us_capacities.has(capacity) }
}

fn figure_in(typed: Setup, figure: CraneFigure, units: Units) -> Int? {
  match figure {
    :spread => numbers.length(typed.spread, units)
    :front => numbers.length(typed.front, units)
    :rear => numbers.length(typed.rear, units)
    :pad => numbers.length(typed.pad, units)
    :tail_swing => numbers.length(typed.tail_swing, units)
    :hook => numbers.whole(typed.hook)
  }
}

// The length or the weight that the sample has for one of its six figures.
pub fn value_of_figure(figure: CraneFigure, units: Units) -> Int? {
  figure_in(draft(units).setup(), figure, units)
}

// The figures that equal the sample's, and that she hasn't made her own. A job from an earlier
// version of the page has no `own_figures`, so there it's all that equal the sample's.
pub fn fictional_figures(typed: Setup, units: Units) -> List<CraneFigure> {
  claim every figure: CraneFigure {
    result.has(figure)
      == (not typed.own_figures.has(figure)
        and figure_in(typed, figure, units) == value_of_figure(figure, units))
  }

  CraneFigure.all.filter(figure => {
    not typed.own_figures.has(figure)
      and figure_in(typed, figure, units) == value_of_figure(figure, units)
  })
}

// A plan and the comparison both take their flags from here. It goes by the boxes, so that a setup
// keeps its flags while it has a mistake.
pub fn fictional_in(typed: Setup, units: Units) -> Fictional {
  claim result.has_chart == any line in typed.chart {
    numbers.whole(line.capacity) is some(capacity) and is_made_up(capacity, units)
  }

  has_chart = typed.chart.any(line => {
    numbers.whole(line.capacity) is some(capacity) and is_sample_capacity(capacity, units)
  })

  Fictional { has_chart, figures: fictional_figures(typed, units) }
}
