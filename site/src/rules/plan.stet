// A day's plan: one crane in one setup, its loads, and the marks that they earn on the arm.
import ./chart { Chart, Row }
import ./fictional { Fictional }
import ./scale { Scale }
import ./units { Length, Percent, Weight }

// Each load has a color of its own, and more than this many are hard to tell apart.
pub const max_loads = 10

// The outriggers are measured to the middles of their pads. `front`, `rear` and `tail_swing` start
// at the pin, which is the center of rotation.
pub data Footprint { spread: Length, front: Length, rear: Length, pad: Length, tail_swing: Length }

// A weight is none until she has given one. It's never taken to be zero. `needed` is the radius
// that the load has to reach.
pub data Load { name: Text, weight: Weight?, rigging: Weight?, needed: Length? = none }

pub data Plan {
  setup_name: Text,
  scale: Scale,
  footprint: Footprint,
  hook: Weight,
  chart: Chart,
  limit: Percent,
  loads: List<Load>,
  fictional: Fictional = Fictional {},
}

pub type Verdict = reaches(Row) | too_heavy | unweighed

// `load` is a position in the plan's loads, and `on_paper` is the mark's distance from the pin.
pub data Mark { key load: Int, radius: Length, on_paper: Int }

// All that hangs from the boom.
pub fn Plan.gross(self, load: Load) -> Size? { (try load.weight) + (try load.rigging) + @hook }

pub fn Plan.verdict(self, load: Load) -> Verdict {
  // Each warning is given for its own cause.
  spec is_weighed = load.weight is not none and load.rigging is not none
  claim (result == :unweighed) == not is_weighed
  claim (result == :too_heavy)
    == (is_weighed and not is_within_chart(self, load, @chart.rows[0].radius))

  gross = @gross(load) else return :unweighed
  :reaches(@chart.reach(gross, @limit) else return :too_heavy)
}

// The harm to avoid, put without the code's help: nowhere from the pin out to this radius does the
// chart list less than the load, its rigging and the hook weigh together.
pub spec fn is_within_chart(plan: Plan, load: Load, radius: Int) -> Bool {
  weight = load.weight else return false
  rigging = load.rigging else return false
  every row in plan.chart.rows {
    row.radius > radius or (weight + rigging + plan.hook) * 100 <= row.capacity * plan.limit
  }
}

pub fn Plan.marks(self) -> List<Mark> {
  // No mark invites an overload.
  claim every mark in result {
    0 <= mark.load < @loads.size and is_within_chart(self, @loads[mark.load], mark.radius)
  }

  // None ends at a row that rises, since that row may be a slip.
  claim every mark in result { not @chart.rises_at(mark.radius) }

  // Each stands for a radius that the chart lists, and is within a micrometer of it, on the inside.
  claim every mark in result {
    any row in @chart.rows { row.radius == mark.radius }
  }

  claim every mark in result {
    mark.on_paper * @scale.ratio
      <= mark.radius * @scale.units.micrometers * 100
      < (mark.on_paper + 1) * @scale.ratio
  }

  claim every mark in result { mark.on_paper == @scale.inward(mark.radius) }

  // No load is held back: if it's covered out to a row that doesn't rise, it's marked that far.
  claim every index in 0..@loads.size {
    every row in @chart.rows {
      if is_within_chart(self, @loads[index], row.radius) and not @chart.rises_at(row.radius) {
        any mark in result { mark.load == index and mark.radius >= row.radius }
      }
    }
  }

  // A load has a mark just when its verdict isn't a warning.
  claim every index in 0..@loads.size {
    (@verdict(@loads[index]) is :reaches(_)) == any mark in result { mark.load == index }
  }

  // The radius in a load's verdict is its mark's, and it has only one mark.
  claim every mark in result {
    @verdict(@loads[mark.load]) is :reaches(row) and row.radius == mark.radius
  }

  claim every later in 0..result.size {
    every earlier in 0..later { result[earlier].load < result[later].load }
  }

  var marks = List<Mark>()
  for index, load in @loads {
    if @verdict(load) is :reaches(row) {
      marks.push(Mark { load: index, radius: row.radius, on_paper: @scale.inward(row.radius) })
    }
  }

  marks
}
