// The arithmetic and the chart behind the marks, so that someone else can check them on site.
import ../art/colors { ink, warning_red }
import ../art/geometry { Rect }
import ../art/lettering
import ../art/pen { Words }
import ../rules/plan { Plan }
import ../rules/wording

const width = 240.0
const line_height = 4.2
const size = 2.9
const no_break_space = "\u{a0}"

fn chart_lines(plan: Plan) -> List<Text> {
  units = plan.scale.units
  rows = plan.chart.rows.map(row => {
    "{units.weight_text(row.capacity)} at {units.length_text(row.radius)}".replace(
      " ",
      no_break_space,
    )
  })

  lettering.wrap("Chart as entered: {rows.join(" · ")}", size, width)
}

fn baseline(line: Int) -> F64 { size + F64(line) * line_height }

pub fn bounds(plan: Plan) -> Rect {
  Rect {
    x: 0.0,
    y: 0.0,
    width,
    height: F64(plan.loads.size + chart_lines(plan).size) * line_height,
  }
}

pub view Working(plan: Plan) {
  for index, load in plan.loads key index {
    (answer, color) = match wording.reach(plan, index, lead: "Out to ") {
      some(reach) => (reach, ink)
      none => (Text("NO MARK"), warning_red)
    }
    y = baseline(index)
    <g class="working-line">
      <Words text="{index + 1}. {load.name}" x={0.0} y={y} size={size} room={57.0} is_bold/>
      <Words text={answer} x={60.0} y={y} size={size} room={24.0} is_bold color={color}/>
      <Words text={wording.sum(plan, load)} x={86.0} y={y} size={size} room={61.0}/>
      <Words
        text={wording.reason(plan, load)}
        x={150.0}
        y={y}
        size={size}
        room={90.0}
        color={color}
      />
    </g>
  }
  for i, line in chart_lines(plan) key i {
    <Words text={line} x={0.0} y={baseline(plan.loads.size + i)} size={size} class="chart-copy"/>
  }
}
