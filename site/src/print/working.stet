// The arithmetic and the chart behind the marks, so that someone else can check them on site.
import ../art/colors { ink, warning_red }
import ../art/geometry { Rect }
import ../art/lettering
import ../art/pen { Words }
import ../rules/answer
import ../rules/packing { Part }
import ../rules/plan { Plan }
import ../rules/wording

const width = 240.0
const line_height = 4.2
const size = 2.9
const no_break_space = "\u{a0}"

// The flag for a fictional chart shares a line, since one of its own would push the sample onto a
// second sheet. This is its width, which is about 50 mm, and a gap.
const flag_room = 60.0

// The working may be on a sheet with neither piece's tag, so it has to flag a fictional hook and a
// fictional chart itself. This goes in the caption above each of its parts.
pub fn remark(plan: Plan) -> Text {
  hook = if plan.fictional.figures.has(:hook) { "a FICTIONAL hook" } else { "hook" }
  "Each sum is load + rigging + {hook}. Reach is rounded inward to a radius that the chart lists."
}

// The flag leads the chart's first line.
fn chart_indent(plan: Plan) -> F64 {
  if plan.fictional.has_chart { flag_room } else { 0.0 }
}

fn chart_lines(plan: Plan) -> List<Text> {
  units = plan.scale.units
  rows = plan.chart.rows.map(row => {
    "{units.weight_text(row.capacity)} at {units.length_text(row.radius)}".replace(
      " ",
      no_break_space,
    )
  })

  lettering.wrap("Chart as entered: {rows.join(" · ")}", size, width, indent: chart_indent(plan))
}

fn baseline(line: Int) -> F64 { size + F64(line) * line_height }

// Each load has a line, and another if it has a needed radius.
fn lines_before(plan: Plan, index: Int) -> Int {
  index + plan.loads[..index].count(load => load.needed is not none)
}

fn lines_before_chart(plan: Plan) -> Int {
  lines_before(plan, plan.loads.size) + (if wording.tally(plan) is none { 0 } else { 1 })
}

pub fn bounds(plan: Plan) -> Rect {
  Rect {
    x: 0.0,
    y: 0.0,
    width,
    height: F64(lines_before_chart(plan) + chart_lines(plan).size) * line_height,
  }
}

pub view Working(plan: Plan) {
  chart_top = lines_before_chart(plan)

  for index, load in plan.loads key index {
    (mark, color) = match wording.reach(plan, index, lead: "Out to ") {
      some(reach) => (reach, ink)
      none => (Text("NO MARK"), warning_red)
    }
    y = baseline(lines_before(plan, index))
    <g class="working-line">
      <Words text="{index + 1}. {load.name}" x={0.0} y={y} size={size} room={57.0} is_bold/>
      <Words text={mark} x={60.0} y={y} size={size} room={24.0} is_bold color={color}/>
      <Words text={wording.sum(plan, load)} x={86.0} y={y} size={size} room={61.0}/>
      <Words
        text={wording.reason(plan, load)}
        x={150.0}
        y={y}
        size={size}
        room={90.0}
        color={color}
      />
    </g>
    <Need plan={plan} index={index} y={y + line_height}/>
  }
  if wording.tally(plan) is some(tally) {
    <Words
      text={tally}
      x={0.0}
      y={baseline(chart_top - 1)}
      size={size}
      is_bold
      class="working-tally"
    />
  }
  <ChartFlag plan={plan} x={0.0} y={baseline(chart_top)}/>
  for i, line in chart_lines(plan) key i {
    x = if i == 0 { chart_indent(plan) } else { 0.0 }
    <Words text={line} x={x} y={baseline(chart_top + i)} size={size} class="chart-copy"/>
  }
}

view Need(plan: Plan, index: Int, y: F64) {
  need = wording.need(plan.loads[index], plan.scale.units) else return
  words = [wording.outcome(plan, index), wording.share(plan, index)].filter_map(it => it).join(", ")
  color = if answer.of(plan, index) is :makes_it(_) { ink } else { warning_red }

  <g class="working-need">
    <Words text={need} x={60.0} y={y} size={size} room={24.0}/>
    <Words text={words} x={86.0} y={y} size={size} is_bold color={color}/>
  </g>
}

// A very long chart runs on to later parts, away from the flag that leads it. So they each have one
// at the right end of their caption, past the remark.
pub view CaptionFlag(plan: Plan, part: Part, y: F64) {
  if part.number > 1 { <ChartFlag plan={plan} x={width - flag_room} y={y}/> }
}

view ChartFlag(plan: Plan, x: F64, y: F64) {
  if not plan.fictional.has_chart { return }
  <Words
    text={wording.fictional_chart}
    x={x}
    y={y}
    size={size}
    is_bold
    color={warning_red}
    class="working-flag"
  />
}
