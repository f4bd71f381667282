// Every sheet has a check ruler each way, since a printer can stretch one direction alone. It also
// has a scale bar, which catches a drawing that isn't at the scale it claims.
import ../art/colors { crane_yellow, ink }
import ../art/pen { Words }
import ../rules/scale { Scale, in_mm, mm }
import ../rules/units { Units }

const round_lengths = [1, 2, 5, 10, 20, 50, 100, 200, 500]  // In meters or feet.
const longest_bar = 125 * mm
const bar_blocks = 5

// `count` numbered divisions, each `step` millimeters long and cut into `ticks`.
data Rule { name: Text, count: Int, step: F64, ticks: Int }

table rule_for(units: Units) -> Rule {
  :metric => Rule { name: "10 cm", count: 10, step: 10.0, ticks: 10 }
  :us     => Rule { name: "4 inches", count: 4, step: 25.4, ticks: 8 }
}

fn Rule.tick_path(self) -> Text {
  var path = ""
  for tick in 0..=@count * @ticks {
    length = if tick % @ticks == 0 { 4.0 } else if tick % (@ticks / 2) == 0 { 2.2 } else { 1.3 }
    path.add("M{F64(tick) * @step / F64(@ticks)} 0v{length}")
  }

  path
}

pub view CheckRuler(units: Units) {
  rule = rule_for(units)

  <rect class="check-ruler" width={F64(rule.count) * rule.step} height="5" fill={crane_yellow}/>
  <path d={rule.tick_path()} stroke={ink} stroke-width="0.15"/>
  for number in 1..=rule.count {
    <Words text="{number}" x={F64(number) * rule.step - 0.5} y={4.2} size={2.4} anchor={:end}/>
  }
  <Words
    text="Check ruler: exactly {rule.name}. If it isn't, print again at 100%."
    x={0.0}
    y={8.0}
    is_bold
    class="ruler-name"
  />
}

pub view ScaleBar(scale: Scale) {
  lengths = round_lengths.map(it => scale.units.from_whole(it))
  length = lengths.last_where(it => scale.inward(it) <= longest_bar) else lengths[0]
  width = in_mm(scale.inward(length))
  block = width / F64(bar_blocks)

  <rect
    class="scale-bar"
    y="2"
    width={width}
    height="3"
    fill="none"
    stroke={ink}
    stroke-width="0.15"
  />
  for i in 0..bar_blocks by 2 {
    <rect x={F64(i) * block} y="2" width={block} height="3" fill={ink}/>
  }
  <Words
    text="{scale.units.length_text(length)} at {scale.name()}. It has to match the drawing's own scale bar."
    x={0.0}
    y={8.0}
    is_bold
    class="bar-name"
  />
}
