// The key on the arm's tag. It lists every load, so that a warning travels with the piece.
import ../rules/plan { Plan }
import ../rules/wording
import ./arm_shape { key_line_height, tag_width }
import ./colors { warning_red }
import ./pen { LoadBadge, Words }

pub view Key(plan: Plan, x: F64, y: F64) {
  <g transform="translate({x} {y})">
    for index in 0..plan.loads.size {
      <g class="key-line" transform="translate(0 {(F64(index) + 0.6) * key_line_height})">
        <KeyLine plan={plan} index={index}/>
      </g>
    }
  </g>
}

view KeyLine(plan: Plan, index: Int) {
  (load, units) = (plan.loads[index], plan.scale.units)
  gross = plan.gross(load).map(weight => units.weight_text(weight)) else "?"

  <Words text={load.name} x={5.2} y={0.9} room={34.0} is_bold/>
  <Words text={gross} x={54.5} y={0.9} room={14.0} anchor={:end}/>
  if wording.reach(plan, index, lead: "to ") is some(reach) {
    <Words text={reach} x={tag_width} y={0.9} room={14.0} is_bold anchor={:end}/>
    <g><LoadBadge load={index} x={2.0} y={0.0}/></g>
  } else {
    warning = if plan.verdict(load) == :too_heavy { "TOO HEAVY" } else { "NO WEIGHT" }
    <Words
      text={warning}
      x={tag_width}
      y={0.9}
      room={14.0}
      is_bold
      anchor={:end}
      color={warning_red}
    />
    <WarningSign/>
  }
}

view WarningSign() {
  <g>
    <path d="M2 -2l2.2 3.8h-4.4z" fill={warning_red}/>
    <path d="M2 -0.7v1.3m0 0.3v0.5" stroke="white" stroke-width="0.5"/>
  </g>
}
