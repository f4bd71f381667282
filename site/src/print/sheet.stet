// One sheet of paper. A unit of its drawing is a millimeter.
import ../art/colors { crane_yellow }
import ../art/pen { Words }
import ./kit { Kit }
import ./paper { Paper, footer_height, heading_height, side_ruler_width }
import ./part_art { PartArt }
import ./rulers { CheckRuler, ScaleBar }

pub view Sheet(kit: Kit, index: Int) {
  (scale, height) = (kit.plan.scale, kit.paper.printed_height())

  <HeadedSheet
    paper={kit.paper}
    title={kit.plan.setup_name}
    note="Scale {scale.name()} · {scale.meaning()}"
    index={index}
    count={kit.sheet_count()}
  >
    for i, placed in kit.parts key i {
      if placed.sheet != index { continue }
      <g class="part" transform="translate({side_ruler_width} {heading_height + placed.top})">
        <PartArt kit={kit} part={placed.part}/>
      </g>
    }
    <g transform="translate(0 {height - footer_height - 4}) rotate(-90)">
      <CheckRuler units={scale.units}/>
    </g>
    <g transform="translate(0 {height - footer_height + 3})"><Footer kit={kit}/></g>
  </HeadedSheet>
}

pub view HeadedSheet(
  paper: Paper,
  title: Str,
  note: Str,
  index: Int,
  count: Int,
  children: view(),
) {
  (width, height) = (F64(paper.printed_width()), paper.printed_height())
  name = "Sheet {index + 1} of {count}"

  <svg
    class="sheet"
    role="img"
    aria-label={name}
    width="{width}mm"
    height="{height}mm"
    viewBox="0 0 {width} {height}"
  >
    <g class="heading">
      <Words text={title} x={0.0} y={4.0} size={4.4} room={width - 60.0} is_bold/>
      <Words
        text="Only a planning aid. The crane's own chart and the lift plan decide every lift."
        x={0.0}
        y={8.2}
        size={2.9}
      />
      <Words text="{name} · {paper.label}" x={width} y={4.0} size={3.4} is_bold anchor={:end}/>
      <Words text={note} x={width} y={8.2} size={2.9} anchor={:end}/>
      <rect y={heading_height - 1} width={width} height="1" fill={crane_yellow}/>
    </g>
    children()
  </svg>
}

view Footer(kit: Kit) {
  <CheckRuler units={kit.plan.scale.units}/>
  <g transform="translate(125 0)"><ScaleBar scale={kit.plan.scale}/></g>
  for i, step in steps(kit) key i {
    <Words text="{i + 1}. {step}" x={0.0} y={13.6 + F64(i) * 4.0} size={2.9}/>
  }
}

fn steps(kit: Kit) -> List<Text> {
  cutting = if kit.parts.any(placed => placed.part.count > 1) {
    "Cut out each dashed box, and glue it over its gray flap so that the diamonds close. Then cut around each piece's solid outline, tag and all."
  } else {
    "Cut around each piece's outline, tag and all."
  }

  nearest = kit.plan.scale.units.length_text(kit.plan.chart.innermost().radius)
  [
    cutting,
    "Push a pin through both crosshairs, with the arm on top. Measure the distance that's given above each piece.",
    "A load may go from {nearest} out to where its color and its badge's line end. The red circle is the counterweight's swing. The truck and the tags aren't to scale.",
  ]
}
