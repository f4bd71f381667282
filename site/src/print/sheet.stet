// One sheet of paper. A unit of its drawing is a millimeter.
import ../art/colors { crane_yellow }
import ../art/pen { Words }
import ./kit { Kit }
import ./paper { heading_height, side_ruler_width }
import ./part_art { PartArt }

pub view Sheet(kit: Kit, index: Int) {
  (width, height) = (kit.paper.printed_width(), kit.paper.printed_height())
  name = "Sheet {index + 1} of {kit.sheet_count()}"

  <svg
    class="sheet"
    role="img"
    aria-label={name}
    width="{width}mm"
    height="{height}mm"
    viewBox="0 0 {width} {height}"
  >
    <Heading kit={kit} name={name} width={F64(width)}/>
    for i, placed in kit.parts key i {
      if placed.sheet != index { continue }
      <g class="part" transform="translate({side_ruler_width} {heading_height + placed.top})">
        <PartArt kit={kit} part={placed.part}/>
      </g>
    }
  </svg>
}

view Heading(kit: Kit, name: Str, width: F64) {
  scale = kit.plan.scale

  <g class="heading">
    <Words text={kit.plan.setup} x={0.0} y={4.0} size={4.4} room={width - 60.0} is_bold/>
    <Words
      text="Only a planning aid. The crane's own chart and the lift plan decide every lift."
      x={0.0}
      y={8.2}
      size={2.9}
    />
    <Words text="{name} · {kit.paper.label}" x={width} y={4.0} size={3.4} is_bold anchor={:end}/>
    <Words
      text="Scale {scale.name()} · {scale.meaning()}"
      x={width}
      y={8.2}
      size={2.9}
      anchor={:end}
    />
    <rect y={heading_height - 1} width={width} height="1" fill={crane_yellow}/>
  </g>
}
