// One sheet of the comparison. Nothing on it is to scale, so it has no rulers.
import ../art/colors { ink, warning_red }
import ../art/pen { Words }
import ../print/paper { Paper, heading_height }
import ../print/sheet { HeadedSheet }
import ./layout { Layout, Strip, gutter, line_height, row_padding, text_size }

pub view ComparisonSheet(layout: Layout, paper: Paper, index: Int) {
  strips = [layout.headings] + layout.sheets[index]

  <HeadedSheet
    paper={paper}
    title="The comparison"
    note={layout.caption}
    index={index}
    count={layout.sheets.size}
  >
    for i, strip in strips key i {
      top = F64(heading_height) + row_padding + strips[..i].sum(above => above.height())
      <g class="strip" transform="translate(0 {top})"><StripArt strip={strip} layout={layout}/></g>
    }
  </HeadedSheet>
}

view StripArt(strip: Strip, layout: Layout) {
  inset = if strip.is_ruled { row_padding } else { 0.0 }

  if strip.is_ruled {
    <path d="M0 {inset / 2.0}H{layout.left(strip.cells.size)}" stroke="#b9bec9" stroke-width="0.2"/>
  }
  for column, lines in strip.cells key column {
    <g class="cell cell-{column}">
      for i, line in lines key i {
        <Words
          text={line.text}
          x={layout.left(column)}
          y={inset + text_size * 0.9 + F64(i) * line_height}
          size={text_size}
          room={layout.left(column + 1) - layout.left(column) - gutter}
          is_bold={line.is_bold}
          color={if line.is_red { warning_red } else { ink }}
        />
      }
    </g>
  }
}
