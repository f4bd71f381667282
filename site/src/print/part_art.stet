// One part on a sheet: a window onto a figure, with its caption and whatever it needs to be joined.
import ../art/arm_art { ArmArt }
import ../art/base_art { BaseArt }
import ../art/colors { ink }
import ../art/geometry { Rect }
import ../art/pen { Block, Cropped, Words }
import ../rules/joins { flap_size }
import ../rules/packing { Part }
import ./flap_label
import ./kit { Kit }
import ./working { CaptionFlag, Working }

const caption_y = -1.6  // Just above the part.

pub view PartArt(kit: Kit, part: Part) {
  (across, down) = (part.across, part.down)
  window = Rect {
    x: F64(across.from),
    y: F64(down.from),
    width: F64(across.to - across.from),
    height: F64(down.to - down.from),
  }

  name = part.figure.title + (if part.count > 1 { " {part.number} of {part.count}" } else { "" })

  <Words text={name} x={0.0} y={caption_y} size={3.4} room={23.0} is_bold class="part-name"/>
  <Words text={kit.remark(part.figure)} x={25.0} y={caption_y} class="remark"/>
  if part.figure == :working {
    <CaptionFlag plan={kit.plan} part={part} y={caption_y}/>
  }
  <g class="window" transform="translate({-across.from} {-down.from})">
    <Cropped to={window}>
      match part.figure {
        :base => <BaseArt base={kit.base}/>
        :arm => <ArmArt arm={kit.arm} plan={kit.plan}/>
        :working => <Working plan={kit.plan}/>
      }
    </Cropped>
  </g>
  if part.count > 1 {
    <Joins
      part={part}
      setup_name={kit.plan.setup_name}
      width={window.width}
      height={window.height}
    />
  }
}

// Each edge is drawn as though it ran along the top, and is turned into place.
view Joins(part: Part, setup_name: Str, width: F64, height: F64) {
  if part.across.flap > 0 {
    <g transform="translate({width} {height}) rotate(-90)">
      <Flap length={height} under="{part.figure.title} {part.number + 1}" setup_name={setup_name}/>
    </g>
  }
  if part.down.flap > 0 {
    <g transform="translate(0 {height})">
      <Flap
        length={width}
        under="{part.figure.title} {part.number + part.columns}"
        setup_name={setup_name}
      />
    </g>
  }
  if part.is_glued_at_left() {
    <g transform="rotate(90)"><HalfDiamonds length={height}/></g>
  }
  if part.is_glued_at_top() {
    <g transform="scale(1 -1)"><HalfDiamonds length={width}/></g>
  }
  <rect
    class="part-edge"
    width={part.across.length()}
    height={part.down.length()}
    fill="none"
    stroke={ink}
    stroke-width="0.2"
    stroke-dasharray="2 1"
  />
}

view Flap(length: F64, under: Str, setup_name: Str) {
  room = length - 2.0 * flap_label.margin

  <Block
    class="flap"
    at={Rect { x: 0.0, y: 0.0, width: length, height: F64(flap_size) }}
    fill="#e6e8ec"
  />
  <path d="M0 0H{length}" stroke={ink} stroke-width="0.15"/>
  <Words
    text="Glue {under} here"
    x={length / 2.0}
    y={3.2}
    room={room}
    is_bold
    anchor={:middle}
    class="flap-name"
  />
  for i, line in flap_label.lines(setup_name, length) key i {
    <Words
      text={line}
      x={length / 2.0}
      y={6.0 + F64(i) * flap_label.line_height}
      size={flap_label.size}
      room={room}
      anchor={:middle}
      class="flap-setup"
    />
  }
  <HalfDiamonds length={length}/>
}

// These make whole diamonds with the other part's when the join is true.
view HalfDiamonds(length: F64) {
  <path class="diamonds" d="M1 0l2 -2.5 2 2.5zM{length - 5.0} 0l2 -2.5 2 2.5z" fill={ink}/>
}
