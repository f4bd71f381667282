// The small things that every drawing is made with.
import ./colors { ink }
import ./geometry { Rect }
import ./lettering

// How far a piece's cutting line reaches past its artwork, with a little to spare.
pub const cut_margin = 1.5

pub type Anchor = start | middle | end

// Text that would be wider than `room` is squeezed, so that no word is ever cut off.
pub view Words(
  text: Str,
  x: F64,
  y: F64,
  size: F64 = 2.6,
  room: F64 = 1000.0,
  is_bold: Bool = false,
  anchor: Anchor = :start,
  color: Literal = ink,
  ...text,
) {
  <text
    x={x}
    y={y}
    fill={color}
    font-size={size}
    font-weight={if is_bold { "bold" } else { "normal" }}
    text-anchor={anchor.name}
    textLength={if lettering.width(text, size) > room { some(room) } else { none }}
    lengthAdjust="spacingAndGlyphs"
    ...
  >
    {text}
  </text>
}

pub view Block(at: Rect, ...rect) {
  <rect x={at.x} y={at.y} width={at.width} height={at.height} .../>
}

// One line around several shapes that overlap. They're drawn fat in ink, and then a little less fat
// in white, which leaves only the rim of the whole.
pub view CuttingLine(shapes: [Text]) {
  <g class="cutting-line" fill="white" stroke-linejoin="round">
    for i, shape in shapes key i { <path d={shape} stroke={ink} stroke-width="2.5"/> }
    for i, shape in shapes key i { <path d={shape} stroke="white" stroke-width="2"/> }
  </g>
}

// At a small scale the crosshair shrinks, to stay clear of the `nearest` thing that's to scale.
pub view PinHole(nearest: F64) {
  radius = min(1.5, nearest / 2.0)

  <g stroke={ink} stroke-width="0.2">
    <circle class="pin" r={radius} fill="white"/>
    <path d="M{-radius} 0H{radius}M0 {-radius}V{radius}"/>
  </g>
}

pub view LoadBadge(load: Int, x: F64, y: F64) {
  <circle cx={x} cy={y} r="2" fill={colors.of_load(load)}/>
  <Words text="{load + 1}" x={x} y={y + 0.95} is_bold anchor={:middle} color="white"/>
}

// Shows only what falls inside a rectangle, without moving or scaling it.
pub view Cropped(to: Rect, children: view()) {
  <svg
    x={to.x}
    y={to.y}
    width={to.width}
    height={to.height}
    viewBox="{to.x} {to.y} {to.width} {to.height}"
  >
    children()
  </svg>
}
