// The arm, seen from above: counterweight, turntable, boom, and a hook that holds the tag.
import ../rules/plan { Plan }
import ./arm_key { Key }
import ./arm_shape { Arm, Badge, Band, Tick, tick_label_size }
import ./colors { crane_yellow, ink, warning_red }
import ./geometry { Rect, x_on_circle }
import ./lettering
import ./pen { Block, Cropped, CuttingLine, LoadBadge, PinHole, Words }
import ./tag { TagArt }

const name_size = 2.6
const name_gap = 1.2

pub view ArmArt(arm: Arm, plan: Plan) {
  tag_place = arm.tag_place()

  <g class="arm">
    <CuttingLine shapes={arm.outline()}/>
    <Hook x={arm.boom().right()} to={tag_place.x}/>
    <Boom arm={arm} plan={plan}/>
    <House arm={arm}/>
    for tick in arm.ticks { <TickArt tick={tick} edge={arm.half_width}/> }
    for badge in arm.badges { <BadgeArt badge={badge} edge={-arm.half_width}/> }
    <PinHole nearest={min(arm.tail_swing, arm.ticks[0].at)}/>
    <TagArt tag={arm.tag} x={tag_place.x} y={tag_place.y}/>
    <Key plan={plan} x={tag_place.x} y={tag_place.y + arm.tag.height()}/>
  </g>
}

// Each mark is a disc around the pin, cropped to the boom. A straight end would stick out past the
// radius at its corners. The farthest is drawn first, and the nearer ones cover it.
view Boom(arm: Arm, plan: Plan) {
  boom = arm.boom()

  <Cropped to={boom}>
    <path d={lattice(boom)} fill="none" stroke="#b9bec9" stroke-width="0.4"/>
  </Cropped>
  for band in arm.bands.reversed() { <BandArt band={band} boom={boom} plan={plan}/> }
  <Cropped to={boom}><circle r={arm.body_end()} fill={crane_yellow}/></Cropped>
  <Block at={boom} fill="none" stroke={ink} stroke-width="0.4"/>
}

fn lattice(boom: Rect) -> Text {
  (run, rise) = (boom.height / 2.0, boom.height)
  pairs = (boom.width / boom.height).ceil().to_int_clamped(1, 1000)
  "M0 {boom.y}" + "l{run} {rise}l{run} {-rise}".repeat(pairs)
}

view BandArt(band: Band, boom: Rect, plan: Plan) {
  // Close to the pin a mark is narrower than the boom, and each stripe still has to cross it.
  across = min(boom.height, 2.0 * band.to)
  height = across / F64(band.loads.size)

  for i, load in band.loads key load {
    stripe = Rect { ..boom, y: F64(i) * height - across / 2.0, height }
    <Cropped to={stripe}>
      <circle class="mark mark-{load + 1}" r={band.to} fill={colors.of_load(load)}/>
    </Cropped>
    <BandLabel
      room={Rect { ..stripe, x: band.from, width: x_on_circle(band.to, boom.y) - band.from }}
      name={plan.loads[load].name}
      reach={plan.scale.units.length_text(band.radius)}
    />
  }
}

// Says as much as there's room for. The key has the rest.
view BandLabel(room: Rect, name: Str, reach: Str) {
  (x, y, width) = (room.right() - 1.0, room.y + room.height / 2.0, room.width - 2.0)
  size = min(min(4.6, room.height * 0.8), width / lettering.width(reach, 1.0))

  if size < 2.0 { return }
  <g class="band-label">
    if room.height >= 8.0 and fits(name, name_size, width) {
      <OnColor text={name} x={x} y={y - 1.3} size={name_size} room={width}/>
      <OnColor text={reach} x={x} y={y + 3.3} size={size}/>
    } else {
      <OneLineLabel name={name} reach={reach} x={x} y={y} width={width} largest={size}/>
    }
  </g>
}

// A name may be squeezed a little.
fn fits(name: Str, size: F64, room: F64) -> Bool { lettering.width(name, size) * 0.8 <= room }

// The reach shrinks as far as the name's size, if that makes room for the name.
view OneLineLabel(name: Str, reach: Str, x: F64, y: F64, width: F64, largest: F64) {
  small = min(name_size, largest)
  spare = width - name_gap - lettering.width(name, small)
  shrunk = (spare / lettering.width(reach, 1.0)).clamp(small, largest)
  taken = lettering.width(reach, shrunk) + name_gap
  has_name = fits(name, small, width - taken)
  size = if has_name { shrunk } else { largest }

  if has_name {
    <OnColor text={name} x={x - taken} y={y + small * 0.36} size={small} room={width - taken}/>
  }
  <OnColor text={reach} x={x} y={y + size * 0.36} size={size}/>
}

view OnColor(text: Str, x: F64, y: F64, size: F64, room: F64 = 1000.0) {
  <Words text={text} x={x} y={y} size={size} room={room} is_bold anchor={:end} color="white"/>
}

view House(arm: Arm) {
  turntable = arm.turntable_radius()

  <g stroke={ink} stroke-width="0.4" stroke-linejoin="round">
    <Block at={arm.deck()} fill={crane_yellow}/>
    <path class="counterweight" d={arm.counterweight()} fill={warning_red}/>
    <circle r={turntable} fill="#ffe07a"/>
    for degrees in 0..360 by 30 {
      <circle
        cx={turntable * 0.72}
        r={turntable * 0.06}
        transform="rotate({degrees})"
        fill={ink}
        stroke="none"
      />
    }
  </g>
  <path
    transform="scale({arm.tail_swing / 100.0} {arm.half_counterweight() / 50.0})"
    d="M-70 -36l-12 9 12 9M-74 -9l-12 9 12 9M-70 18l-12 9 12 9"
    fill="none"
    stroke="white"
    stroke-width="5"
  />
}

view Hook(x: F64, to: F64) {
  <path
    d="M{x} 0H{to - 6.6}c1 0 1 -1.9 2.6 -1.9a1.9 1.9 0 0 1 0 3.8q-1 0 -1.4 -0.7"
    fill="none"
    stroke="#8b92a1"
    stroke-width="0.7"
    stroke-linecap="round"
  />
}

view TickArt(tick: Tick, edge: F64) {
  if tick.at <= edge { return }
  <path
    d="M{x_on_circle(tick.at, edge)} {edge}A{tick.at} {tick.at} 0 0 1 {tick.x} {tick.y}"
    stroke={ink}
    stroke-width="0.3"
  />
  if tick.label is some(label) {
    <Words
      text={label}
      x={tick.x}
      y={edge + 4.4}
      size={tick_label_size}
      anchor={:middle}
      class="tick"
    />
  }
}

// The line ends where the mark's circle meets the boom's edge, or else at the top of that circle.
view BadgeArt(badge: Badge, edge: F64) {
  y = edge - 4.2 - badge.rise

  <path
    d="M{x_on_circle(badge.mark, edge)} {max(edge, -badge.mark)}L{badge.x} {y + 1.5}"
    stroke={colors.of_load(badge.load)}
    stroke-width="0.5"
  />
  <g class="mark-badge"><LoadBadge load={badge.load} x={badge.x} y={y}/></g>
}
