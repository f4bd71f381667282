// The base, seen from above. The pads and the tail swing are to scale, and the truck is for show.
import ./base_shape { Base }
import ./colors { crane_yellow, ink, warning_red }
import ./geometry { Rect }
import ./pen { Block, CuttingLine, PinHole }
import ./tag { TagArt }

const tail_swing_line = 0.6

pub view BaseArt(base: Base) {
  <g class="base">
    <CuttingLine shapes={base.outline()}/>
    <Block at={base.stance()} fill="#e3f1fb"/>
    <circle r={base.tail_swing} fill="#ffdcd6"/>
    for i, x in [-base.front, base.rear] key i { <Beam x={x} base={base}/> }
    <Truck stance={base.stance()} width={base.half_spread * 0.9}/>
    for i, pad in base.pads() key i { <Pad place={pad}/> }
    <circle
      class="tail-swing"
      r={base.tail_swing}
      fill="none"
      stroke={warning_red}
      stroke-width={tail_swing_line}
    />
    <PinHole nearest={min(base.tail_swing, base.half_spread)}/>
    <TagArt tag={base.tag} x={base.tag_place().x} y={base.tag_place().y}/>
  </g>
}

view Beam(x: F64, base: Base) {
  width = min(base.pad * 0.45, base.half_spread * 0.2)
  line = "M{x} {-base.half_spread}V{base.half_spread}"

  <path d={line} stroke={ink} stroke-width={width}/>
  <path d={line} stroke={crane_yellow} stroke-width={width * 0.75} stroke-dasharray={width * 0.6}/>
}

view Pad(place: Rect) {
  half = place.width / 2.0

  <Block class="pad" at={place} fill={ink}/>
  <Block at={place.grown(-half * 0.14)} fill="#ff9a3c"/>
  <circle cx={place.x + half} cy={place.y + half} r={half * 0.5} fill={ink}/>
  <circle cx={place.x + half} cy={place.y + half} r={half * 0.16} fill="white"/>
}

view Truck(stance: Rect, width: F64) {
  <g
    transform="translate({stance.x} 0) scale({stance.width / 100.0} {width / 34.0})"
    stroke={ink}
    stroke-width="0.8"
    stroke-linejoin="round"
  >
    for x in [14, 29, 59, 74] {
      <rect x={x} y="-18" width="12" height="36" rx="2" fill={ink}/>
    }
    <rect x="1" y="-14" width="98" height="28" rx="3" fill={crane_yellow}/>
    <rect x="0.5" y="-15" width="19" height="30" rx="5" fill="#ffe07a"/>
    <path d="M3 -11l5 2v18l-5 2q-1.5 -11 0 -22z" fill="#8fd6f5"/>
    <circle cx="14" cy="-9" r="2" fill="#ff7a1a"/>
    <circle cx="14" cy="9" r="2" fill="#ff7a1a"/>
    <path d="M25 -8v16M28 -8v16M31 -8v16M34 -8v16M88 -9h7v18h-7z" fill="none"/>
  </g>
}
