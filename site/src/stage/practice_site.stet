// A made-up site drawing for the crane to lie on. It's in meters, from where the crane starts.

const pencil: Literal = "#6d87ab"

pub view PracticeSite() {
  <g fill="none" stroke={pencil} stroke-width="0.08" stroke-linejoin="round">
    <pattern id="site-grid" width="5" height="5" patternUnits="userSpaceOnUse">
      <path d="M0 0h5v5h-5z" stroke="#dbe5f2" stroke-width="0.06"/>
    </pattern>
    <rect x="-1000" y="-1000" width="2000" height="2000" fill="url(#site-grid)" stroke="none"/>
    <Street/>
    <path d="M-4 9H-21V-18.5H39V9H5" stroke-width="0.14" stroke-dasharray="1.4 0.4 0.2 0.4"/>
    <Building/>
    <rect x="-17" y="-15" width="10" height="6" stroke-dasharray="0.5 0.3"/>
    <Caption x={-12.0} y={-11.7} words="LAYDOWN"/>
    <rect class="office" x="17" y="4.5" width="8" height="3" fill="white"/>
    <Caption x={21.0} y={6.3} words="OFFICE"/>
    <Tree x={-17.5} y={5.8}/>
    <Tree x={35.5} y={-15.0}/>
    <Tree x={30.0} y={5.5}/>
    <Tree x={35.0} y={4.5}/>
  </g>
}

view Street() {
  <rect x="-1000" y="10" width="2000" height="8" fill="#e4ebf5"/>
  <path d="M-1000 14H1000" stroke-dasharray="2 2"/>
  <Caption x={8.0} y={12.4} words="MAKE-BELIEVE STREET · A PRACTICE SITE"/>
}

view Building() {
  <path d="M3 -16H31V0H12V-7H3z" fill="white" stroke-width="0.3"/>
  <path
    d="M12 -16V-7H31M18.3 -16V0M24.6 -16V0"
    stroke-width="0.04"
    stroke-dasharray="1 0.3 0.2 0.3"
  />
  <path d="M4.5 -12h4.8v3.6h-4.8zm0.8 0v3.6m0.8 0v-3.6m0.8 0v3.6m0.8 0v-3.6m0.8 0v3.6M4.5 -10.2h4.8"/>
  <Caption x={21.5} y={-13.6} words="NEW AQUARIUM"/>
}

view Tree(x: F64, y: F64) {
  <g transform="translate({x} {y})" stroke="#7fae8e">
    <circle r="2.2" fill="#e2f2e4"/>
    <path d="M-1.3 0h2.6M-0.65 -1.1l1.3 2.2M0.65 -1.1l-1.3 2.2"/>
  </g>
}

view Caption(x: F64, y: F64, words: Str) {
  <text
    x={x}
    y={y}
    font-size="0.8"
    letter-spacing="0.12"
    text-anchor="middle"
    fill={pencil}
    stroke="none"
  >
    {words}
  </text>
}
