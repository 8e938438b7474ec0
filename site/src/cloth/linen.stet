// The cloth's bottom layer. It never changes during a week, so the browser paints it once.
import ../art/layout { cloth_height, cloth_width }
import ../art/meadow
import ../art/parlor
import ../rules/picnics { Picnic }
import ../rules/seating { place_count }
import ./needlework { Stitches }

pub view Linen(is_picnic: Bool) {
  <svg class="layer" viewBox="0 0 {cloth_width} {cloth_height}" aria-hidden="true">
    <defs>
      <pattern id="weave" width="1" height="1" patternUnits="userSpaceOnUse">
        <path
          d="M0 0H1V1H0Z"
          fill="none"
          stroke="#8a7040"
          stroke-opacity="0.13"
          stroke-width="0.2"
        />
      </pattern>
      <pattern id="gingham" x="2" y="2" width="8" height="8" patternUnits="userSpaceOnUse">
        <rect width="8" height="8" fill="#fffaf0"/>
        <rect width="4" height="8" fill="#d8404a" fill-opacity="0.16"/>
        <rect width="8" height="4" fill="#d8404a" fill-opacity="0.16"/>
      </pattern>
      <filter id="slubs" x="0" y="0" width="1" height="1">
        <feTurbulence type="fractalNoise" baseFrequency="0.03 1.1" result="weft"/>
        <feTurbulence type="fractalNoise" baseFrequency="1.1 0.03" seed="7"/>
        <feBlend in2="weft"/>
        <feColorMatrix values="0 0 0 0 .25  0 0 0 0 .16  0 0 0 0 .06  .5 0 0 0 -.17"/>
      </filter>
    </defs>
    if is_picnic { <Rug/> }
    <rect width="100%" height="100%" filter="url(#slubs)"/>
    <rect width="100%" height="100%" fill="url(#weave)"/>
    <Stitches sewn={if is_picnic { meadow.meadow() } else { parlor.parlor() }}/>
    for place in 0..place_count { <Arrow between={F64(place) + 0.5}/> }
  </svg>
}

// A round of gingham, under plain plates that keep the food easy to see.
view Rug() {
  <circle cx={layout.middle.x} cy={layout.middle.y} r={layout.table_radius} fill="url(#gingham)"/>
  for place in 0..place_count {
    at = layout.plate_at(place)
    <circle cx={at.x} cy={at.y} r={layout.plate_radius} fill="#eadfc6"/>
  }
}

pub view PicnicNumber(picnic: Picnic) {
  <svg
    class="layer picnic-number"
    viewBox="0 0 {cloth_width} {cloth_height}"
    role="img"
    aria-label="Picnic {picnic}"
  >
    <Stitches sewn={meadow.label(picnic)}/>
  </svg>
}

// Points the way that the turns go, which is also every child's left.
view Arrow(between: F64) {
  at = layout.round_table(between, layout.table_radius - 4.5)

  <path
    transform="translate({at.x} {at.y}) rotate({360.0 * layout.bearing(between)})"
    d="M-3 0h1.2m.8 0h1.2m.8 0h2m-1.4-1.2L3 0L1.6 1.2"
    fill="none"
    stroke="#8b6a42"
    stroke-width="0.4"
    stroke-linecap="round"
  />
}
