// Draws stitches so that they look like thread.
import ../art/stitches { Floss, Stitch, falling_strokes, rising_strokes }

pub view Stitches(sewn: List<Stitch>) {
  live falling = falling_strokes(sewn)
  live rising = rising_strokes(sewn)
  live skeins = Floss.all
    .map(floss => (floss, sewn.filter(stitch => stitch.floss == floss)))
    .filter(skein => not skein.1.is_empty())

  <g class="stitches">
    <path class="shadow" d={@falling + @rising}/>
    for (floss, crosses) in @skeins key floss {
      <path stroke={floss.color} d={falling_strokes(crosses)}/>
    }
    <path class="shade" d={@falling}/>
    for (floss, crosses) in @skeins key floss {
      <path stroke={floss.color} d={rising_strokes(crosses)}/>
    }
    <path class="sheen" d={@rising}/>
  </g>
}

// A small piece of stitching by itself, such as a sandwich in a list.
pub view Patch(sewn: List<Stitch>, ...svg) {
  live height = sewn.map(stitch => stitch.y + 1).max() else 0

  <svg viewBox="0 0 {stitches.width_of(sewn)} {@height}" aria-hidden="true" ...>
    <Stitches sewn={sewn}/>
  </svg>
}

// A needle that's pulling `reach` stitches' length of crimped thread out of the cloth.
pub view Needle(at: Stitch, floss: Floss, reach: F64) {
  wave = reach / 8.0

  <g class="needle" transform="translate({at.x} {at.y}) rotate(20)">
    <path stroke={floss.color} d="M0 0q{wave / 2.0} 1.2 {wave} 0{"t{wave} 0".repeat(7)}q1 3-2 5"/>
    <path class="steel" d="M{reach - 1.0} 0q.4-.7 2-.5l9 .5l-9 .5q-1.6 .2-2-.5Z"/>
  </g>
}
