// Draws stitches so that they look like thread.
import ../art/stitches { Floss, Stitch, falling_strokes, rising_strokes }

pub view Stitches(sewn: List<Stitch>) {
  live falling = falling_strokes(sewn)
  live rising = rising_strokes(sewn)
  live skeins = Floss.all
    .map(floss => (floss, sewn.filter(stitch => stitch.floss == floss)))
    .filter(skein => not skein.1.is_empty())

  <g class="stitches">
    <path class="shadow" d={@falling + @rising}/>
    for (floss, crosses) in @skeins key floss {
      <path stroke={floss.color} d={falling_strokes(crosses)}/>
    }
    <path class="shade" d={@falling}/>
    for (floss, crosses) in @skeins key floss {
      <path stroke={floss.color} d={rising_strokes(crosses)}/>
    }
    <path class="sheen" d={@rising}/>
  </g>
}

// A small piece of stitching by itself, such as a sandwich in a list.
pub view Patch(sewn: List<Stitch>, ...svg) {
  live height = sewn.map(stitch => stitch.y + 1).max() else 0

  <svg viewBox="0 0 {stitches.width_of(sewn)} {@height}" aria-hidden="true" ...>
    <Stitches sewn={sewn}/>
  </svg>
}
