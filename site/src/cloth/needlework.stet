// Draws stitches so that they look like thread.
import ../art/stitches { Floss, Stitch, falling_strokes, rising_strokes }

pub view Stitches(sewn: List<Stitch>) {
  live falling = falling_strokes(sewn)
  live rising = rising_strokes(sewn)
  live skeins = Floss.all
    .map(floss => (floss, sewn.filter(stitch => stitch.floss == floss)))
    .filter(skein => not skein.1.is_empty())

  <g class="stitches">
    <path class="shadow" d={@falling + @rising}/>
    for (floss, crosses) in @skeins key floss {
      <path stroke={floss.color} d={falling_strokes(crosses)}/>
    }
    <path class="shade" d={@falling}/>
    for (floss, crosses) in @skeins key floss {
      <path stroke={floss.color} d={rising_strokes(crosses)}/>
    }
    <path class="sheen" d={@rising}/>
  </g>
}
