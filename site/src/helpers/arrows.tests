// Tells which way a stitched arrow points, from its stitches alone.
import ../art/stitches { Stitch }

// A step to the right and a step down, for each way that stitches can run. They go clockwise.
pub const compass: [(Int, Int); 8] = [
  (1, 0), (1, 1), (0, 1), (-1, 1), (-1, 0), (-1, -1), (0, -1), (1, -1),
]

pub data Arrow { right: Int, down: Int, heads: Int }

// An arrow is black or purple, and has as much on one side as on the other. Its foremost stitch is
// a head, which has nothing just ahead of it, and a barb behind it on each side.
pub fn arrow_in(sewn: [Stitch]) -> Arrow? {
  spots = sewn.filter(stitch => stitch.floss is :black | :purple).map(it => (it.x, it.y))
  var found = List<Arrow>()
  for way, (right, down) in compass {
    barbs = [compass[(way + 3) % 8], compass[(way + 5) % 8]]
    heads = spots.filter(((x, y)) => {
      not spots.has((x + right, y + down)) and barbs.all(it => spots.has((x + it.0, y + it.1)))
    })

    tip = try spots.max_by(((x, y)) => x * right + y * down)
    in_line = heads.count(((x, y)) => (x - tip.0) * down == (y - tip.1) * right)
    is_balanced = spots.sum(((x, y)) => (x - tip.0) * down - (y - tip.1) * right) == 0
    if heads.has(tip) and is_balanced { found.push(Arrow { right, down, heads: in_line }) }
  }

  if found.size > 1 { panic("that arrow points two ways") }
  found.first()
}
