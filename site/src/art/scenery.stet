// The scenery that every cloth has: a bell, a border and plates. parlor.stet adds the five tables'
// own, and meadow.stet a picnic's.
import ../rules/seating { place_count }
import ./layout { Point, cloth_height, cloth_width }
import ./stitches { Floss, Stitch, mirrored, moved }

pub const bell = """
  .....nn.....
  .....nn.....
  .....nn.....
  ....yyyy....
  ...ycyyya...
  ...ycyyya...
  ..yycyyyya..
  ..ycyyyyya..
  .yyyyyyyyya.
  aaaaaaaaaaaa
  .....nn.....
  """

// The right half mirrors the left. The motto goes between the two striped rules at the top, and the
// two at the bottom.
pub fn border(corner: [Stitch], left_side: [Stitch], stripes: (Floss, Floss)) -> List<Stitch> {
  var left = moved(corner, 3, 4) + moved(corner, 3, cloth_height - 11)
  left.extend(left_side)
  for y in [2, 12, cloth_height - 13, cloth_height - 3] {
    for x in 2..cloth_width / 2 {
      left.push(Stitch { x, y, floss: if x % 4 < 2 { stripes.0 } else { stripes.1 } })
    }
  }

  left + mirrored(left, cloth_width)
}

pub fn plates() -> List<Stitch> {
  var sewn = List<Stitch>()
  for place in 0..place_count {
    sewn.append(ring(layout.plate_at(place), layout.plate_radius, :sky))
  }

  sewn
}

pub fn ring(center: Point, radius: F64, floss: Floss) -> List<Stitch> {
  var sewn = List<Stitch>()
  for y in 0..cloth_height {
    for x in 0..cloth_width {
      distance = center.distance_to(Point { x: F64(x) + 0.5, y: F64(y) + 0.5 })
      if (distance - radius).abs() < 0.5 { sewn.push(Stitch { x, y, floss }) }
    }
  }

  sewn
}
