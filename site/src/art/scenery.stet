// The stitches that never change: the border, the table, its plates and a few ornaments.
import ../rules/seating { place_count }
import ./layout { Point, cloth_height, cloth_width }
import ./stitches { Floss, Stitch, charted, mirrored, moved }

const vine = """
  ...v...
  ...v.vv
  ..v.vv.
  .vv....
  vvv.v..
  rrr.v..
  rcr.v..
  .r.v...
  ...v...
  vv.v...
  .vv.v..
  ....vv.
  ..v.vvv
  ..v.rrr
  ..v.rcr
  ...v.r.
  """

const rosette = """
  ..m.m..
  ..mmm..
  mm.m.mm
  .mmymm.
  mm.m.mm
  ..mmm..
  ..m.m..
  """

const empty_chair = """
  n............n
  n...aaaaaa...n
  nnnnnnnnnnnnnn
  n..a..aa..a..n
  n..a..aa..a..n
  n..a..aa..a..n
  n..a..aa..a..n
  n..a..aa..a..n
  n.mmmmmmmmmm.n
  nmmmmmmmmmmmmn
  nnnnnnnnnnnnnn
  .n..........n.
  .naaaaaaaaaan.
  .n..........n.
  .n..........n.
  """

const school = """
  ..........n..........
  .........nnn.........
  ........nnnnn........
  ........n.y.n...mm...
  ........nyyyn...mm...
  ...ttttttttttttttt...
  ..ttttttttttttttttt..
  .ttttttttttttttttttt.
  ttttttttttttttttttttt
  .aaaaaaaaaaaaaaaaaaa.
  .aawwwaaaawaaaawwwaa.
  .aawswaaaaaaaaawswaa.
  .aawswaaammmaaawswaa.
  .aawwwaaammmaaawwwaa.
  .aaaaaaaammyaaaaaaaa.
  .aaaaaaaammmaaaaaaaa.
  vvvvvvvvv...vvvvvvvvv
  """

const swing_tree = """
  ......vvvvv..........
  ....vvvvrvvvvv.......
  ..vvvvvvvvvvvvvvv....
  .vvrvvvvvvvrvvvvvvv..
  vvvvvvvrvvvvvvvrvvvv.
  vvvvvvvvvvvvvvvvvvvvv
  .vvrvvnvvvrvvvvvvrvv.
  ..vvvvnnvnnnnnnnnnn..
  ....v.nnnn...a...a...
  ......nn.....a...a...
  ......nn.....a...a...
  ......nn.....a...a...
  ......nn.....a...a...
  ......nn....mmmmmmm..
  ......nn.............
  ..r..nnnn............
  vvvvvvvvvvvvvvvvvvvvv
  """

pub const bell = """
  .....nn.....
  .....nn.....
  .....nn.....
  ....yyyy....
  ...ycyyya...
  ...ycyyya...
  ..yycyyyya..
  ..ycyyyyya..
  .yyyyyyyyya.
  aaaaaaaaaaaa
  .....nn.....
  """

pub fn scenery() -> List<Stitch> {
  ornaments = moved(charted(empty_chair), 91, 17)
    + moved(charted(school), 17, 134)
    + moved(charted(swing_tree), 158, 134)

  left = left_border()
  left + mirrored(left, cloth_width) + ornaments + laid_table()
}

// The motto goes between the two rules at the top, and the two at the bottom.
fn left_border() -> List<Stitch> {
  var sewn = moved(charted(rosette), 3, 4) + moved(charted(rosette), 3, cloth_height - 11)
  for y in 15..cloth_height - 16 by 16 { sewn.append(moved(charted(vine), 3, y)) }

  for y in [2, 12, cloth_height - 13, cloth_height - 3] {
    for x in 2..cloth_width / 2 {
      sewn.push(Stitch { x, y, floss: if x % 4 < 2 { :moss } else { :wine } })
    }
  }

  sewn
}

fn laid_table() -> List<Stitch> {
  ring(layout.middle, layout.table_radius, :brown)
    + ring(layout.middle, layout.table_radius - 1.0, :crust)
    + plates()
}

pub fn plates() -> List<Stitch> {
  var sewn = List<Stitch>()
  for place in 0..place_count {
    sewn.append(ring(layout.plate_at(place), layout.plate_radius, :sky))
  }

  sewn
}

pub fn ring(center: Point, radius: F64, floss: Floss) -> List<Stitch> {
  var sewn = List<Stitch>()
  for y in 0..cloth_height {
    for x in 0..cloth_width {
      distance = center.distance_to(Point { x: F64(x) + 0.5, y: F64(y) + 0.5 })
      if (distance - radius).abs() < 0.5 { sewn.push(Stitch { x, y, floss }) }
    }
  }

  sewn
}

expect scenery().all(stitch => 0 <= stitch.x < cloth_width and 0 <= stitch.y < cloth_height)
