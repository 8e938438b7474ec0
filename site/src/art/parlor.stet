// The five tables' stitches that never change: a vine round the border, the table, its plates and a
// few ornaments. meadow.stet has a picnic's.
import ./layout { cloth_height, cloth_width }
import ./scenery { border, plates, ring }
import ./stitches { Stitch, charted, moved }

const vine = """
  ...v...
  ...v.vv
  ..v.vv.
  .vv....
  vvv.v..
  rrr.v..
  rcr.v..
  .r.v...
  ...v...
  vv.v...
  .vv.v..
  ....vv.
  ..v.vvv
  ..v.rrr
  ..v.rcr
  ...v.r.
  """

const rosette = """
  ..m.m..
  ..mmm..
  mm.m.mm
  .mmymm.
  mm.m.mm
  ..mmm..
  ..m.m..
  """

const empty_chair = """
  n............n
  n...aaaaaa...n
  nnnnnnnnnnnnnn
  n..a..aa..a..n
  n..a..aa..a..n
  n..a..aa..a..n
  n..a..aa..a..n
  n..a..aa..a..n
  n.mmmmmmmmmm.n
  nmmmmmmmmmmmmn
  nnnnnnnnnnnnnn
  .n..........n.
  .naaaaaaaaaan.
  .n..........n.
  .n..........n.
  """

const school = """
  ..........n..........
  .........nnn.........
  ........nnnnn........
  ........n.y.n...mm...
  ........nyyyn...mm...
  ...ttttttttttttttt...
  ..ttttttttttttttttt..
  .ttttttttttttttttttt.
  ttttttttttttttttttttt
  .aaaaaaaaaaaaaaaaaaa.
  .aawwwaaaawaaaawwwaa.
  .aawswaaaaaaaaawswaa.
  .aawswaaammmaaawswaa.
  .aawwwaaammmaaawwwaa.
  .aaaaaaaammyaaaaaaaa.
  .aaaaaaaammmaaaaaaaa.
  vvvvvvvvv...vvvvvvvvv
  """

const swing_tree = """
  ......vvvvv..........
  ....vvvvrvvvvv.......
  ..vvvvvvvvvvvvvvv....
  .vvrvvvvvvvrvvvvvvv..
  vvvvvvvrvvvvvvvrvvvv.
  vvvvvvvvvvvvvvvvvvvvv
  .vvrvvnvvvrvvvvvvrvv.
  ..vvvvnnvnnnnnnnnnn..
  ....v.nnnn...a...a...
  ......nn.....a...a...
  ......nn.....a...a...
  ......nn.....a...a...
  ......nn.....a...a...
  ......nn....mmmmmmm..
  ......nn.............
  ..r..nnnn............
  vvvvvvvvvvvvvvvvvvvvv
  """

pub fn parlor() -> List<Stitch> {
  ornaments = moved(charted(empty_chair), 91, 17)
    + moved(charted(school), 17, 134)
    + moved(charted(swing_tree), 158, 134)

  border(charted(rosette), left_side(), (:moss, :wine)) + ornaments + laid_table()
}

fn left_side() -> List<Stitch> {
  var sewn = List<Stitch>()
  for y in 15..cloth_height - 16 by 16 { sewn.append(moved(charted(vine), 3, y)) }

  sewn
}

fn laid_table() -> List<Stitch> {
  ring(layout.middle, layout.table_radius, :brown)
    + ring(layout.middle, layout.table_radius - 1.0, :crust)
    + plates()
}

expect parlor().all(stitch => 0 <= stitch.x < cloth_width and 0 <= stitch.y < cloth_height)
