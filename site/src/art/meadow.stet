// A picnic's stitches that never change: daisies and ants round the border, the rug's hem, the
// plates, and a few things that were brought along. parlor.stet has the five tables'.
import ./layout { cloth_height, cloth_width }
import ./lettering { numerals }
import ./scenery { border, plates, ring }
import ./stitches { Stitch, charted, moved, width_of }
import ../rules/picnics

const daisy = """
  ..w.w..
  .wwyww.
  ..yyy..
  .wwyww.
  ..wgw..
  ...g...
  .g.g.g.
  ..ggg..
  g..g..g
  """

const ant = """
  .n...n.
  ..kkk..
  ..kkk..
  n..k..n
  .nnknn.
  ...k...
  .nkkkn.
  n.kkk.n
  ..kkk..
  ...k...
  """

const sun = """
  y..y..y
  ..ooo..
  .oyyyo.
  yoyyyoy
  .oyyyo.
  ..ooo..
  y..y..y
  """

const tuft = """
  g.g.g
  .ggg.
  """

const deck_chair = """
  ..nnnnnnnnnn..
  ..nbbwbbwbbn..
  ..nbbwbbwbbn..
  ..nbbwbbwbbn..
  ..nbbwbbwbbn..
  ..nbbwbbwbbn..
  .nnbbwbbwbbnn.
  .nbbbwbbwbbbn.
  nnbbwwbbwwbbnn
  nbbbwbbbbwbbbn
  nnnnnnnnnnnnnn
  .n.a......a.n.
  .n..aa..aa..n.
  .n....aa....n.
  .n..aa..aa..n.
  """

const basket = """
  ..........nnnnnnnnn..........
  ........nn.........nn........
  .......n.............n.......
  ......n...gg..........n......
  ......n...gg....rr....n......
  ..rwrwrw.gggg..rrrr...n......
  .wrwrwrwrgggg..rrrr.yyyyy....
  nnnnnnnnnnnnnnnnnnnnnnnnnnnnn
  nanananananananananananananan
  .afafafafafafafafafafafafafa.
  .fa.......................af.
  .af.......................fa.
  .fa.......................af.
  .af.......................fa.
  .fa.......................af.
  .af.......................fa.
  .fa.......................af.
  .af.......................fa.
  .fa.......................af.
  .afafafafafafafafafafafafafa.
  ..afafafafafafafafafafafafa..
  ..nnnnnnnnnnnnnnnnnnnnnnnnn..
  """

const kite = """
  ...............r.....
  ..............rry....
  .............rrryy...
  ............rrrryyy..
  ...........rrrrryyyy.
  ..........yyyyyybbbbb
  ...........yyyyybbbb.
  ............yyyybbb..
  ............yyyybb...
  ............yyybb....
  ............yybb.....
  ............yb.......
  ...........n.........
  .......p..n..........
  ........pp...........
  .......n..p..........
  ......n..............
  ..u...n..............
  ...uun...............
  ..n..u...............
  .n...................
  .n...................
  ..nn.................
  """

// The basket's top left corner. Its side has room for a number.
const basket_left = 14
const basket_top = 133

pub fn meadow() -> List<Stitch> {
  var sewn = moved(charted(deck_chair), 91, 17)
    + moved(charted(basket), basket_left, basket_top)
    + moved(charted(kite), 158, 130)

  for (x, y) in [(14, 21), (13, 116), (33, 123), (176, 21), (177, 116), (173, 152), (96, 153)] {
    sewn.append(moved(charted(tuft), x, y))
  }

  border(charted(sun), left_side(), (:red, :white))
    + sewn
    + ring(layout.middle, layout.table_radius, :red)
    + plates()
}

fn left_side() -> List<Stitch> {
  var sewn = List<Stitch>()
  for y in 17..cloth_height - 16 by 22 { sewn.append(moved(charted(daisy), 3, y)) }

  for y in 28..cloth_height - 22 by 22 { sewn.append(moved(charted(ant), 3, y)) }

  sewn
}

// A picnic's number, on the side of the basket.
pub fn label(number: Size) -> List<Stitch> {
  sewn = numerals(number, :wine)
  moved(sewn, basket_left + (width_of(charted(basket)) - width_of(sewn)) / 2, basket_top + 11)
}

expect meadow().all(stitch => 0 <= stitch.x < cloth_width and 0 <= stitch.y < cloth_height)

test "every picnic's number is inside the basket, and touches no other stitch" {
  sewn = label(each(picnics.all()))
  expect stitches.without(sewn, meadow()) == sewn
  expect sewn.all(stitch => basket_left + 3 < stitch.x < basket_left + 25)
}
