// The charts for a child. In these, H is hair, S is skin and D is the dress, whose colors vary.
import ../rules/hamper { Choice, Look }
import ../rules/picnics
import ../rules/samplers { Sampler }
import ../rules/seating { Child, Height, Seat }
import ../rules/venue { Venue }
import ./emblems { emblem_at }
import ./lettering { lettered }
import ./stitches { Floss, Stitch, charted, moved, width_of, without }
import ./layout { seat_width }

const figure_width = 17
const feet_row = 31

const face = """
  .................
  ......HHHHH......
  .....HHHHHHH.....
  ....HHHHHHHHH....
  ....HSSSSSSSH....
  ....SSkSSSkSS....
  ....SSSSSSSSS....
  ....SpSSSSSpS....
  .....SSSmSSS.....
  ......SSSSS......
  """

const smile = """
  ......k...k......
  .................
  ......m...m......
  .......mmm.......
  """

const pinafore = """
  ....DDwDDDwDD....
  ..DDDwwwwwwwDDD..
  .DDDwwwwwwwwwDDD.
  DDDDwwwwwwwwwDDDD
  DD.DwwwwwwwwwD.DD
  DD.DwwwwwwwwwD.DD
  SS.DwwwwwwwwwD.SS
  ...DwwwwwwwwwD...
  ..DDwwwwwwwwwDD..
  ..DDDwwwwwwwDDD..
  """

const hair_styles: [Str; 6] = [
  """
    .................
    .................
    .HH.r.......r.HH.
    HHHr.........rHHH
    HH.............HH
    H...............H
    """,
  """
    ........H.H......
    .........H.......
    ....H............
    .................
    .....HHH.........
    ...S.........S...
    """,
  """
    .................
    .....H.....H.....
    ....H.......H....
    ...HDDDDDDDDDH...
    ...H.........H...
    ...H.........H...
    ...H.........H...
    ..HH.........HH..
    ..HHH.......HHH..
    """,
  """
    .....HH.H.HH.....
    ...HHH.....HHH...
    ..HHH.......HHH..
    ...H.........H...
    ..HH....H....HH..
    ...H.........H...
    """,
  """
    .................
    .................
    .................
    ........S........
    ...H.H.....H.H...
    ...H.........H...
    ..HH.........HH..
    ..HH.........HH..
    ..rr.........rr..
    .HH...........HH.
    """,
  """
    .................
    .....DDDDDDD.....
    ....DDDDyDDDD....
    ....DDDDDDDDDDD..
    .................
    ...S.........S...
    """,
]

const hair_colors: [Floss; 6] = [:orange, :brown, :black, :black, :yellow, :brown]
const skin_colors: [Floss; 6] = [:peach, :peach, :tan, :umber, :peach, :tan]
const dress_colors: [Floss; 6] = [:teal, :wine, :purple, :moss, :blue, :red]

// The hair of each table's children, from the smallest to the biggest.
table styles_at(sampler: Sampler) -> [Choice; 6] {
  :nursery    => [0, 1, 2, 3, 4, 5]
  :schoolroom => [5, 4, 1, 2, 3, 0]
  :orchard    => [2, 5, 0, 1, 3, 4]
  :vicarage   => [3, 0, 2, 5, 1, 4]
  :attic      => [4, 5, 1, 0, 3, 2]
}

fn look_of(at: Venue, child: Child) -> Look {
  match at {
    :sampler(sampler) => {
      style = styles_at(sampler)[child.height]
      dress = (child.height + Int(sampler) * 5) % dress_colors.size
      Look { hair_style: style, coloring: style, dress }
    }
    :picnic(picnic) => picnics.hamper_for(picnic).looks[child.height]
  }
}

pub fn dress_of(at: Venue, child: Child) -> Floss { dress_colors[look_of(at, child).dress] }

// A child above their name, placed in a seat's box.
pub fn portrait(at: Venue, child: Child, seat: Seat) -> List<Stitch> {
  look = look_of(at, child)
  body = charted(dyed("{face}\n{pinafore}\n{skirt_and_legs(child.height)}", look))
  details = charted(dyed(hair_styles[look.hair_style], look)) + badge(child, seat)
  stood(without(body, details) + details, child.height) + name_of(at, child)
}

pub fn name_of(at: Venue, child: Child) -> List<Stitch> {
  name = lettered(child.name, dress_of(at, child))
  moved(name, (seat_width - width_of(name)) / 2, feet_row + 2)
}

// The eyes and mouth of a child who has had pudding, to go over their portrait.
pub fn smile_of(child: Child) -> List<Stitch> { stood(moved(charted(smile), 0, 5), child.height) }

pub fn emblem_on(child: Child, seat: Seat) -> List<Stitch> {
  stood(badge(child, seat), child.height)
}

fn badge(child: Child, seat: Seat) -> List<Stitch> { moved(emblem_at(child.habit, seat), 5, 12) }

// A child comes out from the bottom up, back and forth along the rows. The smile goes last, and the
// habit stays.
pub fn unpicking_order(at: Venue, child: Child, seat: Seat) -> List<Stitch> {
  rest = without(portrait(at, child, seat), smile_of(child) + emblem_on(child, seat))
  rest.sorted_by(stitch => (-stitch.y, if stitch.y % 2 == 0 { stitch.x } else { -stitch.x }))
    + smile_of(child)
}

fn skirt_and_legs(height: Height) -> Text {
  ".DDDDDDDDDDDDDDD.\n".repeat(height)
    + ".DcDcDcDcDcDcDcD.\n"
    + "......S...S......\n".repeat(1 + (height + 1) / 2)
    + ".....kk...kk....."
}

// Everyone's feet are on the same row, so that their heights can be compared.
fn stood(figure: [Stitch], height: Height) -> List<Stitch> {
  rows = face.lines().size + pinafore.lines().size + skirt_and_legs(height).lines().size
  moved(figure, (seat_width - figure_width) / 2, feet_row + 1 - rows)
}

fn dyed(chart: Str, look: Look) -> Text {
  chart
    .replace("H", "{Char(hair_colors[look.coloring].symbol)}")
    .replace("S", "{Char(skin_colors[look.coloring].symbol)}")
    .replace("D", "{Char(dress_colors[look.dress].symbol)}")
}

test "a child wears their own habit's emblem, whole and the right way round" {
  (at, seat) = (each(venue.all()), each(seating.seats))
  for chair in at.monday().chairs {
    (worn, chart) = (emblem_on(chair.child, seat), emblem_at(chair.child.habit, seat))
    expect worn == moved(chart, worn[0].x - chart[0].x, worn[0].y - chart[0].y)
    sewn = portrait(at, chair.child, seat)
    expect sewn.filter(stitch => without([stitch], worn).is_empty()) == worn
  }
}

test "every child fits their box, and is drawn taller than the one before" {
  at = each(venue.all())
  var last_eyes = feet_row
  for seat, chair in at.monday().chairs {
    expect portrait(at, chair.child, seat)
      .all(stitch => 0 <= stitch.x < seat_width and stitch.y >= 0)
    eyes = smile_of(chair.child)[0].y
    expect eyes < last_eyes
    last_eyes = eyes
  }
}

test "the children at a picnic all look different, and unlike those at the next" {
  picnic = each(picnics.all())
  (here, next) = (Venue.picnic(picnic), Venue.picnic(picnic % picnics.picnic_count + 1))
  children = here.monday().chairs.map(chair => chair.child)
  expect Set.of(children.map(child => dress_of(here, child))).size == 6
  expect Set.of(children.map(child => look_of(here, child).hair_style)).size == 6
  expect children.any(child => portrait(here, child, 0) != portrait(next, child, 0))
}
