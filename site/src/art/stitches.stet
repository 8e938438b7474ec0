// Cross-stitch charts, and the SVG paths that draw them. One stitch is one unit square.

pub table Floss | symbol: u8 | color: Literal {
  white         | 'w'        | "#fffdf5"
  cream         | 'c'        | "#f8e7bd"
  yellow        | 'y'        | "#e9b410"
  orange        | 'o'        | "#e2711d"
  red           | 'r'        | "#c2242f"
  wine          | 'm'        | "#87222f"
  pink          | 'p'        | "#ea7f9d"
  purple        | 'u'        | "#6d2f86"
  blue          | 'b'        | "#2f62a3"
  sky           | 's'        | "#8fb0cf"
  teal          | 't'        | "#24777a"
  green         | 'g'        | "#44902f"
  moss          | 'v'        | "#66783f"
  crust         | 'a'        | "#b0702c"
  brown         | 'n'        | "#64391f"
  black         | 'k'        | "#28201f"
  peach         | 'e'        | "#f0b289"
  tan           | 'f'        | "#cf8f58"
  umber         | 'i'        | "#a5683f"
}

pub data Stitch { x: Int, y: Int, floss: Floss }

// Reads a chart row by row. Each letter is a floss's symbol, and a dot is bare linen.
pub fn charted(chart: Str) -> List<Stitch> {
  var stitches = List<Stitch>()
  for y, row in chart.lines() {
    for x, symbol in row.bytes {
      if symbol == '.' { continue }
      floss = Floss.all.first_where(floss => floss.symbol == symbol) else panic("no such floss")
      stitches.push(Stitch { x, y, floss })
    }
  }

  stitches
}

pub fn moved(stitches: [Stitch], right: Int, down: Int) -> List<Stitch> {
  stitches.map(stitch => Stitch { ..stitch, x: stitch.x + right, y: stitch.y + down })
}

// Flips stitches from left to right, inside a space that's `width` wide.
pub fn mirrored(stitches: [Stitch], width: Int) -> List<Stitch> {
  stitches.map(stitch => Stitch { ..stitch, x: width - 1 - stitch.x })
}

// Turns stitches a quarter clockwise, inside a square that's `width` wide.
pub fn turned(stitches: [Stitch], width: Int) -> List<Stitch> {
  stitches.map(stitch => Stitch { ..stitch, x: width - 1 - stitch.y, y: stitch.x })
}

// Leaves out the squares that `cover` has.
pub fn without(stitches: [Stitch], cover: [Stitch]) -> List<Stitch> {
  covered = Set.of(cover.map(stitch => (stitch.x, stitch.y)))
  stitches.filter(stitch => not covered.has((stitch.x, stitch.y)))
}

pub fn width_of(stitches: [Stitch]) -> Int { stitches.map(stitch => stitch.x + 1).max() else 0 }

// A cross is two strokes, and the rising one always lies on top.
pub fn falling_strokes(stitches: [Stitch]) -> Text {
  stitches.map(stitch => "M{stitch.x} {stitch.y}m.2 .2l.6 .6").join("")
}

pub fn rising_strokes(stitches: [Stitch]) -> Text {
  stitches.map(stitch => "M{stitch.x} {stitch.y}m.2 .8l.6-.6").join("")
}

pub fn centers(stitches: [Stitch]) -> Text {
  stitches.map(stitch => "M{stitch.x} {stitch.y}m.5 .5h0").join("")
}

// The needle went in at each corner, and neighboring stitches share their holes.
pub fn needle_holes(stitches: [Stitch]) -> Text {
  var corners = Set<(Int, Int)>(), path = ""
  for stitch in stitches {
    for (right, down) in [(0, 0), (1, 0), (0, 1), (1, 1)] {
      corners.add((stitch.x + right, stitch.y + down))
    }
  }

  for (x, y) in corners { path.add("M{x} {y}h0") }

  path
}

expect charted(".r\nb") == [Stitch { x: 1, y: 0, floss: :red }, Stitch { x: 0, y: 1, floss: :blue }]
expect without(charted("rrr"), charted(".b")) == charted("r.r")
expect mirrored(charted("r"), 3) == charted("..r")
expect turned(charted("rb"), 3) == charted("..r\n..b")
expect needle_holes(charted("rr")) == "M0 0h0M1 0h0M0 1h0M1 1h0M2 0h0M2 1h0"
