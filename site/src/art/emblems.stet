// The picture of a habit that's sewn on a pinafore. It's seven stitches square, and has an extra
// row above and below if it has both a motif and an arrow.
import math { tau }
import ../rules/seating { Habit, Seat, place_count }
import ./layout { chair_at }
import ./stitches { Stitch, charted, moved, turned }

// Eighths of a turn clockwise from the screen's left.
type Heading = Int where 0 <= it < 8

// `steps` counts places to the child's left. The charts point to the screen's left and top left.
data Arrow { steps: Int, level: Text, slanted: Text }

// On the cloth, an arrow points to the place that its seat swaps with.
pub fn emblem_at(habit: Habit, seat: Seat) -> List<Stitch> {
  arrow = arrow_of(habit) else return emblem(habit)
  (from, to) = (chair_at(seat), chair_at((seat + arrow.steps).floor_mod(place_count)))
  eighths = (8.0 * (from.y - to.y).atan2(from.x - to.x) / tau).round().to_int()
    else panic("an angle is a small number")
  pointing(habit, arrow, eighths.floor_mod(8))
}

// Away from the table, it points left or right as the habit's words do, and starts at row 0.
pub fn emblem(habit: Habit) -> List<Stitch> {
  arrow = arrow_of(habit) else return sewn_from(motif_of(habit))
  moved(pointing(habit, arrow, if arrow.steps > 0 { 0 } else { 4 }), 0, 1)
}

fn pointing(habit: Habit, arrow: Arrow, heading: Heading) -> List<Stitch> {
  rows = if heading % 2 == 0 { arrow.level } else { arrow.slanted }
  var sewn = sewn_from(rows)
  for _ in 0..heading / 2 { sewn = turned(sewn, rows.cut(' ').0.size) }

  motif = sewn_from(motif_of(habit))
  if motif.is_empty() { sewn } else { moved(motif, 0, -1) + moved(sewn, 1, 3) }
}

fn sewn_from(rows: Str) -> List<Stitch> { charted(rows.replace(" ", "\n")) }

fn arrow_of(habit: Habit) -> Arrow? {
  (level, slanted) = ("..k.. .k... kkkkk .k... ..k..", "kkkk. kk... k.k.. k..k. ....k")
  match habit {
    :passes_crusts => Arrow { steps: 1, level, slanted }
    :passes_triangles => Arrow { steps: -1, level, slanted }
    :pushes_smelly => Arrow {
      steps: -2,
      level: "..... .k..k kk.kk .k..k .....",
      slanted: "kkk.. k.... k.kkk ..k.. ..k..",
    }
    :reaches_past => Arrow {
      steps: 2,
      level: "....... ..uu.uu .uu.uu. uu.uu.. .uu.uu. ..uu.uu .......",
      slanted: "....... .uuuu.. .u..... .u.uuuu .u.u... ...u... ...u...",
    }
    else => none
  }
}

table motif_of(habit: Habit) -> Str {
  :takes_jam        => ".nnnnn. ..sss.. .rrrrr. .rwwwr. .rwwwr. .rrrrr. .rrrrr."
  :passes_crusts    => ".nnnnn. .ncccn. .nnnnn."
  :passes_triangles => "...o... ..ooo.. .ooooo."
  :trades_smaller   => "bb..... bb..... bb..... bb..... bb..rr. bb..rr. kkkkkkk"
  :trades_bigger    => "....rr. ....rr. ....rr. ....rr. bb..rr. bb..rr. kkkkkkk"
  :swaps_across     => "....t.. tttttt. ....t.. ....... ..t.... .tttttt ..t...."
  :reaches_past     => ""
  :pushes_smelly    => "..bbb.b .bwbbb. ..bbb.b"
  :wants_own        => "....... .rr.rr. rrrrrrr rrrrrrr .rrrrr. ..rrr.. ...r..."
  :copies           => ".g...g. ggg.ggg .g...g. ggg.ggg ggg.ggg g.g.g.g ......."
  :feeds_absent     => ".n...n. .nnnnn. .n.n.n. .n.n.n. .mmmmm. .n...n. .n...n."
}
