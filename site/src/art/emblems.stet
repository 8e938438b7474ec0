// The picture of a habit that's sewn on a pinafore, seven stitches square.
import ../rules/seating { Habit }
import ./stitches { Stitch, charted }

pub fn emblem(habit: Habit) -> List<Stitch> { charted(rows_of(habit).replace(" ", "\n")) }

table rows_of(habit: Habit) -> Str {
  :takes_jam        => ".nnnnn. ..sss.. .rrrrr. .rwwwr. .rwwwr. .rrrrr. .rrrrr."
  :passes_crusts    => ".nnnnn. .ncccn. .nnnnn. ....... .k..... kkkkkkk .k....."
  :passes_triangles => "...o... ..ooo.. .ooooo. ....... .....k. kkkkkkk .....k."
  :trades_smaller   => "bb..... bb..... bb..... bb..... bb..rr. bb..rr. kkkkkkk"
  :trades_bigger    => "....rr. ....rr. ....rr. ....rr. bb..rr. bb..rr. kkkkkkk"
  :swaps_across     => "....t.. tttttt. ....t.. ....... ..t.... .tttttt ..t...."
  :reaches_past     => "....... ..u..u. .u..u.. u..u... .u..u.. ..u..u. ......."
  :pushes_smelly    => "..bbb.b .bwbbb. ..bbb.b ....... .k..k.. ..k..k. .k..k.."
  :wants_own        => "....... .rr.rr. rrrrrrr rrrrrrr .rrrrr. ..rrr.. ...r..."
  :copies           => ".g...g. ggg.ggg .g...g. ggg.ggg ggg.ggg g.g.g.g ......."
  :feeds_absent     => ".n...n. .nnnnn. .n.n.n. .n.n.n. .mmmmm. .n...n. .n...n."
}
