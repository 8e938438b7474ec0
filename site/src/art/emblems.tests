import ../helpers/arrows { arrow_in }

// What an emblem has to show, if its habit's words have that phrase. In the two about size, the
// child is blue and the other is red.
const motifs: [(Str, Str); 11] = [
  ("jam", "nnnnn .sss. rrrrr rwwwr"),  // A jar's lid, neck and label.
  ("crusts", "nnnnn ncccn nnnnn"),
  ("triangles", "..o.. .ooo. ooooo"),
  ("smaller", "bb.... bb.... bb.... bb..rr bb..rr"),
  ("bigger", "....rr ....rr ....rr bb..rr bb..rr"),
  ("across", "....t.. tttttt. ....t.. ....... ..t.... .tttttt ..t...."),
  ("reaches", "u..u"),
  ("fish", ".bbb.b bwbbb. .bbb.b"),
  ("their own", ".rr.rr. rrrrrrr rrrrrrr .rrrrr. ..rrr.. ...r..."),  // A heart.
  ("copies", ".g...g. ggg.ggg .g...g."),                             // Twins.
  ("isn’t there", "n.n.n mmmmm n...n"),                              // An empty chair.
]

fn shows(sewn: [Stitch], motif: Str) -> Bool {
  shape = charted(motif.replace(" ", "\n"))
  sewn.any(at => moved(shape, at.x - shape[0].x, at.y).all(stitch => sewn.has(stitch)))
}

test "an emblem shows the one thing that its habit's words name" {
  habit = each(Habit.all)
  named = motifs.filter(((phrase, _)) => habit.words.contains(phrase))
  expect named.size == 1
  for sewn in [emblem(habit)] + seating.seats.map(seat => emblem_at(habit, seat)) {
    expect motifs.filter(((_, motif)) => shows(sewn, motif)) == named
  }
}

fn way_pointed(sewn: [Stitch]) -> Text? {
  arrow = try arrow_in(sewn)
  expect arrow.down == 0
  "{["", "two places "][arrow.heads - 1]}{if arrow.right < 0 { "left" } else { "right" }}"
}

// cloth/portrait.tests has the arrows on the cloth.
test "away from the table, an emblem's arrow points the way that its words say, and as far" {
  habit = each(Habit.all)
  ways: List<Text> = ["two places left", "two places right", "left", "right"]
  said = ways.first_where(way => habit.words.ends_with(way))

  // A copier's words say where they look, and not where the food goes.
  expect way_pointed(emblem(habit)) == if habit == :copies { none } else { said }
}
