import ./advice { advise }
import ./samplers { Sampler }
import ./seating { Seat }

type Move = swap(Seat, Seat) | ring | take_back(Seat)

test "a week reads back as it was played" (moves: List<Move>) {
  monday = Sampler.nursery.monday()
  var played = copy monday
  opening: List<Move> = [:swap(0, 1), :ring, :swap(3, 4), :ring]
  for move in opening + moves {
    match move {
      :swap(a, b) => _ = played.swap_seats(a, b)
      :ring => _ = played.serve()
      :take_back(day) => played.take_back(day)
    }
  }

  expect replayed(monday, written(played)) == played
}

test "every table's week reads back after each move, until the table is empty" {
  set_time_limit(120s)
  monday = each(Sampler.all).monday()
  var played = copy monday
  while advise(played) is some(step) {
    expect if step is :change_seats(a, b) { played.swap_seats(a, b) } else { played.serve() }
    expect replayed(monday, written(played)) == played
  }

  expect played.is_emptied()

  // Nobody is left for a seventh lunch.
  expect replayed(monday, written(played) + [heights(played.chairs)]) == played
}

test "any diary at all can be read" (entries: Diary) {
  expect replayed(Sampler.nursery.monday(), entries).day() <= entries.size
}

test "a forged diary can't move an empty seat, or claim a pudding" {
  monday = Sampler.nursery.monday()
  moved = replayed(monday, [[1, 0, 2, 3, 4, 5], [0, 1, 2, 3, 4, 5]])
  expect moved.day() == 1 and moved.chairs[0].child.name == "Bert"
  expect replayed(monday, [[0, 1, 2, 3, 4, 5], [0, 1, 2, 3, 4, 5]]) == monday
}

test "an entry that isn't a seating moves nobody, and serves no lunch" {
  monday = Sampler.nursery.monday()
  entries: Diary = [
    [1, 1, 1, 1, 1, 1], [1, 0, 2, 3, 4, 4], [1, 0, 2, 3, 4, 6], [1, 0, 2, 3, 4, -1],
    [1, 0, 2, 3, 4], [1, 0, 2, 3, 4, 5, 5], [],
  ]
  entry = each(entries)
  expect replayed(monday, [entry]) == monday
  expect replayed(monday, [entry, [1, 0, 2, 3, 4, 5], [1, 0, 2, 3, 4, 5]]) == monday
}

test "an entry for a lunch that feeds nobody moves nobody, unless it's today's" {
  monday = Sampler.nursery.monday()
  expect replayed(monday, [[2, 1, 0, 3, 4, 5], [2, 1, 0, 3, 4, 5]]) == monday
  expect written(replayed(monday, [[2, 1, 0, 3, 4, 5]])) == [[2, 1, 0, 3, 4, 5]]
}

test "an entry that moves an empty seat moves nobody else either" {
  // Bert is unpicked from the first seat, and then Dev from the fifth.
  opened =
    replayed(Sampler.nursery.monday(), [[1, 0, 2, 3, 4, 5], [1, 0, 2, 4, 3, 5], [1, 2, 0, 4, 5, 3]])
  expect written(opened) == [[1, 0, 2, 3, 4, 5], [1, 0, 2, 4, 3, 5], [1, 0, 2, 4, 3, 5]]
}
