import ./samplers { Sampler }
import ./seating { Seat }

type Move = swap(Seat, Seat) | ring | take_back(Seat)

test "a week reads back as it was played" (moves: List<Move>) {
  monday = Sampler.nursery.monday()
  var played = copy monday
  opening: List<Move> = [:swap(0, 1), :ring, :swap(3, 4), :ring]
  for move in opening + moves {
    match move {
      :swap(a, b) => _ = played.swap_seats(a, b)
      :ring => _ = played.serve()
      :take_back(day) => played.take_back(day)
    }
  }

  expect replayed(monday, written(played)) == played
}

test "any diary at all can be read" (entries: Diary) {
  expect replayed(Sampler.nursery.monday(), entries).day() <= entries.size
}

test "a forged diary can't move an empty seat, or claim a pudding" {
  monday = Sampler.nursery.monday()
  moved = replayed(monday, [[1, 0, 2, 3, 4, 5], [0, 1, 2, 3, 4, 5]])
  expect moved.day() == 1 and moved.chairs[0].child.name == "Bert"
  expect replayed(monday, [[0, 1, 2, 3, 4, 5], [0, 1, 2, 3, 4, 5]]) == monday
}
