import ./samplers { Sampler }

// Bert has the strawberry jam and passes triangles right, so he belongs in the first seat.
expect advise(Sampler.nursery.monday()) == Advice.change_seats(1, 0)

test "following the advice empties a table, with at most five moves a day" {
  set_time_limit(120s)
  var today = each(Sampler.all).monday()
  for _ in 0..seat_count {
    var moves = 0
    while advise(today) is some(:change_seats(from, to)) {
      expect today.swap_seats(from, to)
      moves += 1
      expect moves <= 5
    }

    expect advise(today) == Advice.ring
    expect today.serve()
  }

  expect today.is_emptied() and advise(today) is none
}
