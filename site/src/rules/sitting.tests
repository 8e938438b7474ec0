import ./samplers { Sampler }

fn stages_of(edit played: Sitting) -> List<Stage> {
  var stages = List<Stage>()
  while played.stage.is_playing() {
    stages.push(played.stage)
    played.go_on()
  }

  stages
}

test "a lunch that feeds nobody shows twelve turns, and costs nothing" {
  monday = Sampler.nursery.monday()
  var played = Sitting(monday)
  expect played.ring()
  expect stages_of(edit played) == List.filled_by(12, index => Stage.trading(index))
  expect played.stage == :over and played.week == monday
}

test "a pudding is smiled at, unpicked and sewn, and its day stays on the cloth until it's cleared" {
  var played = Sitting(Sampler.nursery.monday())
  expect played.change_seats(0, 1)
  expect played.ring()
  expect stages_of(edit played) == [:trading(0), :smiling, :unpicking, :sewing]
  expect played.morning.day() == 0 and played.week.day() == 1
  played.lay_table()
  expect played.morning.day() == 1
}

test "skipping ahead stops at the smile, and then at the end" {
  var played = Sitting(Sampler.nursery.monday())
  played.skip_ahead()
  expect played.stage == :arranging
  expect played.change_seats(0, 1)
  expect played.ring()
  for next in [Stage.smiling, :over, :over] {
    played.skip_ahead()
    expect played.stage == next and played.week.day() == 1
  }
}

test "sending the children back clears a failed lunch, but not while it plays or if nobody moves" {
  monday = Sampler.nursery.monday()
  var played = Sitting(monday)
  expect played.ring()
  played.skip_ahead()
  expect not played.send_to_own_seats(monday.chairs) and played.stage == :over

  expect played.change_seats(0, 2) and played.ring()
  expect not played.send_to_own_seats(monday.chairs) and played.stage == :trading(0)
  played.skip_ahead()
  expect played.stage == :over
  expect played.send_to_own_seats(monday.chairs) and played == Sitting(monday)
}
