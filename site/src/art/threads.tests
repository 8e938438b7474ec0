import ../rules/samplers { Sampler }

test "each food starts a turn on its old plate, and ends it on its new one" {
  for i, turn in each(Sampler.all).monday().lunch().turns {
    for place, served in turn.before.plates {
      arrival = turn.after.plates.find(served) else panic("a sandwich vanished")
      expect position(turn, i, place, 0.0).distance_to(plate_at(place)) < 0.001
      expect position(turn, i, place, 1.0).distance_to(plate_at(arrival)) < 0.001
    }
  }
}
