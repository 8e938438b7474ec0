import /site/src/rules/explorer { check_picnic }

test "more picnics can be added to a list, and each is as hard as the one before, or harder" {
  set_time_limit(240s)
  first = picnics_after([], 2, 12)
  all = first + picnics_after(first, 1, 1)
  wins = all.map(found => check_picnic(found).monday_wins())
  expect wins.size == 3 and wins[0] >= wins[1] >= wins[2] and wins[1] >= 12
  expect Set.of(all.map(found => found.motto)).size == 3
  expect all.all(found => hamper.unpacked(found.line()) == found)

  // No search could end.
  expect picnics_after(first, 1, wins[1] + 1) fails _
}
