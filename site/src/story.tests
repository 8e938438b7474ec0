import ./rules/samplers { Sampler }

test "a pudding that ends at an empty place is reported there" {
  monday = Sampler.nursery.monday()
  var chairs = copy monday.chairs
  chairs.swap(0, 1)
  chairs[0].is_absent = true

  // Cora and Fred would take the pudding from Bert's place.
  for seat in [2, 5] { chairs[seat].child.habit = :wants_own }

  expect of_failure(lunch.ring_bell(chairs, monday.menu_on(0)))
    == "The pudding got as far as Bert’s place, where there is nobody to eat it."
}
