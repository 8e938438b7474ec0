import ./samplers { Sampler }

fn hamper_of(sampler: Sampler) -> Hamper {
  monday = sampler.monday()
  Hamper {
    motto: sampler.motto,
    children: six(monday.chairs.map(chair => chair.child)) else panic("a table has six chairs"),
    looks: [Look { hair_style: 0, coloring: 5, dress: 2 }; seat_count],
    menus: monday.menus,
  }
}

test "a hamper reads back from its line, with any of the habits and foods" {
  sampler = each(Sampler.all)
  packed = hamper_of(sampler)
  expect unpacked(packed.line()) == packed and packed.monday() == sampler.monday()
}

test "a line is written as its comment says" {
  line = hamper_of(:nursery).line()
  expect line.starts_with("Always ask before leaving the table|Ada:passes_crusts:052 Bert:")
  expect line.contains("Fred:swaps_across:052|blancmange:strawberry:sa-st-ch-eg-pl-cr pie:")
}

test "a line with a part that's wrong or missing isn't read" {
  (right, wrong) = each(
    ("|Ada", " Ada"),
    ("Ada:passes_crusts:052 ", ""),
    ("takes_jam", "takes_ham"),
    ("052", "062"),
    ("pie:", "pasty:"),
    (":cheese:", ":chalk:"),
    ("sa-st-", "sa-"),
  )
  expect unpacked(hamper_of(:nursery).line().replace(right, wrong)) is none
}
