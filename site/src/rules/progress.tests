test "progress goes by the week that a diary opens as, and not by its length" {
  whole = picnics.emptied_diary(9)
  expect progress_at(9, whole) == :emptied and progress_at(9, whole[..6]) == :left(1)
  expect progress_at(9, whole[..2]) == :left(5) and progress_at(9, whole[..1]) == :left(6)
  for entries in [0, 1, 7] {
    expect progress_at(9, List.filled(entries, [0, 1, 2, 3, 4, 5])) == :untouched
  }
}
