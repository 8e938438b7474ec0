test "progress goes by the week that a diary opens as, and not by its length" {
  whole = picnics.emptied_diary(9)
  expect progress_at(9, whole) == :emptied and progress_at(9, whole[..6]) == :left(1)
  expect progress_at(9, whole[..2]) == :left(5) and progress_at(9, whole[..1]) == :left(6)
  for entries in [0, 1, 7] {
    expect progress_at(9, List.filled(entries, [0, 1, 2, 3, 4, 5])) == :untouched
  }
}

fn with_emptied(emptied: [Int]) -> List<Progress> {
  picnics.all().map(picnic => if emptied.has(picnic) { Progress.emptied } else { :left(3) })
}

test "Next table passes over emptied picnics, and goes round" {
  reached = with_emptied([1, 2, 5, 6, 200])
  for (from, to) in [(1, 3), (5, 7), (199, 3), (200, 3)] {
    expect next_venue(:picnic(from), reached) == Venue.picnic(to)
  }

  expect next_venue(:sampler(:attic), reached) == Venue.picnic(3)
  expect next_venue(:sampler(:attic), with_emptied([])) == Venue.picnic(1)
  expect next_venue(:picnic(199), with_emptied([199])) == Venue.picnic(200)
}

test "with every picnic emptied, only the first four tables have a next" {
  reached = List.filled(200, Progress.emptied)
  expect next_venue(:sampler(:vicarage), reached) == Venue.sampler(:attic)
  expect next_venue(each(Venue.sampler(:attic), :picnic(1), :picnic(200)), reached) is none
}
