test "the next place is clockwise on the cloth, where y grows downward" {
  for place in 0..place_count {
    (here, next) = (plate_at(place), plate_at(seating.left_of(place, 1)))
    expect (here.x - middle.x) * (next.y - middle.y) > (here.y - middle.y) * (next.x - middle.x)
  }
}

test "a child is drawn nearest to their own plate, and can be dropped on at either" {
  places: [Place; place_count] = [0, 1, 2, 3, 4, 5, 6]
  for seat in seating.seats {
    (x, y) = seat_corner(seat)
    center = Point { x: F64(x + seat_width / 2), y: F64(y + seat_height / 2) }
    expect places.all(
      place => center.distance_to(plate_at(seat)) <= center.distance_to(plate_at(place))
    )
    expect seat_under(center) == seat and seat_under(plate_at(seat)) == seat
  }
}
